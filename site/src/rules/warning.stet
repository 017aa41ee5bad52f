// When the pilot has to speak up about a change to the deck.
import ./deck { Deck }
import ./helm { Helm }
import ./outposts { Outpost }
import ./pilot
import ./planet { Latitude, dusk_speed }

// After the change the city would make `speed`, which is less than dusk's at `latitude`.
pub data Shortfall { speed: Int, latitude: Latitude }

// `stops_lost` counts the stops that the change would make "too slow there".
pub data Warning { shortfall: Shortfall? = none, stops_lost: Int = 0 }

pub fn count_lost_stops(deck: Deck, changed: Deck, helm: Helm, standing: [Outpost]) -> Int {
  (speed, slower) = (deck.top_speed(), changed.top_speed())
  standing.count(it => {
    it.is_stop()
      and pilot.is_too_slow_for(it, helm, slower)
      and not pilot.is_too_slow_for(it, helm, speed)
  })
}

// The pilot looks at the whole course that's been set, and not just at where the city is now.
pub fn if_slower_than_dusk(changed: Deck, helm: Helm) -> Shortfall? {
  claim (result is none) == keeps_up_all_the_way(changed, helm)
  claim if result is some(it) { is_true_of(it, changed, helm) }

  speed = changed.top_speed()
  fastest = helm.fastest_latitude()
  if speed < dusk_speed(helm.latitude) { return Shortfall { speed, latitude: helm.latitude } }
  if speed < dusk_speed(fastest) { return Shortfall { speed, latitude: fastest } }
  prove every latitude: Latitude {
    if is_on_the_way(latitude, helm) { dusk_speed(latitude) <= dusk_speed(fastest) }
  } by {
    if is_on_the_way(latitude, helm) { planet.the_equator_is_fast_and_rich(fastest, latitude) }
  }

  none
}

pub spec fn keeps_up_all_the_way(deck: Deck, helm: Helm) -> Bool {
  every latitude: Latitude {
    if is_on_the_way(latitude, helm) { deck.top_speed() >= dusk_speed(latitude) }
  }
}

// The warning gives the deck's real speed, and a place on the course where that's too slow.
pub spec fn is_true_of(shortfall: Shortfall, deck: Deck, helm: Helm) -> Bool {
  shortfall.speed == deck.top_speed() < dusk_speed(shortfall.latitude)
    and is_on_the_way(shortfall.latitude, helm)
}

spec fn is_on_the_way(latitude: Latitude, helm: Helm) -> Bool {
  helm.latitude <= latitude <= helm.course or helm.course <= latitude <= helm.latitude
}
