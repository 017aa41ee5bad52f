// When the pilot has to speak up about a change to the deck.
import ./deck { Deck }
import ./helm { Helm }
import ./planet { Latitude, dusk_speed }

// After the change the city would make `speed`, which is less than dusk's at `latitude`.
pub data Warning { speed: Int, latitude: Latitude }

// The pilot looks at the whole course that's been set, and not just at where the city is now.
pub fn if_slower_than_dusk(changed: Deck, helm: Helm) -> Warning? {
  claim (result is none) == keeps_up_all_the_way(changed, helm)
  claim if result is some(it) { is_true_of(it, changed, helm) }

  speed = changed.top_speed()
  fastest = helm.fastest_latitude()
  if speed < dusk_speed(helm.latitude) { return Warning { speed, latitude: helm.latitude } }
  if speed < dusk_speed(fastest) { return Warning { speed, latitude: fastest } }
  prove every latitude: Latitude {
    if is_on_the_way(latitude, helm) { dusk_speed(latitude) <= dusk_speed(fastest) }
  } by {
    if is_on_the_way(latitude, helm) { planet.the_equator_is_fast_and_rich(fastest, latitude) }
  }

  none
}

pub spec fn keeps_up_all_the_way(deck: Deck, helm: Helm) -> Bool {
  every latitude: Latitude {
    if is_on_the_way(latitude, helm) { deck.top_speed() >= dusk_speed(latitude) }
  }
}

// The warning gives the deck's real speed, and a place on the course where that's too slow.
pub spec fn is_true_of(warning: Warning, deck: Deck, helm: Helm) -> Bool {
  warning.speed == deck.top_speed() < dusk_speed(warning.latitude)
    and is_on_the_way(warning.latitude, helm)
}

spec fn is_on_the_way(latitude: Latitude, helm: Helm) -> Bool {
  helm.latitude <= latitude <= helm.course or helm.course <= latitude <= helm.latitude
}
