// One game. Other modules can read its fields but not write them, so the parts in game/ have every
// way in which it can change.
import json { Json }
import ./deck { Building, Deck, has_gained, listed_price, number_of }
import ./ground { Deposit, Place }
import ./helm { Helm, Throttle, is_in_night, is_in_twilight, is_unmoved }
import ./outposts { Kind, Outpost, Trail, are_left_behind, goods_in, is_within_reach }
import ./pilot
import ./planet { Latitude, circuit }
import ./town { Amount, Town, fine_ore, has_eaten, has_paid }
import ./warning { Warning }

part game/steering, game/travel, game/planting
part game/building, game/queue, game/scrapping, game/warnings
part game/saves

// It takes this many people to raise the beacon. It charges only in the twilight of the tropics,
// and the game is won once it has spent a whole circuit there.
pub const beacon_crew = 80
pub const tropics = 200
pub const full_charge = planet.ticks_per_circuit

pub type Game {
  pub readonly helm: Helm,
  pub readonly deck: Deck,
  pub readonly town: Town,
  pub readonly trail: Trail,
  pub readonly deposits: List<Deposit>,
  pub readonly charge: Int = 0,
  pub readonly is_following: Bool = false,
  pub readonly queued: Building? = none,
}
  claim 0 <= @charge <= full_charge
  claim @deck.engines >= 1 and @deck.beacons <= 1 and @deck.plots_used() <= deck.plots
  claim @town.people <= @deck.beds()
  // No outpost is behind the city, or more than a circuit ahead of it. So one is collected only in
  // the very tick in which the city crosses its longitude.
  claim every outpost in @trail.standing { 0 < outpost.due - @helm.distance <= 360_000 }
  // While the pilot steers, the course is never across the equator's red lines, or between them.
  claim not @is_following or pilot.is_allowed(@helm.course, @helm.latitude, @deck.top_speed())
  // These say what each method may change, and cover any that's added later.
  claim every pub method {
    @helm.distance >= old @helm.distance and @deposits == old @deposits
  }
  claim every pub method except [advance] { is_unmoved(old @helm, @helm) }
  claim every pub method except [advance] { @town == Town { ..old @town, ore: @town.ore } }
  claim every pub method except [advance, scrap] { @charge == old @charge }
  claim every pub method except [advance, plant, plant_if_worthwhile, set_stop] {
    @trail.standing == old @trail.standing
  }
  claim every pub method except [advance, scrap] { @town.ore <= old @town.ore }
  claim every pub method except [build, build_despite_warning, build_queued, scrap] {
    @deck == old @deck
  }
  // Only the player queues a building, and it stays queued just until it's bought, in whatever way.
  claim every pub method except [queue_or_cancel] {
    is_bought = old @queued is some(it) and number_of(it, @deck) > number_of(it, old @deck)
    if is_bought { @queued is none } else { @queued == old @queued }
  }
  claim every pub method except [steer, set_following] { @is_following == old @is_following }
  claim every pub method except [set_throttle] { @helm.throttle == old @helm.throttle }
  claim every pub method except [steer] { @is_following or @helm.course == old @helm.course }

pub Game is Json

pub fn Game.new(seed: Int) -> Game {
  var trail = Trail()
  for wreck in ground.scatter_wrecks(seed) { trail.add(wreck) }

  Game {
    helm: Helm { latitude: 600, course: 600 },
    deck: Deck { engines: 2, homes: 2, workshops: 1 },
    town: Town { people: 20, ore: 120, food: 90 },
    trail,
    deposits: ground.scatter_deposits(seed),
  }
}

pub fn Game.is_won(self) -> Bool { @charge == full_charge }

pub fn Game.is_over(self) -> Bool {
  // Most claims let off a game that's over, so this mustn't grow to cover one that isn't.
  claim result == (@charge == 1800 or @town.people == 0)

  @is_won() or @town.people == 0
}

pub fn Game.place(self) -> Place {
  Place { longitude: @helm.distance, latitude: @helm.latitude }
}
