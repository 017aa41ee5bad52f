// The player's orders as values, for tests to generate.
import ./deck { Building }
import ./game { Game }
import ./helm { Throttle }
import ./outposts { Kind }
import ./planet { Latitude }

// `toggle` changes whether one of the outposts is a stop.
pub type Order =
  | steer(Latitude)
  | throttle(Throttle)
  | plant(Kind)
  | build(Building)
  | scrap(Building)
  | toggle(u8)

// Returns false for an order that's refused.
pub fn is_obeyed(edit city: Game, order: Order) -> Bool {
  obey(edit city, order) catch _ { return false }
  true
}

type NoRows {}

fn obey(edit city: Game, order: Order) {
  match order {
    :steer(course) => city.steer(course)
    :throttle(throttle) => city.set_throttle(throttle)
    :plant(kind) => city.plant(kind)
    :build(building) => city.build_despite_warning(building)
    :scrap(building) => city.scrap(building)
    :toggle(row) => {
      standing = copy city.trail.standing
      outpost = standing.get(Int(row) % max(1, standing.size)) else fail NoRows {}
      city.set_stop(outpost, not outpost.is_stop())
    }
  }
}
