// How the game's numbers are written for the player.
import ./rules/outposts { Kind }
import ./rules/planet
import ./rules/warning { Shortfall, Warning }

pub fn speed(tenths: Int) -> Text { "{tenths / 10}.{tenths % 10} km/h" }

pub fn whole_degrees(tenths: Int) -> Int {
  (if tenths < 0 { tenths - 5 } else { tenths + 5 }) / 10
}

pub fn latitude(tenths: Int) -> Text {
  (degrees, tenth) = (tenths.abs() / 10, tenths.abs() % 10)
  number = if tenth == 0 { "{degrees}" } else { "{degrees}.{tenth}" }
  if tenths == 0 { "0°" } else if tenths > 0 { "{number}°N" } else { "{number}°S" }
}

pub fn lead(ahead: Int) -> Text {
  degrees = ahead.abs().ceil_div(planet.degree)
  if ahead == 0 { return "level with dusk" }
  if ahead > 0 { "{degrees}° ahead of dusk" } else { "{degrees}° behind dusk" }
}

pub fn circuits(ticks: Int) -> Text {
  tenths = 10 * ticks / planet.ticks_per_circuit
  "{tenths / 10}.{tenths % 10} circuits"
}

pub table outpost(kind: Kind) -> Str {
  :seed_bed => "Seed bed"
  :mine     => "Mine"
  :wreck    => "Wreck"
}

pub fn goods(kind: Kind, amount: Int) -> Text {
  if kind == :seed_bed { "{amount} food" } else { "{amount} ore" }
}

pub fn caution(danger: Warning) -> Text {
  var sentences = List<Text>()
  if danger.shortfall is some(shortfall) { sentences.push(slower_than_dusk(shortfall)) }
  if danger.stops_lost > 0 {
    sentences.push("We'd be too slow for {danger.stops_lost} of our stops.")
  }

  sentences.join(" ")
}

fn slower_than_dusk(danger: Shortfall) -> Text {
  dusk = "{speed(planet.dusk_speed(danger.latitude))} at {latitude(danger.latitude)}"
  "We'd make {speed(danger.speed)}, and dusk makes {dusk}. {remedy(danger.speed)}"
}

pub fn remedy(top_speed: Int) -> Text {
  safe = planet.lowest_safe_latitude(top_speed) else return "That's too slow for any latitude."
  "To keep up, we need more engines or a latitude of {safe / 10}° or higher."
}

// The caption of the red line that lies at `line`.
pub fn too_slow(top_speed: Int, line: Int) -> Text {
  if planet.lowest_safe_latitude(top_speed) is none { return "too slow everywhere" }
  "too slow {if line > 0 { "south" } else { "north" }} of {latitude(line)}"
}

expect speed(205) == "20.5 km/h"
expect latitude(596) == "59.6°N" and latitude(-4) == "0.4°S" and latitude(-120) == "12°S"
expect lead(20_001) == "21° ahead of dusk" and lead(-3000) == "3° behind dusk"
expect too_slow(232, 550) == "too slow south of 55°N"
expect too_slow(232, -550) == "too slow north of 55°S"
expect too_slow(70, 800) == "too slow south of 80°N" and too_slow(69, 800) == "too slow everywhere"
