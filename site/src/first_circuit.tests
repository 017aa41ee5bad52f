// The first circuit that README.md walks a newcomer through. Keep the two alike.
import test_tabs { open_tab, wait }
import ./helpers { ore_of, text_of }
import ./rules/game { Game }

test "the page shows what README.md says at each step" with test_tabs {
  set_time_limit(120s)
  tab = open_tab("/")
  tab.set_frame_rate(4)
  expect text_of(tab, "#latitude, .stores .amount") == "60°N | 120 | 90 | 20"
  tab.press("m")
  expect ore_of(tab) == "114"
  for key in ["e", "h"] { tab.press(key) }
  expect text_of(tab, "#ore .amount, #speeds b") == "44 | 27.0 km/h | 20.0 km/h"
  for _ in 0..2 { tab.press("down") }
  expect text_of(tab, "#latitude") == "60°N → 56°N"
  expect text_of(tab, ".sighting:has(small.food) > :not(:last-child)")
    == "Wreck | 41 ore | 56°N, 60° ahead | Mine | 0 ore | 60°N, 360° ahead"

  // The clock starts at the next frame, which is a quarter of a second away.
  tab.click("Set out")
  wait(12_250ms)
  expect ore_of(tab) == "91"
  tab.press("s")
  expect ore_of(tab) == "83"
  wait(60s)
  expect text_of(tab, ".goals h2, .stores .amount") == "Circuit 2 | 139 | 35 | 30"
}

// Returns what each outpost that was collected held.
fn play(edit city: Game, seconds: Int) -> List<Int> {
  var crops = List<Int>()
  for _ in 0..25 * seconds { crops += city.advance().map(it => it.crop) }
  crops
}

type Delay = Int where 0 <= it <= 50

test "the figures are the same on any planet, however late the seed bed is planted" (
  seed: u32,
  delay: Delay,
) {
  var city = Game(seed)
  city.plant(:mine)
  city.build(:engine)
  city.build(:home)
  city.steer(560)
  expect play(edit city, 12) == [41] and city.town.ore == 91
  expect play(edit city, delay) == []
  city.plant(:seed_bed)
  expect play(edit city, 60 - delay) == [12]
  expect (city.town.people, city.town.ore, city.town.food) == (30, 139, 35)
}
