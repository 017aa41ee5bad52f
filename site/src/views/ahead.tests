import test_tabs { TestColor, css, wait }
import ../helpers { Setup, open_game, text_of, trail_of }
import ../rules/helm { Helm }
import ../rules/outposts { Outpost }

with test_tabs

// The seed bed is half ripe, and is nearer than the mine though it was planted later.
fn with_two_outposts() -> Setup {
  Setup {
    helm: Helm { tick: 1800, distance: 360_000, latitude: 600, course: 600 },
    trail: trail_of([
      Outpost { kind: :mine, latitude: 630, due: 515_000, planted_at: 0, crop: 50 },
      Outpost { kind: :seed_bed, latitude: 696, due: 380_000, planted_at: 1050, crop: 30 },
    ]),
  }
}

test "outposts are listed nearest first, and mapped where they lie" {
  tab = open_game(from: with_two_outposts())
  expect text_of(tab, ".sighting > *")
    == "Seed bed | 15 food | 70°N, 20° ahead | off course | Mine | 50 ore | 63°N, 155° ahead | ✓ on course"
  chart = tab.bounding_box(css(".chart"))
  gold = TestColor { r: 255, g: 209, b: 102, a: 255 }
  expect tab.color_at(css(".chart"), chart.width / 2.0, chart.height * 0.15) == gold
}

test "pressing an outpost steers for it, and it gives what it has stored by then" {
  tab = open_game(from: with_two_outposts())
  tab.click(css(".sighting:first-of-type"))
  expect tab.value("Course") == "70"
  tab.click("Play")
  wait(5s)
  expect text_of(tab, ".sighting b") == "Mine"
  expect text_of(tab, "#food .amount") == "{90 - 2 + 17}"
}

test "an outpost that's missed gives nothing, and goes to the back of the list" {
  tab = open_game(from: with_two_outposts())
  tab.click("Play")
  wait(5s)
  expect text_of(tab, ".sighting b") == "Mine | Seed bed"
  expect text_of(tab, "#food .amount") == "88"
}

test "an empty circuit says so" {
  expect open_game().is_visible("Nothing is waiting for us. Plant something.")
}

test "halting doesn't put an outpost on course that there's no room to turn for" {
  mine = Outpost { kind: :mine, latitude: 750, due: 5000, planted_at: 0, crop: 50 }
  tab = open_game(from: Setup { trail: trail_of([mine]) })
  tab.click(css(".sighting"))
  tab.click("Halt and dig")
  expect text_of(tab, ".sighting small") == "75°N, 5° ahead | off course"
}
