import test_tabs { BrowserTab, TestColor, css, wait }
import ../helpers {
  Setup, open_game, open_save, second_lap, standing, stop_here, text_of, three_in_a_row, trail_of,
  trail_switch,
}
import ../rules/ground { Deposit, Place }
import ../rules/helm { Helm }
import ../rules/outposts { Outpost }

with test_tabs

// The seed bed is half ripe, and is nearer than the mine though it was planted later.
fn with_two_outposts() -> Setup {
  Setup {
    helm: Helm { tick: 1800, distance: 360_000, latitude: 600, course: 600 },
    trail: trail_of([
      Outpost { kind: :mine, latitude: 630, due: 515_000, planted_at: 0, crop: 50 },
      Outpost { kind: :seed_bed, latitude: 696, due: 380_000, planted_at: 1050, crop: 30 },
    ]),
  }
}

test "outposts are listed nearest first, and mapped where they lie" {
  tab = open_game(from: with_two_outposts())
  expect text_of(tab, ".sighting > *")
    == "Seed bed | 15 food | 69.6°N, 20° ahead | off course | Mine | 50 ore | 63°N, 155° ahead | ✓ on course"
  expect map_color(tab, 63.0, 155.0) == gold
}

const gold = TestColor { r: 255, g: 209, b: 102, a: 255 }

// The map is to the right of 32 pixels of labels, and has the city 25 degrees from its far edge.
fn map_color(tab: BrowserTab, north: F64, ahead: F64, pixels_down: F64 = 0.0) -> TestColor {
  chart = tab.bounding_box(css(".chart"))
  x = 32.0 + (chart.width - 32.0) * (335.0 - ahead).floor_mod(360.0) / 360.0
  tab.color_at(css(".chart"), x, chart.height * (90.0 - north) / 180.0 + pixels_down)
}

fn is_white(color: TestColor) -> Bool { min(color.r, min(color.g, color.b)) > 200 }

test "the map has the whole circuit's track, and a ring on just the stops" {
  tab = open_game(from: second_lap([standing(:mine, 75, 200), standing(:mine, -20, 250)]))
  wait(200ms)
  expect [100.0, 300.0, 345.0].all(ahead => is_white(map_color(tab, 60.0, ahead)))
  expect map_color(tab, -20.0, 250.0, pixels_down: 6.0).r > 150
  tab.press("t")
  tab.click(stop_here(2))
  wait(200ms)
  expect [100.0, 300.0, 345.0].all(ahead => is_white(map_color(tab, 75.0, ahead)))
  expect not is_white(map_color(tab, 60.0, 100.0))
  expect map_color(tab, -20.0, 250.0, pixels_down: 6.0).r < 100
}

test "the map is large, and has deposits, both red lines and the latitudes' labels" {
  deposits = [
    Deposit { favors: :mine, place: Place { longitude: 220_000, latitude: 150 } },
    Deposit { favors: :seed_bed, place: Place { longitude: 260_000, latitude: -150 } },
  ]
  tab = open_game(from: Setup { deposits })
  chart = tab.bounding_box(css(".chart"))
  expect chart.width > 330.0 and chart.height > 220.0
  (lode, spring) = (map_color(tab, 15.0, 220.0), map_color(tab, -15.0, 260.0))
  expect lode.r > lode.b + 30 and spring.b > 100 and map_color(tab, -15.0, 220.0).r < 40
  red = [57.0, 55.0, 53.0, -53.0, -55.0, -57.0].filter(north => {
    [240.0, 243.0, 246.0].any(ahead => map_color(tab, north, ahead).r > 150)
  })

  expect red == [55.0, -55.0]
  labeled = [60.0, 45.0, 30.0, 15.0, 0.0, -30.0, -60.0].filter(north => {
    tab.color_at(css(".chart"), 14.0, chart.height * (90.0 - north) / 180.0).a > 0
  })

  expect labeled == [60.0, 30.0, 0.0, -30.0, -60.0]
}

test "pressing an outpost steers for it, and it gives what it has stored by then" {
  tab = open_game(from: with_two_outposts())
  tab.click(css("li:first-child .sighting"))
  expect tab.value("Course") == "70"
  tab.click("Play")
  wait(5s)
  expect text_of(tab, ".sighting b") == "Mine"
  expect text_of(tab, "#food .amount") == "{90 - 2 + 17}"
}

test "an outpost that's missed gives nothing, and goes to the back of the list" {
  tab = open_game(from: with_two_outposts())
  tab.click("Play")
  wait(5s)
  expect text_of(tab, ".sighting b") == "Mine | Seed bed"
  expect text_of(tab, "#food .amount") == "88"
}

test "an empty circuit says so" {
  expect open_game().is_visible("Nothing is waiting for us. Plant something.")
}

test "halting doesn't put an outpost on course that there's no room to turn for" {
  mine = Outpost { kind: :mine, latitude: 750, due: 5000, planted_at: 0, crop: 50 }
  tab = open_game(from: Setup { trail: trail_of([mine]) })
  tab.click(css(".sighting"))
  tab.click("Halt and dig")
  expect text_of(tab, ".sighting small") == "75°N, 5° ahead | off course"
}

fn ticks(tab: BrowserTab) -> List<Bool> {
  List.filled_by(tab.count(css(".ahead li")), index => tab.is_checked(stop_here(index + 1)))
}

test "mines and seed beds start as stops, wrecks don't, and a reload keeps the player's choices" {
  tab = open_game(from: second_lap([standing(:seed_bed, 58, 100), standing(:wreck, 78, 70)]))
  tab.click("Plant mine")
  expect text_of(tab, ".sighting b") == "Wreck | Seed bed | Mine"
  expect ticks(tab) == [false, true, true] and tab.name_of(stop_here(1)) == "Stop here"
  for row in [1, 3] { tab.click(stop_here(row)) }
  expect tab.is_focused(stop_here(3)) and tab.value("Course") == "60"
  tab.reload()
  expect ticks(tab) == [true, true, false]
}

test "a missed stop stays one, and what's within reach is collected though it's no stop" {
  tab = open_game(from: second_lap([standing(:mine, 62, 1), standing(:wreck, 78, 2)]))
  for row in [1, 2] { tab.click(stop_here(row)) }
  tab.click("Play")
  wait(1s)
  expect text_of(tab, "#ore .amount, .sighting b") == "Wreck | 150" and ticks(tab) == [true]
}

test "two that are equally far ahead have a row each, and a tick each" {
  tab = open_game(from: second_lap([standing(:mine, 57, 60), standing(:mine, 70, 60)]))
  tab.click(stop_here(2))
  expect ticks(tab) == [true, false]
}

// This is how the game saved 12 mines and 3 wrecks before it had stops.
fn older_save() -> Text {
  outposts = List.filled_by(15, index => {
    kind = if index % 5 == 4 { "wreck" } else { "mine" }
    place = "\"latitude\":700,\"due\":{380_000 + 20_000 * index}"
    "\{\"kind\":\"{kind}\",{place},\"planted_at\":0,\"crop\":30}"
  })

  `{"helm":{"tick":1800,"distance":360000,"latitude":600,"course":450,"throttle":"keep_pace"},`
    + `"deck":{"engines":2,"homes":2,"workshops":1,"beacons":0},`
    + `"town":{"people":20,"ore":120,"food":90,"dust":0,"hunger":0},`
    + `"trail":{"standing":[`
    + outposts.join(",")
    + `],"sown":450,"spent":0},"deposits":[],"charge":0}`
}

test "an older save resumes on its course, with every row listed and just the mines ticked" {
  tab = open_save(older_save())
  expect text_of(tab, "#latitude") == "60°N → 45°N" and not tab.is_checked(trail_switch())
  expect ticks(tab) == List.filled_by(15, index => index % 5 != 4)

  // The list scrolls by itself, so the buttons under it stay in the window.
  expect tab.bounding_box("New city").y < 800.0
  tab.click(stop_here(15))
  expect tab.is_checked(stop_here(15)) and tab.bounding_box(css("h1")).y > 0.0
}

test "a new city starts with the switch off" {
  tab = open_save(older_save())
  tab.click(trail_switch())
  expect tab.is_checked(trail_switch())
  for button in ["New city", "Abandon it"] { tab.click(button) }
  expect not tab.is_checked(trail_switch())
}

fn verdicts(tab: BrowserTab) -> Text { text_of(tab, ".sighting > :last-child") }

test "T hands the helm to the pilot, who collects each stop" {
  set_time_limit(120s)
  tab = open_game(from: three_in_a_row())
  expect verdicts(tab) == "off course | off course | ✓ on course"
  tab.press("t")
  expect tab.is_checked(trail_switch()) and text_of(tab, "#latitude") == "60°N → 70°N"
  expect verdicts(tab) == "✓ on course | off course | ✓ on course"
  tab.set_frame_rate(4)
  tab.click("Play")
  wait(9s)
  expect tab.value("Course") == "58"
  wait(12s)
  expect text_of(tab, ".sighting b, #latitude, #ore .amount, #food .amount")
    == "Wreck | 58°N | 156 | 109"
}

test "a reload keeps the switch and a ticked wreck" {
  tab = open_game(from: three_in_a_row())
  tab.click(trail_switch())
  tab.click(stop_here(2))
  tab.reload()
  expect tab.is_checked(trail_switch()) and ticks(tab) == [true, true, true]
  expect verdicts(tab) == "✓ on course | ✓ on course | ✓ on course"
}

test "unticking a stop turns the pilot for the next, and a key then steers from his course" {
  tab = open_game(from: three_in_a_row())
  tab.click(trail_switch())
  tab.click(stop_here(1))
  expect tab.value("Course") == "58" and verdicts(tab) == "off course | off course | ✓ on course"
  tab.press("up")
  expect tab.value("Course") == "60" and not tab.is_checked(trail_switch())
}

type Handover = slider | row | globe | switch | key

test "any steering by hand turns the switch off, and switching it off leaves the course alone" {
  set_time_limit(120s)
  tab = open_game(from: three_in_a_row())
  globe = tab.bounding_box(css(".globe"))
  for (way, course) in [
    (Handover.slider, "65"),
    (Handover.row, "70"),
    (Handover.globe, "33"),
    (Handover.switch, "70"),
    (Handover.key, "70"),
  ] {
    tab.press("t")
    expect tab.is_checked(trail_switch())
    match way {
      :slider => tab.type("Course", course)
      :row => tab.click(css("li:first-child .sighting"))
      :globe => {
        tab.point_at(css(".globe"), globe.width / 2.0, globe.height / 2.0)
        tab.click(css(".globe"))
      }
      :switch => tab.click(trail_switch())
      :key => tab.press("t")
    }

    expect tab.value("Course") == course and not tab.is_checked(trail_switch())
  }
}

test "a stop that will be missed says why, while the switch is on" {
  sharp = standing(:mine, 69.6, 20)
  tab = open_game(from: second_lap([sharp, standing(:mine, 50, 21), standing(:mine, 49, 90)]))
  tab.press("t")
  expect verdicts(tab) == "✓ on course | too sharp a turn | too slow there"
  expect tab.value("Course") == "70"
  tab.press("t")
  expect verdicts(tab) == "✓ on course | off course | off course"
}

test "rows that are less than a degree apart can be told apart, and steer by whole degrees" {
  tab = open_game(from: second_lap([
    standing(:mine, 49.6, 100),
    standing(:mine, 50, 200),
    standing(:wreck, -0.4, 300),
  ]))

  tab.press("t")
  expect tab.texts(css(".sighting small")) == [
    "49.6°N, 100° ahead", "too slow there",
    "50°N, 200° ahead", "✓ on course",
    "0.4°S, 300° ahead", "off course",
  ]
  expect text_of(tab, "#latitude") == "60°N → 55°N"
  tab.resize(320, 664)
  expect not tab.overflows_horizontally(css("html, .ahead ul"))
  tab.click(css(".ahead li:first-child button"))
  expect text_of(tab, "#latitude") == "60°N → 50°N"
}
