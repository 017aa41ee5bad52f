import json
import test_tabs { BrowserTab, TestColor, css, wait }
import ../helpers { Setup, open_game, trail_of }
import ../rules/deck { Deck }
import ../rules/helm { Helm }
import ../rules/outposts { Outpost }
import ../rules/planet

with test_tabs

test "a half ripe mine is drawn where it lies, with half of its ring" {
  tab = open_game(from: Setup {
    helm: Helm { tick: 1800, distance: 360_000, latitude: 0, course: 0 },
    trail: trail_of([
      Outpost { kind: :mine, latitude: 300, due: 400_000, planted_at: 1050, crop: 50 },
    ]),
  })

  // The mine is 30 degrees to the west and to the north of the point that the camera faces.
  box = tab.bounding_box(css(".globe"))
  radius = 0.46 * min(box.width, box.height)
  (x, y) = (box.width / 2.0 - 0.433 * radius, box.height / 2.0 - 0.5 * radius)
  ring = 11.0 * 0.9 * (0.3 + radius / 380.0)
  expect tab.color_at(css(".globe"), x + ring, y) == TestColor { r: 255, g: 209, b: 102, a: 255 }
  expect tab.color_at(css(".globe"), x - ring, y).r < 100
}

test "the sky over the city, and the gauge's marker, show how it stands to dusk" {
  (distance, marker, is_dark) = each((375_000, 0.25, false), (345_000, 0.75, true))
  tab = open_game(from: Setup { helm: Helm { tick: 1800, distance, latitude: 600, course: 600 } })
  expect (tab.color_at(css(".portrait"), 320.0, 4.0).r < 60) == is_dark
  (gauge, dot) = (tab.bounding_box(css(".sky")), tab.bounding_box(css(".sky i")))
  expect (dot.x + dot.width / 2.0).is_near(gauge.x + marker * gauge.width, 1.0)
}

// The color at a point that's given in radii from the middle of the globe.
fn globe_color(tab: BrowserTab, right: F64, down: F64) -> TestColor {
  box = tab.bounding_box(css(".globe"))
  radius = 0.46 * min(box.width, box.height)
  tab.color_at(css(".globe"), box.width / 2.0 + right * radius, box.height / 2.0 + down * radius)
}

test "night covers the ground just behind a city that lags, but not one that leads" {
  (distance, is_dark) = each((375_000, false), (345_000, true))
  tab = open_game(from: Setup { helm: Helm { tick: 1800, distance, latitude: 0, course: 0 } })
  expect (globe_color(tab, 0.5, 0.1).r < 50) == is_dark
}

test "the dashed red line lies at 55 degrees, where a new city just keeps up" {
  tab = open_game(from: Setup { helm: Helm { tick: 1, latitude: 0, course: 0 } })
  sine = 0.819
  expect [0.4, 0.412, 0.424, 0.436].any(right => globe_color(tab, right, sine).r > 150)
}

// This looks on the night side, where the ground is dark, and at enough points to meet a dash.
fn has_red_line(tab: BrowserTab, degrees: Int) -> Bool {
  latitude = F64(degrees).to_radians()
  [0.0, 0.012, 0.024, 0.036].any(shift => {
    color = globe_color(tab, 0.75 * latitude.cos() + shift, -latitude.sin())
    color.r > 150 and color.g < 120
  })
}

test "both dashed red lines move toward the equator as the city gains engines" {
  // These make 29.1 and 36.7 km/h. Dusk makes 29.2 at 43 degrees, and just 36.7 at 23.
  (engines, limit) = each((3, 44), (5, 23))
  tab = open_game(from: Setup {
    helm: Helm { tick: 1, latitude: 0, course: 0 },
    deck: Deck { engines, homes: 2, workshops: 1 },
  })

  nearby = [limit + 1, limit, limit - 1, 1 - limit, -limit, -1 - limit]
  expect nearby.filter(degrees => has_red_line(tab, degrees)) == [limit, -limit]
}

test "a city that's too slow for any latitude has its red line at the edge of the ice" {
  tab = open_game(from: Setup {
    helm: Helm { tick: 1, latitude: 0, course: 0 },
    deck: Deck { engines: 1, homes: 8, workshops: 0, beacons: 1 },
  })

  expect has_red_line(tab, 80) and has_red_line(tab, -80)
}

test "at any speed, the red line encloses every degree at which dusk is faster" {
  set_time_limit(120s)
  tab = open_game()
  for engines in 1..=15 {
    deck = Deck { engines, homes: 8, workshops: 0, beacons: 1 }
    helm = Helm { tick: 1, latitude: 0, course: 0 }
    tab.store(:local, "journey", json.encode(Setup { helm, deck }))
    wait(200ms)
    too_fast = List
      .filled_by(80, degrees => planet.dusk_speed(10 * degrees))
      .count(it => it > deck.top_speed())
    expect has_red_line(tab, too_fast)
  }
}
