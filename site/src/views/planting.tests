import test_tabs { BrowserTab, css, wait }
import ../helpers { Setup, far_mines, open_game, planting_switch, play_for, second_lap, text_of }
import ../rules/ground { Deposit, Place }
import ../rules/helm { Helm }
import ../rules/outposts { Outpost }

with test_tabs

const lode = Deposit { favors: :mine, place: Place { longitude: 0, latitude: 600 } }
const spring = Deposit { favors: :seed_bed, place: Place { longitude: 40_000, latitude: 600 } }

test "a mine on a lode pays what was promised, one circuit later" {
  set_time_limit(120s)
  tab = open_game(from: Setup { deposits: [lode] })
  expect text_of(tab, ".planting small")
    == "On a lode: ×3 | yields 36 ore | Best on a spring | yields 8 food"
  tab.click("Plant mine")
  expect tab.is_disabled("Plant mine") and tab.is_disabled("Plant seed bed")
  expect text_of(tab, "#ore .amount, .planting .ore") == "114 | 8 ore | 8 ore"
  tab.click("Hurry")
  tab.click("Play")
  wait(23_900ms)
  expect text_of(tab, "#ore .amount") == "{114 + 29}"
  wait(700ms)
  expect text_of(tab, "#ore .amount") == "{114 + 30 + 36}"
}

test "deposits are planted by themselves only if the switch is on" {
  set_time_limit(120s)
  (is_on, price) = each((false, "6 ore"), (true, "10 ore"))
  tab = open_game(from: Setup { deposits: [lode, spring] })
  if is_on { tab.click(planting_switch()) }
  tab.click("Play")
  wait(12s)
  expect text_of(tab, "[aria-label='Plant mine'] .ore") == price
}

// The next outpost costs 6 ore, and 2 more for each one that's standing, so its price counts them.
fn ore_and_price(tab: BrowserTab) -> Text {
  text_of(tab, "#ore .amount, [aria-label='Plant mine'] .ore")
}

test "the switch buys a mine, and the pilot urges it, only if it yields more than it costs" {
  set_time_limit(120s)
  (standing, before, headline, after) = each(
    (14, "120 | 34 ore", "A lode, right under us", "86 | 36 ore"),
    (15, "120 | 36 ore", "Every bed is taken", "120 | 36 ore"),
    (16, "120 | 38 ore", "Every bed is taken", "120 | 38 ore"),
  )
  tab = open_game(from: Setup { deposits: [lode], trail: far_mines(standing) })
  expect ore_and_price(tab) == before and text_of(tab, ".pilot b") == headline
  expect text_of(tab, "[aria-label='Plant mine'] small") == "On a lode: ×3 | yields 36 ore"
  tab.click(planting_switch())
  tab.click("Play")
  wait(1s)
  expect ore_and_price(tab) == after
}

test "the switch buys a mine that comes to pay because a harvest has lowered its price" {
  var trail = far_mines(14)
  trail.add(Outpost { kind: :seed_bed, latitude: 600, due: 5000, planted_at: 0, crop: 8 })
  tab = open_game(from: Setup { deposits: [lode], trail })
  tab.click(planting_switch())
  tab.click("Play")
  wait(700ms)
  expect ore_and_price(tab) == "120 | 36 ore"
  wait(800ms)
  expect ore_and_price(tab) == "86 | 36 ore"
}

test "the switch buys a mine that comes to pay because the city has turned to richer ground" {
  turning = Helm { latitude: 600, course: 570 }
  tab = open_game(from: Setup { helm: turning, deposits: [lode], trail: far_mines(15) })
  tab.click(planting_switch())
  expect text_of(tab, ".pilot b") != "A lode, right under us"
  tab.click("Play")
  wait(1s)
  expect ore_and_price(tab) == "84 | 38 ore"
}

test "the button and its key plant a mine that doesn't pay" {
  tab = open_game(from: Setup { deposits: [lode], trail: far_mines(16) })
  if each(false, true) { tab.press("m") } else { tab.click("Plant mine") }
  expect ore_and_price(tab) == "82 | 40 ore"
}

test "a seed bed on a spring is urged and bought, though it costs more than it yields" {
  spring_here = Deposit { ..spring, place: lode.place }
  tab = open_game(from: Setup { deposits: [spring_here], trail: far_mines(16) })
  expect text_of(tab, "[aria-label='Plant seed bed'] :is(.ore, small)")
    == "38 ore | On a spring: ×3 | yields 24 food"
  expect text_of(tab, ".pilot b") == "A spring, right under us"
  tab.click(planting_switch())
  tab.click("Play")
  wait(1s)
  expect ore_and_price(tab) == "82 | 40 ore"
}

test "a button glows on a spring, but on a lode only if the mine would pay" {
  (standing, glowing) = each((14, "Mine M | Seed bed S"), (15, "Seed bed S"), (16, "Seed bed S"))
  deposits = [lode, Deposit { ..spring, place: lode.place }]
  tab = open_game(from: Setup { deposits, trail: far_mines(standing) })
  expect text_of(tab, ".favored b") == glowing
  expect tab.count(css(".planting .offer:enabled")) == 2
}

test "nothing can be planted until the city has left the last outpost behind" {
  tab = open_game(from: second_lap([]))
  figures = "#ore .amount, .planting :is(.ore, small:first-of-type)"
  for key in ["m", "s"] {
    tab.press(key)
    expect text_of(tab, figures) == "114 | 8 ore | Too near another | 8 ore | Too near another"
  }

  play_for(tab, 4s)
  expect text_of(tab, figures) == "115 | 8 ore | Too near another | 8 ore | Too near another"
  play_for(tab, 1s)
  expect text_of(tab, figures) == "116 | 8 ore | Best on a lode | 8 ore | Best on a spring"
}
