import test_tabs { wait }
import ../helpers { Setup, open_game, text_of }
import ../rules/ground { Deposit, Place }

with test_tabs

const lode = Deposit { favors: :mine, place: Place { longitude: 0, latitude: 600 } }
const spring = Deposit { favors: :seed_bed, place: Place { longitude: 40_000, latitude: 600 } }

test "a mine on a lode pays what was promised, one circuit later" {
  set_time_limit(120s)
  tab = open_game(from: Setup { deposits: [lode] })
  expect text_of(tab, ".planting small")
    == "On a lode: ×3 | yields 36 ore | Best on a spring | yields 8 food"
  tab.click("Plant mine")
  expect tab.is_disabled("Plant mine") and tab.is_disabled("Plant seed bed")
  expect text_of(tab, "#ore .amount, .planting .ore") == "114 | 8 ore | 8 ore"
  tab.click("Hurry")
  tab.click("Play")
  wait(23_900ms)
  expect text_of(tab, "#ore .amount") == "{114 + 29}"
  wait(700ms)
  expect text_of(tab, "#ore .amount") == "{114 + 30 + 36}"
}

test "deposits are planted by themselves only if the switch is on" {
  set_time_limit(120s)
  (is_on, price) = each((false, "6 ore"), (true, "10 ore"))
  tab = open_game(from: Setup { deposits: [lode, spring] })
  if is_on { tab.click("Plant on every lode and spring we cross") }
  tab.click("Play")
  wait(12s)
  expect text_of(tab, "[aria-label='Plant mine'] .ore") == price
}
