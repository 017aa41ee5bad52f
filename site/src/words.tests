import ./rules/deck { Deck }
import ./rules/helm { Helm }
import ./rules/warning

// The tenths that a player would take these words to mean.
fn read_latitude(shown: Str) -> Int {
  (number, side) = shown.cut_text("°")
  degrees = number.to_float() else panic("a latitude starts with a number")
  tenths = (10.0 * degrees).round().to_int() else panic("it's at most 80")
  if side == "S" { -tenths } else { tenths }
}

test "every latitude reads back as itself, and has a fraction and a side only if it needs one" {
  for tenths in -800..=800 {
    shown = latitude(tenths)
    expect read_latitude(shown) == tenths and shown.has('.') == (tenths % 10 != 0)
    expect shown.ends_with("°") == (tenths == 0)
  }
}

test "the pilot always asks for a higher latitude than the one that he says is too fast" {
  deck = Deck { engines: each(1..=12), homes: each(2, 11), workshops: 1 }
  for tenths in -800..=800 {
    helm = Helm { latitude: tenths, course: tenths }
    said = caution(Warning { shortfall: warning.if_slower_than_dusk(deck, helm) else continue })
    places = said.split(' ')
      .list()
      .filter(word => word.contains("°"))
      .map(word => word.strip_suffix(".") else word)
    if places is [here, needed] {
      expect read_latitude(here).abs() < read_latitude(needed)
    } else {
      expect said.ends_with("too slow for any latitude.")
    }
  }
}
