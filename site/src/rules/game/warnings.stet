// What the pilot has to say of a change to the deck, whether by building or by scrapping.
part of game

fn Game.warning_about(self, changed: Deck) -> Warning? {
  shortfall = warning.if_slower_than_dusk(changed, @helm)
  stops_lost = @stops_lost_by(changed)
  if shortfall is none and stops_lost == 0 { none } else { Warning { shortfall, stops_lost } }
}

// Stops are the pilot's concern only while he's steering for them.
fn Game.stops_lost_by(self, changed: Deck) -> Int {
  claim @is_following or result == 0

  if @is_following {
    warning.count_lost_stops(@deck, changed, @helm, @trail.standing)
  } else {
    0
  }
}

spec fn is_harmless(game: Game, changed: Deck) -> Bool {
  warning.keeps_up_all_the_way(changed, game.helm) and game.stops_lost_by(changed) == 0
}

// The warning tells of both harms, each just if it would come.
spec fn is_whole_truth(danger: Warning, game: Game, changed: Deck) -> Bool {
  is_speed_right = match danger.shortfall {
    some(it) => warning.is_true_of(it, changed, game.helm)
    none => warning.keeps_up_all_the_way(changed, game.helm)
  }

  is_speed_right
    and danger.stops_lost == game.stops_lost_by(changed)
    and not is_harmless(game, changed)
}
