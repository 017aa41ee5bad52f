// The game that's being played. Only this module can change it, so the clock and the orders are its
// parts. What only reads the game, such as the record, is a module of its own.
import storage
import widgets/dialog
import ./drawing/scene { Harvest, Scene }
import ./rules/deck { Building }
import ./rules/game { Game, resumable }
import ./rules/helm { Throttle }
import ./rules/lookout
import ./rules/outposts { Kind, Outpost }
import ./rules/planet
import ./rules/warning { Warning }
import ./session/planting_switch
import ./session/record
import ./sound
import ./words

part session/clock, session/orders, session/questions, session/saving, session/tabs

live saved = storage.slot<Game?>("journey", none, on.outside_change: follow_other_tab())

pub var current = resumable(@saved.value) else new_game()

// Whether the player has founded another city, in any tab, since this one opened.
pub var has_founded_another = false

pub live forecast = lookout.forecast(@current)

fn new_game() -> Game { Game(Random.below(1_000_000)) }

fn take_up(take game: Game) {
  @current = game
  reset_clock()
}

fn found_city() {
  @has_founded_another = true
  take_up(new_game())
  save()
}
