// The player's quickest win, which outlasts the city.
import storage
import ../session
import ../sound

// The record is in ticks.
live saved = storage.slot<Int?>("quickest-win", none)
pub live quickest_win = @saved.value

task keep_record {
  run while session.current.is_won()

  sound.play(:triumph)
  save_win(session.current.helm.tick)
}

fn save_win(ticks: Int) { @saved.change(best => best = min(ticks, best else ticks)) }

pub fn retry_failed_save() {
  if @saved.has_failed and @quickest_win is some(ticks) { save_win(ticks) }
}
