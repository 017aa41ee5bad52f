// A game about a rolling city that has to keep pace with twilight.
import widgets/dialog
import widgets/tooltips
import ./views/story { Ending, Goals, Welcome }
import ./commands
import ./rules/game
import ./rules/warning { Warning }
import ./session
import ./sound
import ./views/ahead { Ahead }
import ./views/bridge { Bridge }
import ./views/help { Help }
import ./views/pictures { Globe, Portrait }
import ./views/pilot { Pilot }
import ./views/planting { Planting }
import ./views/shipyard { Shipyard }
import ./views/steering
import ./views/stores { Stores }

// Nothing on the page gets round the pilot's warning until the player has said yes.
claim before game.Game.build_despite_warning(_, _) { dialog.confirm returned true }

// That yes was to the pilot's warning about this very building.
claim before game.Game.build_despite_warning(_, building) {
  any game.Game.build(_, tried) failed Warning(danger) {
    tried == building and session.overrules(danger: danger) returned true
  }
}

// The beacon is scrapped only after a yes, and so is anything that the pilot has a warning about.
claim before game.Game.scrap(_, building) {
  dialog.confirm returned true
    or (building != :beacon and game.Game.scrapping_warning(_, building) returned none)
}

// Apart from the player's order, only the clock plants, and it has a claim about what it may buy.
claim never uses game.Game.plant except [session.plant, session.play_tick]

// Only the clock buys what's queued.
claim never uses game.Game.build_queued except [session.play_tick]

// A city that's still alive is abandoned only after a yes.
claim before session.found_city() {
  dialog.confirm returned true or game.Game.is_over returned true
}

claim never uses session.take_up except [session.found_city, session.follow_other_tab]

task watch_presses { steering.listen() }

view Page() {
  <main class="dark" on.keydown={commands.press(event)}>
    <div class="logbook">
      <h1>"The City Follows Dusk"</h1>
      <Pilot/>
      <Goals/>
      <Ahead/>
      <footer>
        <Help/>
        <button class="ghost small" aria-pressed={sound.is_on} on.click={sound.toggle()}>
          "Sound"
        </button>
        <button class="ghost small" on.click={session.start_over()}>"New city"</button>
      </footer>
    </div>
    <div class="stage">
      <Globe/>
      if session.current.is_over() { <Ending/> } else if session.is_waiting_to_begin { <Welcome/> }
      <Bridge/>
    </div>
    <div class="works">
      <Portrait/>
      <Stores/>
      <Shipyard/>
      <Planting/>
    </div>
    <dialog.ConfirmDialog/>
    <tooltips.Tooltips/>
  </main>
}
