// A game about a rolling city that has to keep pace with twilight.
import widgets/dialog
import widgets/tooltips
import ./views/story { Ending, Goals, Welcome }
import ./commands
import ./rules/game
import ./session
import ./sound
import ./views/ahead { Ahead }
import ./views/bridge { Bridge }
import ./views/help { Help }
import ./views/pictures { Globe, Portrait }
import ./views/pilot { Pilot }
import ./views/planting { Planting }
import ./views/shipyard { Shipyard }
import ./views/stores { Stores }

// Nothing on the page gets round the pilot's warning until the player has said yes.
claim before game.Game.build_despite_warning(_, _) { dialog.confirm returned true }

view Page() {
  <main class="dark" on.keydown={commands.press(event)}>
    <div class="logbook">
      <h1>"The City Follows Dusk"</h1>
      <Pilot/>
      <Goals/>
      <Ahead/>
      <footer>
        <Help/>
        <button class="ghost small" aria-pressed={sound.is_on} on.click={sound.toggle()}>
          "Sound"
        </button>
        <button class="ghost small" on.click={session.start_over()}>"New city"</button>
      </footer>
    </div>
    <div class="stage">
      <Globe/>
      if session.current.is_over() { <Ending/> } else if session.is_waiting_to_begin { <Welcome/> }
      <Bridge/>
    </div>
    <div class="works">
      <Portrait/>
      <Stores/>
      <Shipyard/>
      <Planting/>
    </div>
    <dialog.ConfirmDialog/>
    <tooltips.Tooltips/>
  </main>
}
