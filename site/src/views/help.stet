import widgets/dialog
import widgets/shortcuts
import ../commands
import ../session

pub view Help() {
  var is_open = false

  <button
    class="ghost small"
    on.click={
      session.pause()
      @is_open = true
    }
  >
    "How to play"
  </button>
  if @is_open {
    <dialog.Dialog class="help" aria-label="The pilot's handbook" on.close={@is_open = false}>
      <div class="spread">
        <h3>"The pilot's handbook"</h3>
        <button class="small" on.click={@is_open = false}>"Close"</button>
      </div>
      <div class="pages">
        <Handbook/>
        <shortcuts.Sheet commands={commands.all}/>
      </div>
    </dialog.Dialog>
  }
}

view Handbook() {
  <div class="stack">
    <p>
      <b>"Stay in twilight. "</b>
      "Dusk circles the planet in 72 seconds, so it's fastest at the equator, where the ground is "
      "richest. Between the dashed red lines it's faster than you. The dots show your course, and "
      "turn blue where you'd freeze or red where you'd burn."
    </p>
    <p>
      <b>"Mind your weight. "</b>
      "Your speed is your engines' thrust over your weight. Homes bring people, who dig ore and eat "
      "food. Each workshop adds as much ore again as they dig by hand."
    </p>
    <p>
      <b>"Queue a building. "</b>
      "Press one that you can't afford yet, and it's bought when the ore comes in. Press it again to "
      "cancel, or queue another in its place. No ore is set aside. If it can't go ahead, or the pilot "
      "would warn against it, it waits and says why. To overrule him, cancel it and press it again. "
      "In the night, anything but an engine waits for twilight."
    </p>
    <p>
      <b>"Sow for the next circuit. "</b>
      "Mines yield triple on gold lodes, and seed beds on blue springs. Pass within 5° of one, or of "
      "a wreck, to collect it, and then it's gone. Miss it, and it waits another circuit."
    </p>
    <p>
      <b>"Choose your stops. "</b>
      "Mines and seed beds start as stops, and wrecks don't. Tick “Stop here” to change that, and the "
      "map rings each one. With “Follow the trail” on, the pilot steers for the nearest stop that he "
      "can reach without going inside the red lines. He leaves the throttle to you, and steering by "
      "hand takes back the helm. A stop that's “too slow there” needs more engines, and one that's "
      "“too sharp a turn” needs more room to turn."
    </p>
    <p>
      <b>"Light the beacon. "</b>
      "It needs 80 people to raise, and 72 seconds of twilight within 20° of the equator. If it makes "
      "you too slow, gain a lead, dive, and climb out before night falls. Or scrap workshops for engines."
    </p>
    <p class="muted">"You can give any order while the game is paused."</p>
  </div>
}
