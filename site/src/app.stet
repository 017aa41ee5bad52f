// A game about a rolling city that has to keep pace with twilight.
import ./session
import ./views/pictures

view Page() {
  <main class="dark">
    <div class="stage">
      <pictures.Portrait/>
      <pictures.Globe/>
      <button on.click={session.toggle_pause()}>
        if session.is_paused { "Play" } else { "Pause" }
      </button>
    </div>
  </main>
}
