// A game about a rolling city that has to keep pace with twilight.
import widgets/tooltips
import ./views/bridge { Bridge }
import ./views/pictures { Globe, Portrait }

view Page() {
  <main class="dark">
    <div class="logbook">
      <h1>"The City Follows Dusk"</h1>
    </div>
    <div class="stage">
      <Globe/>
      <Bridge/>
    </div>
    <div class="works">
      <Portrait/>
    </div>
    <tooltips.Tooltips/>
  </main>
}
