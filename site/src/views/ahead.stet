// The circuit ahead, as a map and as a list of all that there is to collect.
import ../rules/lookout { Prospect, Sighting }
import ../rules/outposts { Outpost }
import ../session
import ../words
import ./pictures { Chart }

table verdict(prospect: Prospect) -> Str {
  :on_course  => "✓ on course"
  :off_course => "off course"
  :too_slow   => "too slow there"
  :too_sharp  => "too sharp a turn"
}

pub view Ahead() {
  live sightings = session.forecast.sightings

  <section class="ahead">
    <h2>"The circuit ahead"</h2>
    <Chart/>
    <label>
      <input
        type="checkbox"
        role="switch"
        aria-keyshortcuts="T"
        checked={session.current.is_following}
        on.change={session.set_following(checked)}
      />
      <span>"Follow the trail " <kbd class="wide-only" aria-hidden="true">"T"</kbd></span>
    </label>
    if @sightings.is_empty() { <small>"Nothing is waiting for us. Plant something."</small> }
    <ul>
      for sighting in @sightings key identity(sighting.outpost) {
        <Row sighting={sighting}/>
      }
    </ul>
  </section>
}

// This leaves out whether it's a stop, so that ticking a row doesn't take the focus from it.
fn identity(outpost: Outpost) -> (Int, Int, Int, Int) {
  (outpost.due, outpost.latitude, outpost.planted_at, Int(outpost.kind))
}

view Row(sighting: Sighting) {
  live outpost = sighting.outpost

  <li>
    <button
      class="plain sighting"
      data-tip="Steer for it"
      data-tip-side="top"
      on.click={session.steer_to(words.whole_degrees(@outpost.latitude))}
    >
      <b>{words.outpost(@outpost.kind)}</b>
      <span class={if @outpost.kind == :seed_bed { "food" } else { "ore" }}>
        {words.goods(@outpost.kind, sighting.stored)}
      </span>
      <small>"{words.latitude(@outpost.latitude)}, {sighting.degrees_ahead}° ahead"</small>
      <small
        class.food={sighting.prospect == :on_course}
        class.alarm={sighting.prospect is :too_slow | :too_sharp}
      >
        {verdict(sighting.prospect)}
      </small>
    </button>
    <label>
      <input
        type="checkbox"
        checked={@outpost.is_stop()}
        on.change={session.set_stop(@outpost, checked)}
      />
      "Stop here"
    </label>
  </li>
}
