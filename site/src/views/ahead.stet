// The circuit ahead, as a map and as a list of the next things to collect.
import ../rules/lookout { Sighting }
import ../session
import ../words
import ./pictures { Chart }

pub view Ahead() {
  live sightings = lookout.sightings(session.current, 4)

  <section class="ahead">
    <h2>"The circuit ahead"</h2>
    <Chart/>
    if @sightings.is_empty() { <small>"Nothing is waiting for us. Plant something."</small> }
    for sighting in @sightings
        key (sighting.outpost.due, sighting.outpost.planted_at, sighting.outpost.kind.name) {
      <Row sighting={sighting}/>
    }
  </section>
}

view Row(sighting: Sighting) {
  live outpost = sighting.outpost

  <button
    class="plain sighting"
    data-tip="Steer for it"
    data-tip-side="right"
    on.click={session.steer_to(words.whole_degrees(@outpost.latitude))}
  >
    <b>{words.outpost(@outpost.kind)}</b>
    <span class={if @outpost.kind == :seed_bed { "food" } else { "ore" }}>
      {words.goods(@outpost.kind, @outpost.stored(session.current.helm.tick))}
    </span>
    <small>"{words.latitude(@outpost.latitude)}, {sighting.degrees_ahead}° ahead"</small>
    if sighting.is_on_course {
      <small class="food">"✓ on course"</small>
    } else {
      <small>"off course"</small>
    }
  </button>
}
