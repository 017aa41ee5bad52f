// The controls under the globe, for the course, the throttle and the clock.
import icons { Icon }
import ../rules/helm { Throttle }
import ../rules/planet
import ../session
import ../words
import ./steering

table throttle_label(throttle: Throttle) -> Str {
  :full_ahead => "Full ahead"
  :keep_pace  => "Keep pace"
  :halt       => "Halt and dig"
}

table throttle_tip(throttle: Throttle) -> Str {
  :full_ahead => "Gain a lead on dusk, to spend later. Too much, and the day burns."
  :keep_pace  => "Make up lost ground, and hold any lead."
  :halt       => "Dig three times as fast, while night closes in."
}

pub view Bridge() {
  <section class="bridge panel" aria-label="Helm">
    <TwilightGauge/>
    <Course/>
    <div class="segmented" role="group" aria-label="Throttle">
      for throttle in Throttle.all {
        <button
          aria-pressed={session.current.helm.throttle == throttle}
          data-tip={throttle_tip(throttle)}
          data-tip-side="top"
          on.click={session.set_throttle(throttle)}
        >
          {throttle_label(throttle)}
        </button>
      }
    </div>
    <Timekeeping/>
  </section>
}

// The gauge spans 30 degrees each way, so twilight is its middle two thirds.
view TwilightGauge() {
  live lead = session.current.helm.lead()

  <div class="twilight">
    <div class="spread">
      <small>"Day"</small>
      <b id="lead">{words.lead(@lead)}</b>
      <small>"Night"</small>
    </div>
    <div class="sky"><i style.left="{(50.0 - F64(@lead) / 600.0).clamp(0.0, 100.0)}%"></i></div>
  </div>
}

view Course() {
  live helm = session.current.helm

  <div class="course">
    <div class="spread">
      <b id="latitude">
        {words.latitude(@helm.latitude)}
        if @helm.course != @helm.latitude { " → {words.latitude(@helm.course)}" }
      </b>
      <small id="richness">"ground {planet.richness(@helm.latitude)}% rich"</small>
    </div>
    <input
      type="range"
      aria-label="Course"
      aria-valuetext={words.latitude(@helm.course)}
      min="-80"
      max="80"
      value={words.whole_degrees(@helm.course)}
      on.input={steering.point_at(value)}
    />
  </div>
}

view Timekeeping() {
  <div class="timekeeping">
    <button
      data-tip="Orders still work while paused"
      data-tip-keys="P"
      data-tip-side="top"
      class.primary={session.is_paused}
      disabled={session.current.is_over()}
      on.click={session.toggle_pause()}
    >
      if session.is_paused {
        <Icon name={icons.play}/> "Play"
      } else {
        <Icon name={icons.pause}/> "Pause"
      }
    </button>
    <button aria-pressed={session.is_hurrying} on.click={session.toggle_hurry()}>
      <Icon name={icons.fast_forward}/>
      "Hurry"
    </button>
  </div>
}
