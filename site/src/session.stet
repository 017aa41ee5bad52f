// The game that's being played, and the clock that drives it.
import ./drawing/scene { Scene }
import ./rules/game { Game }
import ./rules/helm { Throttle }
import ./rules/planet

pub var current = Game(Random.below(1_000_000))
pub var is_paused = true
pub var is_hurrying = false

// The pictures are drawn `tick_share` of the way from the last tick's helm to this one's.
var earlier_helm = @current.helm
var tick_share = 0.0
pub live moment = Scene(@current, @earlier_helm, @tick_share)

live is_running = not @is_paused and not @current.is_over()

task keep_time {
  run while @is_running

  var last_frame = await Window.next_frame()
  loop {
    now = await Window.next_frame()

    // A hidden tab gets no frames, and the city shouldn't roll on unwatched, so a gap is cut short.
    seconds = min(now - last_frame, 250.0) / 1000.0
    last_frame = now
    @tick_share += seconds * F64(planet.ticks_per_second) * (if @is_hurrying { 3.0 } else { 1.0 })
    while @tick_share >= 1.0 {
      @tick_share -= 1.0
      play_tick()
    }
  }
}

fn play_tick() {
  @earlier_helm = @current.helm
  _ = @current.advance()
}

pub fn toggle_pause() { @is_paused = not @is_paused }

pub fn toggle_hurry() { @is_hurrying = not @is_hurrying }

pub fn set_throttle(throttle: Throttle) { @current.set_throttle(throttle) }

// A course into the polar ice stops at its edge.
pub fn steer_to(degrees: Int) {
  @current.steer((degrees * 10).clamp(-planet.max_latitude, planet.max_latitude))
}
