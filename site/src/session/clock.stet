// The clock, which plays the game's ticks.
part of session

pub var is_paused = true
pub var is_hurrying = false
pub live is_waiting_to_begin = @is_paused and @current.helm.tick == 0

var recent_harvests: List<Harvest> = []

// The pictures are drawn `tick_share` of the way from the last tick's helm to this one's.
var earlier_helm = @current.helm
var tick_share = 0.0
pub live moment = Scene(@current, @recent_harvests, @earlier_helm, @tick_share)

pub fn pause() { @is_paused = true }

pub fn toggle_pause() { @is_paused = not @is_paused }

pub fn toggle_hurry() { @is_hurrying = not @is_hurrying }

// A city that has just been taken up starts paused, with nothing of the last one in its pictures.
fn reset_clock() {
  @is_paused = true
  @is_hurrying = false
  @earlier_helm = @current.helm
  @recent_harvests = []
}

// The clock waits while a question is open, so that what it says is still true when it's answered.
live is_running = not @is_paused and not @is_asking and not @current.is_over()

task keep_time {
  run while @is_running

  var last_frame = await Window.next_frame()
  loop {
    now = await Window.next_frame()

    // A hidden tab gets no frames, and the city shouldn't roll on unwatched, so a gap is cut short.
    seconds = min(now - last_frame, 250.0) / 1000.0
    last_frame = now
    @tick_share += seconds * F64(planet.ticks_per_second) * (if @is_hurrying { 3.0 } else { 1.0 })
    while @tick_share >= 1.0 {
      @tick_share -= 1.0
      play_tick()
    }
  }
}

// Hurrying stops when the pilot first sees danger, so that the countdown is in real seconds.
live is_in_peril = lookout.peril(@current) is not none

task slow_for_peril {
  run while @is_in_peril

  @is_hurrying = false
  sound.play(:alarm)
}

fn play_tick() {
  // The planting switch never buys a mine that yields no more ore than it costs.
  claim before Game.plant(city, kind) {
    kind != :mine or city.crop_here(:mine) > city.outpost_price()
  }

  // The queue has its turn once the tick's ore is in, and before the planting switch spends any.
  claim Game.build_queued called
  claim before Game.build_queued(_) { Game.advance called }
  claim before Game.plant_if_worthwhile(_, _) { Game.build_queued called }

  @earlier_helm = @current.helm
  collected = @current.advance()
  if not collected.is_empty() { sound.play(:harvested) }
  tick = @current.helm.tick
  for outpost in collected { @recent_harvests.push(Harvest { outpost, tick }) }
  @recent_harvests.retain(harvest => tick - harvest.tick < 3 * planet.ticks_per_second)
  if @current.build_queued() { sound.play(:built) }
  for kind in [Kind.mine, Kind.seed_bed] {
    if planting_switch.is_on and @current.plant_if_worthwhile(kind) { sound.play(:planted) }
  }
}
