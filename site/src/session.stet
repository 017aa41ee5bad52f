// The game that's being played, and the clock that drives it.
import storage
import widgets/dialog
import ./drawing/scene { Harvest, Scene }
import ./rules/deck { Building }
import ./rules/game { Game, resumable }
import ./rules/helm { Throttle }
import ./rules/lookout
import ./rules/outposts { Kind, Outpost }
import ./rules/planet
import ./rules/warning { Warning }
import ./session/planting_switch
import ./session/record
import ./sound
import ./words

part session/questions

live saved = storage.slot<Game?>("journey", none, on.outside_change: follow_other_tab())

pub var current = resumable(@saved.value) else new_game()
pub var is_paused = true
pub var is_hurrying = false
var recent_harvests: List<Harvest> = []

pub live is_save_damaged =
  (@saved.is_unreadable or @saved.found is not none) and resumable(@saved.value) is none

// Whether the player has founded another city, in any tab, since this one opened.
pub var has_founded_another = false

// Tabs that open on one damaged save each start a city, and all take up the first to be saved.
// After that, the planet changes only if the player founds another.
var has_shared_city = false

pub live forecast = lookout.forecast(@current)

pub live is_waiting_to_begin = @is_paused and @current.helm.tick == 0

// The pictures are drawn `tick_share` of the way from the last tick's helm to this one's.
var earlier_helm = @current.helm
var tick_share = 0.0
pub live moment = Scene(@current, @recent_harvests, @earlier_helm, @tick_share)

// The clock waits while a question is open, so that what it says is still true when it's answered.
live is_running = not @is_paused and not @is_asking and not @current.is_over()

task keep_time {
  run while @is_running

  var last_frame = await Window.next_frame()
  loop {
    now = await Window.next_frame()

    // A hidden tab gets no frames, and the city shouldn't roll on unwatched, so a gap is cut short.
    seconds = min(now - last_frame, 250.0) / 1000.0
    last_frame = now
    @tick_share += seconds * F64(planet.ticks_per_second) * (if @is_hurrying { 3.0 } else { 1.0 })
    while @tick_share >= 1.0 {
      @tick_share -= 1.0
      play_tick()
    }
  }
}

// Hurrying stops when the pilot first sees danger, so that the countdown is in real seconds.
live is_in_peril = lookout.peril(@current) is not none

task slow_for_peril {
  run while @is_in_peril

  @is_hurrying = false
  sound.play(:alarm)
}

fn play_tick() {
  // The planting switch never buys a mine that yields no more ore than it costs.
  claim before Game.plant(city, kind) {
    kind != :mine or city.crop_here(:mine) > city.outpost_price()
  }

  // The queue has its turn once the tick's ore is in, and before the planting switch spends any.
  claim Game.build_queued called
  claim before Game.build_queued(_) { Game.advance called }
  claim before Game.plant_if_worthwhile(_, _) { Game.build_queued called }

  @earlier_helm = @current.helm
  collected = @current.advance()
  if not collected.is_empty() { sound.play(:harvested) }
  tick = @current.helm.tick
  for outpost in collected { @recent_harvests.push(Harvest { outpost, tick }) }
  @recent_harvests.retain(harvest => tick - harvest.tick < 3 * planet.ticks_per_second)
  if @current.build_queued() { sound.play(:built) }
  for kind in [Kind.mine, Kind.seed_bed] {
    if planting_switch.is_on and @current.plant_if_worthwhile(kind) { sound.play(:planted) }
  }
}

fn new_game() -> Game { Game(Random.below(1_000_000)) }

fn take_up(take game: Game) {
  @current = game
  @earlier_helm = @current.helm
  @recent_harvests = []
  @is_paused = true
  @is_hurrying = false
}

// All tabs share one journey. The others pause and follow, so they never save an old one over it.
fn follow_other_tab() {
  // A question that's open was about the city as it used to be.
  withdraw_question()
  game = resumable(@saved.value) else return
  if @has_shared_city and game.deposits != @current.deposits { @has_founded_another = true }
  @has_shared_city = true
  take_up(game)
}

// A slot holds a value even if it failed to save it, and doesn't try again by itself.
fn save() {
  if @saved.value != @current or @saved.has_failed { save_journey() }
  record.retry_failed_save()
  planting_switch.retry_failed_save()
}

type Outdated {}

// A tab that was frozen hasn't heard what the others saved, and finds out here.
fn save_journey() {
  (seen, playing) = (@saved.value, @current)
  @saved.change(newest => {
    if newest != seen { fail Outdated {} }
    newest = copy playing
  }) catch _ {
    return follow_other_tab()
  }

  if not @saved.has_failed { @has_shared_city = true }
}

// This saves what the clock does. An order is saved at once, or a tab that's playing would undo it.
task save_often {
  loop {
    await sleep(1s)
    save()
  }
}

task save_on_leaving {
  loop {
    await Window.wait_for(["pagehide"])
    save()
  }
}

fn found_city() {
  @has_founded_another = true
  take_up(new_game())
  save()
}

pub fn pause() { @is_paused = true }

pub fn toggle_pause() { @is_paused = not @is_paused }

pub fn toggle_hurry() { @is_hurrying = not @is_hurrying }

pub fn set_throttle(throttle: Throttle) {
  @current.set_throttle(throttle)
  save()
}

// A course into the polar ice stops at its edge.
pub fn steer_to(degrees: Int) {
  @current.steer((degrees * 10).clamp(-planet.max_latitude, planet.max_latitude))
  save()
}

pub fn set_following(is_on: Bool) {
  @current.set_following(is_on)
  save()
}

pub fn set_stop(outpost: Outpost, is_stop: Bool) {
  @current.set_stop(outpost, is_stop)
  save()
}

pub fn plant(kind: Kind) {
  // A refusal needs no reply, since the button is already disabled.
  @current.plant(kind) catch _ { return }
  sound.play(:planted)
  save()
}
