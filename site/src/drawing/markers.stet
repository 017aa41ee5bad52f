// What lies on the globe: deposits, outposts, wrecks, and the goods that have just been collected.
import browser
import math { tau }
import ../rules/ground { Deposit, Place }
import ../rules/outposts { Kind, Outpost }
import ../words
import ./camera { Camera, Spot }
import ./scene { Harvest, Scene, degrees_north, degrees_west, seconds_at }
import ./shapes { Pen, box, disc, polygon, ring }

pub const backing = "#1b1433"

pub table color_of(kind: Kind) -> Str {
  :seed_bed => "#86efac"
  :mine     => "#ffd166"
  :wreck    => "#e4dcff"
}

pub fn draw_outposts(pen: Pen, camera: Camera, scene: Scene) {
  for outpost in scene.game.trail.standing {
    draw_at(
      pen,
      camera,
      ground.place_of(outpost),
      () => draw_outpost(pen, outpost, scene.game.helm.tick),
    )
  }
}

pub fn draw_harvests(pen: Pen, camera: Camera, scene: Scene) {
  for harvest in scene.harvests {
    age = max(0.0, scene.seconds - seconds_at(harvest.tick))
    draw_at(pen, camera, ground.place_of(harvest.outpost), () => draw_harvest(pen, harvest, age))
  }
}

// Markers shrink and fade toward the rim of the globe.
fn draw_at(pen: Pen, camera: Camera, place: Place, draw_marker: fn()) {
  spot = spot_of(camera, place)
  if spot.depth <= 0.0 { return }
  scale = (0.3 + camera.radius / 380.0) * (0.6 + 0.4 * spot.depth)
  pen.save()
  pen.translate(spot.x, spot.y)
  pen.scale(scale, scale)
  pen.global_alpha = min(1.0, 3.0 * spot.depth)
  draw_marker()
  pen.restore()
}

fn spot_of(camera: Camera, place: Place) -> Spot {
  camera.spot(degrees_west(place.longitude), degrees_north(place.latitude))
}

pub fn draw_deposit(pen: Pen, camera: Camera, deposit: Deposit) {
  depth = spot_of(camera, deposit.place).depth
  if depth < 0.1 { return }
  is_lode = deposit.favors == :mine
  pen.global_alpha = min(1.0, 3.0 * (depth - 0.1))
  polygon(pen, outline(camera, deposit.place), if is_lode { "#5e2a2ea0" } else { "#12707aa8" })
  pen.global_alpha = 1
  draw_at(pen, camera, deposit.place, () => if is_lode {
    draw_crystals(pen)
  } else {
    draw_drop(pen)
  })
}

// This is the ground on which planting earns the deposit's bonus.
fn outline(camera: Camera, place: Place) -> List<(F64, F64)> {
  radius = degrees_west(ground.deposit_radius)
  latitude = degrees_north(place.latitude)
  List.filled_by(20, step => {
    angle = tau * F64(step) / 20.0
    west = radius * angle.cos() / latitude.to_radians().cos()
    spot = camera.spot(degrees_west(place.longitude) + west, latitude + radius * angle.sin())
    (spot.x, spot.y)
  })
}

fn draw_crystals(pen: Pen) {
  polygon(pen, [(-3.0, 6.0), (-8.0, 1.0), (-8.0, -4.0), (-3.0, -1.0)], "#f0a040")
  polygon(pen, [(3.0, 6.0), (8.0, 2.0), (8.0, -2.0), (3.0, 0.0)], "#f0a040")
  polygon(pen, [(-2.5, 6.0), (-3.5, -4.0), (0.0, -9.0), (3.5, -4.0), (2.5, 6.0)], "#ffe08a")
}

fn draw_drop(pen: Pen) {
  disc(pen, 0.0, 2.0, 4.5, "#a8f5e5")
  polygon(pen, [(-4.0, 0.0), (0.0, -8.0), (4.0, 0.0)], "#a8f5e5")
}

// The ring closes as the store fills.
fn draw_outpost(pen: Pen, outpost: Outpost, tick: Int) {
  color = color_of(outpost.kind)
  stored = outpost.stored(tick)
  disc(pen, 0.0, 0.0, 13.5, backing)
  ring(pen, 0.0, 0.0, 11.0, "#ffffff30", 2.5)
  ring(pen, 0.0, 0.0, 11.0, color, 2.5, share: F64(stored) / F64(max(1, outpost.crop)))
  match outpost.kind {
    :seed_bed => draw_sprout(pen, color)
    :mine => draw_pick(pen, color)
    :wreck => draw_hulk(pen, color)
  }

  shapes.label(pen, 0.0, 22.0, "{stored}", color, size: 12.0)
}

fn draw_sprout(pen: Pen, color: Str) {
  box(pen, -1.0, -1.0, 2.0, 8.0, color)
  polygon(pen, [(0.0, 2.0), (-5.0, 1.0), (-7.0, -4.0), (-2.0, -3.0)], color)
  polygon(pen, [(0.0, 0.5), (5.0, -1.0), (6.0, -6.0), (1.0, -5.0)], color)
}

fn draw_pick(pen: Pen, color: Str) {
  polygon(pen, [(-6.0, 4.5), (2.0, -3.5), (3.5, -2.0), (-4.5, 6.0)], color)
  polygon(pen, [(-5.0, -6.0), (1.0, -6.5), (6.5, -1.0), (6.0, 5.0), (2.0, -2.0)], color)
}

fn draw_hulk(pen: Pen, color: Str) {
  polygon(pen, [(-8.0, -1.0), (7.0, 3.0), (5.0, 5.5), (-5.0, 5.5)], color)
  polygon(
    pen,
    [(-3.0, -1.0), (-1.5, -7.0), (1.0, -6.0), (0.5, -3.5), (5.0, -2.5), (4.0, 1.0)],
    color,
  )
}

fn draw_harvest(pen: Pen, harvest: Harvest, age: F64) {
  kind = harvest.outpost.kind
  pen.global_alpha = max(0.0, 1.0 - age)
  ring(pen, 0.0, 0.0, 12.0 + 40.0 * age, color_of(kind), 3.0)
  pen.global_alpha = (3.0 - age).clamp(0.0, 1.0)
  gain = "+{words.goods(kind, harvest.outpost.stored(harvest.tick))}"
  shapes.label(pen, 0.0, -34.0 - 14.0 * age, gain, color_of(kind), size: 17.0)
}
