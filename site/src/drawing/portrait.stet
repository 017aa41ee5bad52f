// The close view of the city. The sun climbs as the city gains on dusk, and sets as it falls
// behind.
import browser
import ./city
import ./color { Color }
import ./scene { Scene }
import ./shapes { Pen }

// These are by degrees ahead of dusk.
const zenith: List<(F64, Color)> = [
  (-26.0, Color(6.0, 8.0, 28.0)),
  (0.0, Color(52.0, 38.0, 104.0)),
  (18.0, Color(132.0, 96.0, 150.0)),
  (30.0, Color(255.0, 205.0, 140.0)),
]

const horizon: List<(F64, Color)> = [
  (-26.0, Color(34.0, 54.0, 118.0)),
  (-12.0, Color(176.0, 84.0, 136.0)),
  (0.0, Color(255.0, 142.0, 104.0)),
  (30.0, Color(255.0, 246.0, 196.0)),
]

// The picture is drawn as if it were this tall, and scaled to fit.
const height = 200.0
const skyline = 140.0
const ground_level = 184.0

pub fn draw(pen: Pen, canvas_width: F64, canvas_height: F64, scene: Scene) {
  pen.scale(canvas_height / height, canvas_height / height)
  width = canvas_width * height / canvas_height
  haze = color.along(horizon, scene.lead)
  draw_sky(pen, width, scene.lead, haze)
  for layer in [1.0, 2.0, 3.0] {
    fill = haze.toward(Color(34.0, 22.0, 62.0), 0.1 + 0.21 * layer).css()
    draw_hills(pen, width, layer, scene.longitude, fill)
  }

  draw_ground(pen, width, scene)
  city.draw(pen, scene, width * 0.58, ground_level, 0.42 + 112.0 / city.length(scene.game.deck))
  draw_exposure(pen, width, scene.lead)
}

fn draw_sky(pen: Pen, width: F64, lead: F64, haze: Color) {
  sky = pen.create_linear_gradient(0, 0, 0, skyline)
  sky.add_color_stop(0, color.along(zenith, lead).css())
  sky.add_color_stop(1, haze.css())
  pen.fill_style = sky
  pen.fill_rect(0, 0, width, height)
  shapes.stars(pen, width, 100.0, 50, ((8.0 - lead) / 24.0).clamp(0.0, 1.0))
  (sun_x, sun_y) = (width * 0.14, skyline - 22.0 - 2.2 * lead.clamp(-40.0, 40.0))
  shapes.glow(
    pen,
    sun_x,
    sun_y,
    130.0,
    Color(255.0, 214.0, 140.0),
    (0.9 + lead / 30.0).clamp(0.0, 1.0),
  )
  if sun_y < skyline + 20.0 { shapes.disc(pen, sun_x, sun_y, 17.0, "#fff3cf") }
}

// Nearer layers are lower, and slide past faster.
fn draw_hills(pen: Pen, width: F64, layer: F64, longitude: F64, fill: Str) {
  spacing = 18.0 + 9.0 * layer
  var outline: List<(F64, F64)> = [(width, height), (0.0, height)]
  for (x, quirk) in passing(width, spacing, longitude * 0.4 * layer * layer) {
    outline.push((x, skyline - 10.0 + 15.0 * layer - quirk * (28.0 - 5.0 * layer)))
  }

  shapes.polygon(pen, outline, fill)
}

// The grass is taller toward the equator.
fn draw_ground(pen: Pen, width: F64, scene: Scene) {
  shapes.box(pen, 0.0, ground_level, width, height - ground_level, "#1d1533")
  lushness = scene.latitude.to_radians().cos().powi(3)
  for (x, quirk) in passing(width, 13.0, scene.longitude * 6.0) {
    shapes.box(pen, x, ground_level + 3.0 + 10.0 * quirk, 5.0, 1.5, "#3d2d58")
    tip = (x + 5.0, ground_level - 20.0 * lushness * quirk)
    shapes.polygon(pen, [(x, ground_level), tip, (x + 3.5, ground_level)], "#2f6b66")
  }
}

// Evenly spaced points that have slid `shift` to the right, each with a number that stays its own.
fn passing(width: F64, spacing: F64, shift: F64) -> List<(F64, F64)> {
  List.filled_by((width / spacing).to_int_clamped(0, 500) + 3, index => {
    x = F64(index - 1) * spacing + shift.floor_mod(spacing)
    (x, shapes.scatter(((x - shift) / spacing).round() + spacing))
  })
}

// Frost or glare covers the picture once the city has left twilight.
fn draw_exposure(pen: Pen, width: F64, lead: F64) {
  tint = if lead < 0.0 { Color(130.0, 180.0, 255.0) } else { Color(255.0, 200.0, 110.0) }
  opacity = ((lead.abs() - 20.0) / 30.0).clamp(0.0, 0.35)
  shapes.box(pen, 0.0, 0.0, width, height, tint.css(opacity: opacity))
}
