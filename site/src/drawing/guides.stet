// The lines that the pilot draws on the globe.
import browser
import ../rules/game
import ../rules/lookout
import ../rules/planet { Zone }
import ../words
import ./camera { Camera, Spot }
import ./scene { Scene, degrees_north, degrees_west }
import ./shapes { Pen }

pub const red_line_color = "#ff5d73"

pub table course_color(zone: Zone) -> Str {
  :day      => "#e01e1e"
  :twilight => "#ffffff"
  :night    => "#35b6ff"
}

pub fn draw(pen: Pen, camera: Camera, scene: Scene) {
  for latitude in [-60.0, -30.0, 30.0, 60.0] {
    stroke(pen, parallel(camera, scene, latitude), "#ffffff1c", 1.0)
  }

  stroke(pen, parallel(camera, scene, 0.0), "#ffffff44", 1.0)
  draw_twilight(pen, camera, scene)
  draw_speed_limit(pen, camera, scene)
  if scene.game.deck.beacons > 0 {
    draw_belt(pen, camera, scene, degrees_north(game.tropics), "#b4fff0")
  }

  draw_course(pen, camera, scene)
}

fn draw_twilight(pen: Pen, camera: Camera, scene: Scene) {
  reach = degrees_west(planet.twilight_reach)
  for edge in [scene.dusk() - reach, scene.dusk() + reach] {
    meridian = List.filled_by(61, step => camera.spot(edge, F64(3 * step - 90)))
    stroke(pen, meridian, "#ffffff55", 1.0)
  }
}

// Between these two lines, dusk is faster than the city.
fn draw_speed_limit(pen: Pen, camera: Camera, scene: Scene) {
  limit = planet.red_line(scene.game.deck.top_speed())
  if limit == 0 { return }
  pen.set_line_dash([7, 6])
  draw_belt(pen, camera, scene, degrees_north(limit), red_line_color)
  pen.set_line_dash(List<Int>())
}

// These go on last, so that no marker hides them.
pub fn draw_captions(pen: Pen, camera: Camera, scene: Scene) {
  if scene.game.deck.beacons > 0 {
    caption(pen, camera.spot(scene.longitude - 25.0, 0.0), "THE TROPICS", "#b4fff0")
  }

  speed = scene.game.deck.top_speed()
  limit = planet.red_line(speed)
  if limit == 0 { return }
  nearer = if scene.latitude < 0.0 { -limit } else { limit }
  spot = camera.spot(scene.longitude - 38.0, degrees_north(nearer))

  // On a phone, the words would otherwise run off the right of the canvas.
  x = min(spot.x, 2.0 * camera.x - 76.0)
  caption(pen, Spot { ..spot, x, y: spot.y + 16.0 }, words.too_slow(speed, nearer), "#ffa3af")
}

fn draw_belt(pen: Pen, camera: Camera, scene: Scene, latitude: F64, color: Str) {
  stroke(pen, parallel(camera, scene, latitude), color, 1.6)
  stroke(pen, parallel(camera, scene, -latitude), color, 1.6)
}

// Each dot is a place that the city will pass, colored by whether it will be safe when it does.
fn draw_course(pen: Pen, camera: Camera, scene: Scene) {
  for future in lookout.path_ahead(scene.game) {
    if future.tick % 16 != 0 { continue }
    spot = camera.spot(degrees_west(future.distance), degrees_north(future.latitude))
    if spot.depth <= 0.0 { continue }
    shapes.disc(pen, spot.x, spot.y, 3.0, "#2a1638aa")
    shapes.disc(pen, spot.x, spot.y, 1.9, course_color(future.zone()))
  }
}

fn parallel(camera: Camera, scene: Scene, latitude: F64) -> List<Spot> {
  List.filled_by(121, step => camera.spot(scene.longitude + F64(3 * step - 180), latitude))
}

// This leaves out whatever is on the far side of the globe.
fn stroke(pen: Pen, line: [Spot], color: Str, width: F64) {
  pen.stroke_style = color
  pen.line_width = width
  pen.begin_path()
  for spot in line {
    if spot.depth > 0.0 { pen.line_to(spot.x, spot.y) } else { pen.move_to(spot.x, spot.y) }
  }

  pen.stroke()
}

fn caption(pen: Pen, spot: Spot, text: Str, color: Str) {
  if spot.depth > 0.0 { shapes.label(pen, spot.x, spot.y, text, color) }
}
