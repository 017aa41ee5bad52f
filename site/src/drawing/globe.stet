// The main picture, which is the planet seen from space.
import browser
import math { tau }
import ./camera { Camera }
import ./city
import ./color { Color }
import ./guides
import ./markers
import ./scene { Scene }
import ./shapes { Pen }
import ./terrain { Facet }

pub fn draw(pen: Pen, width: F64, height: F64, scene: Scene, facets: [Facet]) {
  camera = Camera(width, height, scene.longitude, scene.latitude)
  shapes.stars(pen, width, height, 160, 1.0)
  draw_air(pen, camera)
  terrain.draw(pen, camera, facets, scene.dusk())
  for deposit in scene.game.deposits { markers.draw_deposit(pen, camera, deposit) }
  if not scene.game.is_over() { guides.draw(pen, camera, scene) }
  markers.draw_outposts(pen, camera, scene)
  if scene.game.is_won() { draw_beams(pen, camera, scene) }
  draw_city(pen, camera, scene)
  if not scene.game.is_over() { guides.draw_captions(pen, camera, scene) }
  markers.draw_harvests(pen, camera, scene)
}

fn draw_city(pen: Pen, camera: Camera, scene: Scene) {
  spot = camera.spot(scene.longitude, scene.latitude)
  scale = camera.radius / 2000.0 * (1.0 + 150.0 / city.length(scene.game.deck))
  shapes.glow(
    pen,
    spot.x,
    spot.y - 25.0 * scale,
    camera.radius * 0.2,
    Color(255.0, 240.0, 200.0),
    0.9,
  )
  city.draw(pen, scene, spot.x, spot.y + 10.0 * scale, scale)
}

fn draw_beams(pen: Pen, camera: Camera, scene: Scene) {
  spot = camera.spot(scene.longitude, scene.latitude)
  (x, y, length) = (spot.x, spot.y - 0.12 * camera.radius, 0.85 * camera.radius)
  light = pen.create_radial_gradient(x, y, 0, x, y, length)
  light.add_color_stop(0, "#e6fff8dd")
  light.add_color_stop(1, "#b4fff000")
  pen.fill_style = light
  for beam in 0..14 {
    pen.begin_path()
    pen.move_to(x, y)
    pen.arc(x, y, length, tau * F64(beam) / 14.0, tau * (F64(beam) + 0.4) / 14.0)
    pen.fill()
  }

  shapes.glow(pen, x, y, length, Color(190.0, 255.0, 240.0), 0.7)
}

// Faint discs add up to a halo that's gold on the side of the sun, and blue on the other.
fn draw_air(pen: Pen, camera: Camera) {
  air = pen.create_linear_gradient(camera.x - camera.radius, 0, camera.x + camera.radius, 0)
  air.add_color_stop(0, "#ffd68c22")
  air.add_color_stop(0.55, "#ff7fa014")
  air.add_color_stop(1, "#4a68ff0a")
  pen.fill_style = air
  for layer in 1..=10 {
    pen.begin_path()
    pen.arc(camera.x, camera.y, camera.radius * (1.0 + 0.0008 * F64(layer * layer)), 0, tau)
    pen.global_alpha = 1.1 - 0.1 * F64(layer)
    pen.fill()
  }

  pen.global_alpha = 1
}
