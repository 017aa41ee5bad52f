// The main picture, which is the planet seen from space.
import browser
import math { tau }
import ./camera { Camera }
import ./scene { Scene }
import ./shapes { Pen }
import ./terrain { Facet }

pub fn draw(pen: Pen, width: F64, height: F64, scene: Scene, facets: [Facet]) {
  camera = Camera(width, height, scene.longitude, scene.latitude)
  shapes.stars(pen, width, height, 160, 1.0)
  draw_air(pen, camera)
  terrain.draw(pen, camera, facets, scene.dusk())
}

// Faint discs add up to a halo that's gold on the side of the sun, and blue on the other.
fn draw_air(pen: Pen, camera: Camera) {
  air = pen.create_linear_gradient(camera.x - camera.radius, 0, camera.x + camera.radius, 0)
  air.add_color_stop(0, "#ffd68c22")
  air.add_color_stop(0.55, "#ff7fa014")
  air.add_color_stop(1, "#4a68ff0a")
  pen.fill_style = air
  for layer in 1..=10 {
    pen.begin_path()
    pen.arc(camera.x, camera.y, camera.radius * (1.0 + 0.0008 * F64(layer * layer)), 0, tau)
    pen.global_alpha = 1.1 - 0.1 * F64(layer)
    pen.fill()
  }

  pen.global_alpha = 1
}
