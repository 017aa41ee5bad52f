// A flat map of the whole circuit, which shows the outposts on the far side of the globe too.
import ./color { Color }
import ./markers
import ./scene { Scene, degrees_north, degrees_west }
import ./shapes { Pen, box, disc }
import ./terrain
import ../rules/outposts

// The city stays this many degrees from the right edge, so most of the map is what lies ahead.
const margin = 25.0

pub fn draw(pen: Pen, width: F64, height: F64, scene: Scene) {
  for strip in 0..120 {
    ahead = 360.0 - margin - 3.0 * F64(strip)
    light = Color(255.0, 190.0, 170.0).lit_by(terrain.light_at(scene.lead + ahead), 1.0)
    fill = Color(18.0, 16.0, 46.0).toward(light, 0.28).css()
    box(pen, F64(strip) * width / 120.0, 0.0, width / 60.0, height, fill)
  }

  box(pen, 0.0, height / 2.0, width, 1.0, "#ffffff30")
  swath = 2.0 * degrees_north(outposts.reach) * height / 180.0
  box(pen, 0.0, down(scene.latitude) * height - swath / 2.0, width, swath, "#ffffff30")
  for outpost in scene.game.trail.standing {
    x = across(degrees_west(outpost.due) - scene.longitude) * width
    y = down(degrees_north(outpost.latitude)) * height
    radius = 2.0 + F64(outpost.stored(scene.game.helm.tick)).sqrt() / 6.0
    disc(pen, x, y, radius, markers.color_of(outpost.kind))
  }

  (x, y) = (across(0.0) * width, down(scene.latitude) * height)
  shapes.polygon(pen, [(x - 6.0, y), (x + 6.0, y - 6.0), (x + 3.0, y), (x + 6.0, y + 6.0)], "white")
}

fn across(ahead: F64) -> F64 { 1.0 - (ahead + margin).floor_mod(360.0) / 360.0 }

fn down(latitude: F64) -> F64 { (90.0 - latitude) / 180.0 }
