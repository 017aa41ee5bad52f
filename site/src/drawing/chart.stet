// A flat map of the whole circuit, which shows the outposts on the far side of the globe too.
import browser
import math { tau }
import ./color { Color }
import ./guides
import ./markers
import ./scene { Scene, degrees_north, degrees_west }
import ./shapes { Pen, box, disc }
import ./terrain
import ../rules/ground { Deposit }
import ../rules/helm { Helm }
import ../rules/outposts { Outpost }
import ../rules/planet { Zone }
import ../words

// The city stays this many degrees from the right edge, so most of the map is what lies ahead.
const margin = 25.0

// The latitudes are labeled in this many pixels to the left of the map, where nothing hides them.
const gutter = 32.0
const labeled = [600, 300, 0, -300, -600]

// The map's size in pixels, and the longitude of the city.
data Sheet { width: F64, height: F64, longitude: F64 }

// This goes on past the left edge, where `across` comes round to the right.
fn Sheet.unwrapped(self, longitude: F64) -> F64 {
  @width * (1.0 - (longitude - @longitude + margin) / 360.0)
}

fn Sheet.across(self, longitude: F64) -> F64 { @unwrapped(longitude).floor_mod(@width) }

fn Sheet.down(self, latitude: F64) -> F64 { @height * (90.0 - latitude) / 180.0 }

pub fn draw(pen: Pen, width: F64, height: F64, scene: Scene, track: [Helm]) {
  sheet = Sheet { width: max(1.0, width - gutter), height, longitude: scene.longitude }
  for latitude in labeled {
    y = sheet.down(degrees_north(latitude))
    shapes.label(pen, gutter / 2.0 - 1.0, y, words.latitude(latitude), "#d9d2ec", size: 10.0)
  }

  pen.save()
  pen.translate(gutter, 0)
  pen.begin_path()
  pen.round_rect(0, 0, sheet.width, height, 8.0)
  pen.clip()
  draw_map(pen, sheet, scene, track)
  pen.restore()
}

fn draw_map(pen: Pen, sheet: Sheet, scene: Scene, track: [Helm]) {
  draw_daylight(pen, sheet, scene)
  for deposit in scene.game.deposits { draw_deposit(pen, sheet, deposit) }
  draw_latitudes(pen, sheet)
  if not scene.game.is_over() {
    draw_red_lines(pen, sheet, planet.red_line(scene.game.deck.top_speed()))
    draw_track(pen, sheet, scene, track)
  }

  for outpost in scene.game.trail.standing {
    draw_outpost(pen, sheet, outpost, scene.game.helm.tick)
  }

  (x, y) = (sheet.across(scene.longitude), sheet.down(scene.latitude))
  shapes.polygon(pen, [(x - 6.0, y), (x + 6.0, y - 6.0), (x + 3.0, y), (x + 6.0, y + 6.0)], "white")
}

fn draw_daylight(pen: Pen, sheet: Sheet, scene: Scene) {
  for strip in 0..120 {
    ahead = 360.0 - margin - 3.0 * F64(strip)
    light = Color(255.0, 190.0, 170.0).lit_by(terrain.light_at(scene.lead + ahead), 1.0)
    fill = Color(18.0, 16.0, 46.0).toward(light, 0.28).css()
    box(pen, F64(strip) * sheet.width / 120.0, 0.0, sheet.width / 60.0, sheet.height, fill)
  }
}

// A deposit is a faint patch of its real size, so that it isn't taken for an outpost.
fn draw_deposit(pen: Pen, sheet: Sheet, deposit: Deposit) {
  (radius, latitude) = (degrees_west(ground.deposit_radius), degrees_north(deposit.place.latitude))
  (x, y) = (sheet.across(degrees_west(deposit.place.longitude)), sheet.down(latitude))
  half_width = radius / latitude.to_radians().cos() * sheet.width / 360.0
  pen.fill_style = if deposit.favors == :mine { "#f0a04066" } else { "#2fb8e066" }
  pen.begin_path()
  pen.ellipse(x, y, half_width, radius * sheet.height / 180.0, 0, 0, tau)
  pen.fill()
}

fn draw_latitudes(pen: Pen, sheet: Sheet) {
  for latitude in labeled {
    y = sheet.down(degrees_north(latitude))
    box(pen, 0.0, y - 0.5, sheet.width, 1.0, if latitude == 0 { "#ffffff44" } else { "#ffffff1c" })
  }
}

fn draw_red_lines(pen: Pen, sheet: Sheet, line: Int) {
  if line == 0 { return }
  pen.stroke_style = guides.red_line_color
  pen.line_width = 1.6
  pen.set_line_dash([5, 4])
  pen.begin_path()
  for latitude in [line, -line] {
    pen.move_to(0, sheet.down(degrees_north(latitude)))
    pen.line_to(sheet.width, sheet.down(degrees_north(latitude)))
  }

  pen.stroke()
  pen.set_line_dash(List<Int>())
}

// The pale band is the city's reach. A halted city's track is faint, since it's only where the city
// would go if it kept pace.
fn draw_track(pen: Pen, sheet: Sheet, scene: Scene, track: [Helm]) {
  line = [(sheet.unwrapped(scene.longitude), sheet.down(scene.latitude))] + track.map(it => {
    (sheet.unwrapped(degrees_west(it.distance)), sheet.down(degrees_north(it.latitude)))
  })

  reach = degrees_north(outposts.reach) * sheet.height / 180.0
  band = line.map(((x, y)) => (x, y - reach)) + line.reversed().map(((x, y)) => (x, y + reach))
  pen.line_width = 2
  pen.save()
  if scene.game.helm.throttle == :halt { pen.global_alpha = 0.35 }

  // The second copy is the end of the circuit, which comes in from the right.
  for _ in 0..2 {
    shapes.polygon(pen, band, "#ffffff26")
    for zone in Zone.all {
      pen.stroke_style = guides.course_color(zone)
      pen.begin_path()
      pen.move_to(line[0].0, line[0].1)
      for index, mark in track {
        (x, y) = line[index + 1]
        if mark.zone() == zone { pen.line_to(x, y) } else { pen.move_to(x, y) }
      }

      pen.stroke()
    }

    pen.translate(sheet.width, 0)
  }

  pen.restore()
}

fn draw_outpost(pen: Pen, sheet: Sheet, outpost: Outpost, tick: Int) {
  (x, y) = (sheet.across(degrees_west(outpost.due)), sheet.down(degrees_north(outpost.latitude)))
  radius = 2.0 + F64(outpost.stored(tick)).sqrt() / 6.0
  disc(pen, x, y, radius + (if outpost.is_stop() { 4.5 } else { 1.0 }), markers.backing)
  disc(pen, x, y, radius, markers.color_of(outpost.kind))
  if outpost.is_stop() {
    shapes.ring(pen, x, y, radius + 3.0, markers.color_of(outpost.kind), 1.5)
  }
}
