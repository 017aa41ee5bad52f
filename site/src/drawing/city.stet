// The city from the side, with every building that it carries. It faces left, and stands on the
// pen's origin. The same drawing serves for the close view and for the tiny city on the globe.
import browser
import ../rules/deck { Building, Deck }
import ../rules/game
import ./color { Color }
import ./scene { Scene }
import ./shapes { Pen, box, disc, polygon, scatter }

const plot_width = 26.0
const tier_height = 23.0
const deck_level = -30.0
const iron = "#231a36"
const brass = "#d99a55"
const lamplight = "#ffdf8e"

// The buildings stand in up to four tiers, each one plot narrower than the one below.
fn columns(deck: Deck) -> Int { max(3, (deck.plots_used() + 6).ceil_div(4)) }

pub fn length(deck: Deck) -> F64 { F64(columns(deck)) * plot_width + 20.0 }

pub fn draw(pen: Pen, scene: Scene, x: F64, y: F64, scale: F64) {
  pen.save()
  pen.translate(x, y)
  pen.scale(scale, scale)
  if scene.game.deck.beacons > 0 {
    draw_beacon(pen, F64(scene.game.charge) / F64(game.full_charge))
  }

  for level, tier in reverse tiers(scene.game.deck) { draw_tier(pen, tier, level, scene.seconds) }
  draw_hull(pen, length(scene.game.deck) / 2.0)
  draw_tracks(pen, columns(scene.game.deck) + 2, length(scene.game.deck) / 2.0, scene.longitude)
  pen.restore()
}

fn tiers(deck: Deck) -> List<List<Building>> {
  buildings = [Building.engine, Building.workshop, Building.home].flat_map(
    it => List.filled(deck.count(it), it)
  )
  var rows = List<List<Building>>(), start = 0
  while start < buildings.size {
    end = min(start + columns(deck) - rows.size, buildings.size)
    rows.push(buildings[start..end])
    start = end
  }

  rows
}

fn draw_tier(pen: Pen, tier: [Building], level: Int, seconds: F64) {
  width = F64(tier.size) * plot_width
  floor = deck_level - F64(level) * tier_height
  box(pen, -width / 2.0, floor, width, tier_height, "#33264a")
  box(pen, -width / 2.0 - 4.0, floor, width + 8.0, 2.0, brass)
  for index, building in tier {
    pen.save()
    pen.translate(F64(index) * plot_width - width / 2.0, floor)
    quirk = scatter(F64(index + 10 * level))
    match building {
      :engine => draw_engine(pen, seconds + 3.0 * quirk)
      :workshop => draw_workshop(pen, seconds)
      else => draw_home(pen, index + level, quirk)
    }

    pen.restore()
  }
}

fn draw_engine(pen: Pen, seconds: F64) {
  for puff in 0..4 {
    age = (seconds * 0.4 + F64(puff) / 4.0).floor_mod(1.0)
    steam = Color(255.0, 225.0, 230.0).css(opacity: 0.3 * (1.0 - age))
    disc(pen, 19.0 + 60.0 * age * age, -30.0 - 38.0 * age, 2.0 + 8.0 * age, steam)
  }

  box(pen, 17.0, -27.0, 4.0, 14.0, iron)
  box(pen, 15.5, -29.0, 7.0, 3.0, brass)
  box(pen, 1.0, -16.0, 24.0, 16.0, "#8f3f3c", rounding: 6.0)
  box(pen, 5.0, -14.5, 16.0, 2.0, "#c9705a", rounding: 1.0)
  box(pen, 17.0, -16.0, 2.0, 16.0, brass)
  disc(pen, 9.0, -7.0, 4.5, iron)
  disc(pen, 9.0, -7.0, 2.8 + 0.4 * (seconds * 9.0).sin(), "#ffa23e")
}

fn draw_workshop(pen: Pen, seconds: F64) {
  box(pen, 1.0, -15.0, 24.0, 15.0, "#47758a")
  for left in [1.0, 9.0, 17.0] {
    polygon(pen, [(left, -15.0), (left, -22.0), (left + 8.0, -15.0)], "#8fc3c9")
  }

  box(pen, 15.0, -10.0, 7.0, 10.0, lamplight)
  draw_wheel(pen, 8.0, -7.5, 5.0, seconds * 2.0)
}

fn draw_home(pen: Pen, number: Int, quirk: F64) {
  eaves = -14.0 - 6.0 * quirk
  box(pen, 3.0, eaves, 20.0, -eaves, ["#e6bfa4", "#c9899a", "#a592c4"][number % 3])
  box(pen, 19.0, eaves, 4.0, -eaves, "#23143c44")
  polygon(pen, [(0.5, eaves), (13.0, eaves - 10.0), (25.5, eaves)], "#5a2d55")
  for left in [6.0, 13.0] {
    box(pen, left - 0.7, eaves + 3.3, 5.4, 7.4, "#5a2d55", rounding: 1.5)
    box(pen, left, eaves + 4.0, 4.0, 6.0, lamplight, rounding: 1.0)
  }
}

fn draw_beacon(pen: Pen, charge: F64) {
  polygon(pen, [(-20.0, deck_level), (-6.0, -150.0), (6.0, -150.0), (20.0, deck_level)], "#eadbd0")
  polygon(pen, [(6.0, deck_level), (2.0, -150.0), (6.0, -150.0), (20.0, deck_level)], "#a98fb0")
  shapes.glow(
    pen,
    0.0,
    -161.0,
    30.0 + 130.0 * charge,
    Color(190.0, 255.0, 240.0),
    0.4 + 0.6 * charge,
  )
  box(pen, -12.0, -153.0, 24.0, 4.0, brass)
  box(pen, -7.0, -168.0, 14.0, 15.0, "#e6fff8")
  polygon(pen, [(-11.0, -168.0), (0.0, -180.0), (11.0, -168.0)], brass)
}

fn draw_hull(pen: Pen, half: F64) {
  outline = [(-half - 16.0, deck_level), (half + 4.0, deck_level), (half, -15.0), (-half, -15.0)]
  polygon(pen, outline, "#43305a")
  box(pen, -half - 16.0, deck_level, 2.0 * half + 20.0, 2.0, brass)
  var porthole = -half + 4.0
  while porthole < half - 4.0 {
    disc(pen, porthole, -23.5, 1.5, lamplight)
    porthole += 11.0
  }

  // The pilot's pennant flies from the prow.
  box(pen, -half - 6.0, -58.0, 1.5, 28.0, iron)
  polygon(pen, [(-half - 4.5, -58.0), (-half + 10.0, -54.0), (-half - 4.5, -50.0)], "#fff0d0")
}

fn draw_tracks(pen: Pen, wheels: Int, half: F64, longitude: F64) {
  box(pen, -half - 2.0, -19.0, 2.0 * half + 4.0, 19.0, "#150f24", rounding: 9.5)
  for wheel in 0..wheels {
    x = (half - 8.0) * (2.0 * F64(wheel) / F64(wheels - 1) - 1.0)
    draw_wheel(pen, x, -9.5, 7.0, -0.6 * longitude)
  }
}

fn draw_wheel(pen: Pen, x: F64, y: F64, radius: F64, angle: F64) {
  disc(pen, x, y, radius, iron)
  shapes.ring(pen, x, y, radius, "#96704f", 1.3)
  pen.begin_path()
  for turn in [angle, angle + 1.047, angle + 2.094] {
    pen.move_to(x - radius * turn.cos(), y - radius * turn.sin())
    pen.line_to(x + radius * turn.cos(), y + radius * turn.sin())
  }

  pen.stroke()
}
