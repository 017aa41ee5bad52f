// The planet's surface, as a ball of facets. It's only scenery, and is the same in every game.
import browser
import ./camera { Camera, Vector, on_sphere }
import ./color { Color }
import ./shapes { Pen }

// `shade` is above 1 for a slope that faces the setting sun, and below it for one that faces away.
pub data Facet { a: Vector, b: Vector, c: Vector, longitude: F64, tint: Color, shade: F64 }

// The light, by degrees ahead of dusk. It changes sharply at 20, where twilight ends.
const daylight: List<(F64, Color)> = [
  (-180.0, Color(170.0, 110.0, 160.0)),
  (-160.0, Color(16.0, 22.0, 58.0)),
  (-75.0, Color(16.0, 22.0, 58.0)),
  (-22.0, Color(42.0, 60.0, 134.0)),
  (-18.0, Color(104.0, 86.0, 178.0)),
  (-6.0, Color(186.0, 116.0, 186.0)),
  (6.0, Color(258.0, 148.0, 160.0)),
  (18.0, Color(296.0, 178.0, 144.0)),
  (22.0, Color(345.0, 250.0, 165.0)),
  (70.0, Color(400.0, 340.0, 250.0)),
  (155.0, Color(345.0, 250.0, 165.0)),
  (180.0, Color(170.0, 110.0, 160.0)),
]

pub fn light_at(lead: F64) -> Color {
  color.along(daylight, (lead + 180.0).floor_mod(360.0) - 180.0)
}

// This starts from the twenty faces of an icosahedron, which lie in five strips from pole to pole.
pub fn make_facets() -> List<Facet> {
  var facets = List<Facet>()
  waist = 26.565
  for strip in 0..5 {
    west = 72.0 * F64(strip)
    corners = [
      on_sphere(0.0, 90.0),
      on_sphere(west, waist),
      on_sphere(west + 72.0, waist),
      on_sphere(west + 36.0, -waist),
      on_sphere(west + 108.0, -waist),
      on_sphere(0.0, -90.0),
    ]
    for at in 0..4 {
      subdivide(edit facets, corners[at], corners[at + 1], corners[at + 2], 4)
    }
  }

  facets
}

fn subdivide(edit facets: List<Facet>, a: Vector, b: Vector, c: Vector, times: Int) {
  if times == 0 {
    return facets.push(facet_between(roughen(a), roughen(b), roughen(c)))
  }

  (ab, bc, ca) = (a.plus(b).unit(), b.plus(c).unit(), c.plus(a).unit())
  subdivide(edit facets, a, ab, ca, times - 1)
  subdivide(edit facets, ab, b, bc, times - 1)
  subdivide(edit facets, ca, bc, c, times - 1)
  subdivide(edit facets, ab, bc, ca, times - 1)
}

// The nudge depends only on the corner, so facets that share one still meet.
fn roughen(corner: Vector) -> Vector {
  nudge = Vector {
    x: (corner.y * 91.0 + corner.z * 57.0).sin(),
    y: (corner.z * 83.0 + corner.x * 61.0).sin(),
    z: (corner.x * 97.0 + corner.y * 53.0).sin(),
  }

  corner.plus(nudge, times: 0.014).unit()
}

fn facet_between(a: Vector, b: Vector, c: Vector) -> Facet {
  middle = a.plus(b).plus(c).unit()
  westward = Vector { x: middle.z, y: 0.0, z: -middle.x }
  slope = height_at(middle) - height_at(middle.plus(westward, times: 0.04))
  grain = shapes.scatter(middle.x + 3.0 * middle.y + 7.0 * middle.z) - 0.5

  // Each facet is made a little too large, or hairline cracks would show between them.
  Facet {
    a: a.plus(middle, times: -0.1).unit(),
    b: b.plus(middle, times: -0.1).unit(),
    c: c.plus(middle, times: -0.1).unit(),
    longitude: middle.longitude(),
    tint: soil_at(middle),
    shade: 1.0 + 0.55 * slope + 0.08 * grain,
  }
}

fn height_at(point: Vector) -> F64 {
  var height = 0.0
  for scale in [3.1, 6.7, 14.3] {
    (x, y, z) = (point.x * scale, point.y * scale, point.z * scale)
    height += (x + 1.7 * y.sin()).sin() * (z + 1.3 * (y + x).cos()).cos() * 1.1 / scale.sqrt()
  }

  height
}

// The lowlands are greener toward the equator, and the poles are bare rock and ice.
fn soil_at(point: Vector) -> Color {
  (height, polar) = (height_at(point), point.y.abs())
  Color(196.0, 164.0, 136.0)
    .toward(Color(140.0, 160.0, 150.0), (0.25 - 0.8 * polar - height) * 3.0)
    .toward(Color(166.0, 156.0, 164.0), (polar - 0.6) * 3.5)
    .toward(Color(200.0, 212.0, 255.0), (polar + 0.04 * height - 0.94) * 40.0)
}

// `dusk` is the longitude of the line of dusk.
pub fn draw(pen: Pen, camera: Camera, facets: [Facet], dusk: F64) {
  for facet in facets {
    a = camera.project(facet.a)
    if a.depth < -0.05 { continue }
    (b, c) = (camera.project(facet.b), camera.project(facet.c))
    pen.fill_style = facet.tint.lit_by(light_at(facet.longitude - dusk), facet.shade).css()
    pen.begin_path()
    pen.move_to(a.x, a.y)
    pen.line_to(b.x, b.y)
    pen.line_to(c.x, c.y)
    pen.fill()
  }
}
