// Turns places on the globe into points on a canvas, and back. Angles are in degrees. North is up
// and longitude grows westward, so the city rolls to the left, toward the sun.

pub data Vector { x: F64, y: F64, z: F64 }

pub fn Vector.dot(self, other: Vector) -> F64 { @x * other.x + @y * other.y + @z * other.z }

pub fn Vector.plus(self, other: Vector, times: F64 = 1.0) -> Vector {
  Vector { x: @x + other.x * times, y: @y + other.y * times, z: @z + other.z * times }
}

pub fn Vector.unit(self) -> Vector {
  length = @dot(self).sqrt()
  Vector { x: @x / length, y: @y / length, z: @z / length }
}

pub fn Vector.longitude(self) -> F64 { @x.atan2(@z).to_degrees() }

pub fn on_sphere(longitude: F64, latitude: F64) -> Vector {
  (west, north) = (longitude.to_radians(), latitude.to_radians())
  Vector { x: north.cos() * west.sin(), y: north.sin(), z: north.cos() * west.cos() }
}

// `depth` is 1 at the middle of the globe, 0 at its rim, and negative on its far side.
pub data Spot { x: F64, y: F64, depth: F64 }

pub data Camera { x: F64, y: F64, radius: F64, right: Vector, up: Vector, front: Vector }

// The camera looks a little ahead of the city, and leans only partway toward its latitude, so that
// the equator is always in view.
pub fn Camera.new(width: F64, height: F64, longitude: F64, latitude: F64) -> Camera {
  (facing, tilt) = (longitude + 10.0, latitude * 0.55)
  Camera {
    x: width / 2.0,
    y: height / 2.0,
    radius: 0.46 * min(width, height),
    right: on_sphere(facing - 90.0, 0.0),
    up: on_sphere(facing, tilt + 90.0),
    front: on_sphere(facing, tilt),
  }
}

pub fn Camera.project(self, point: Vector) -> Spot {
  Spot {
    x: @x + @radius * point.dot(@right),
    y: @y - @radius * point.dot(@up),
    depth: point.dot(@front),
  }
}

pub fn Camera.spot(self, longitude: F64, latitude: F64) -> Spot {
  @project(on_sphere(longitude, latitude))
}

// This is none for a point that's off the globe.
pub fn Camera.latitude_under(self, x: F64, y: F64) -> F64? {
  (across, above) = ((x - @x) / @radius, (@y - y) / @radius)
  depth_squared = 1.0 - across * across - above * above
  if depth_squared < 0.0 { return none }
  (above * @up.y + depth_squared.sqrt() * @front.y).clamp(-1.0, 1.0).asin().to_degrees()
}
