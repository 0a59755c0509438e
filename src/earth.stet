// Places on the WGS 84 ellipsoid, as points measured from the Earth's center. Points need no
// special cases for the poles or for the 180th meridian.
import ./motion { Vector }
import ./reading { Place, units_per_degree }

const equatorial_radius = 6_378_137.0  // meters
const eccentricity_squared = 6.694_379_990_14e-3

// A direction from the Earth's center. A place is represented by the one that points up there.
data Direction { x: F64, y: F64, z: F64 }

// The shortest way along the surface from one place to another. It's a great circle.
pub type Route { start: Direction, heading: Direction, angle: F64 }

pub fn point(place: Place) -> Vector { up_at(place).surface_point() }

pub fn route(from: Place, to: Place) -> Route {
  (start, end) = (up_at(from), up_at(to))
  cosine = start.dot(end)
  sideways = end.plus(start, -cosine)
  sine = sideways.dot(sideways).sqrt()

  // To the same place or the opposite one, every heading is as good as any other.
  heading = if sine > 1e-12 { sideways.times(1.0 / sine) } else { east_at(from) }
  Route { start, heading, angle: sine.atan2(cosine) }
}

// The route's rough length, rounded up, and at least 1.
pub fn Route.kilometers(self) -> Int {
  claim result >= 1

  whole = (@angle * equatorial_radius / 1000.0).to_int(0, 20_100)
    else panic("a route goes at most half way around")
  whole + 1
}

// Returns the point that's `part` out of `whole` of the way along.
pub fn Route.point_at(self, part: Int, whole: Int) -> Vector {
  angle = @angle * F64(part) / F64(whole)
  @start.times(angle.cos()).plus(@heading, angle.sin()).surface_point()
}

fn radians(units: Int) -> F64 { (F64(units) / F64(units_per_degree)).to_radians() }

fn up_at(place: Place) -> Direction {
  (latitude, longitude) = (radians(place.latitude), radians(place.longitude))
  Direction {
    x: latitude.cos() * longitude.cos(),
    y: latitude.cos() * longitude.sin(),
    z: latitude.sin(),
  }
}

fn east_at(place: Place) -> Direction {
  longitude = radians(place.longitude)
  Direction { x: -longitude.sin(), y: longitude.cos(), z: 0.0 }
}

fn Direction.dot(self, other: Direction) -> F64 { @x * other.x + @y * other.y + @z * other.z }

fn Direction.times(self, scale: F64) -> Direction {
  Direction { x: @x * scale, y: @y * scale, z: @z * scale }
}

fn Direction.plus(self, other: Direction, scale: F64) -> Direction {
  Direction { x: @x + other.x * scale, y: @y + other.y * scale, z: @z + other.z * scale }
}

fn Direction.surface_point(self) -> Vector {
  radius = equatorial_radius / (1.0 - eccentricity_squared * @z * @z).sqrt()
  Vector {
    x: nanometers(radius * @x),
    y: nanometers(radius * @y),
    z: nanometers(radius * (1.0 - eccentricity_squared) * @z),
  }
}

fn nanometers(meters: F64) -> Int { (meters * 1e9).to_int() else panic("the point is on Earth") }
