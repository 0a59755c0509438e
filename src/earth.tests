fn place(latitude: F64, longitude: F64) -> Place {
  reading.parse("1970-01-01T00:00:00Z,{latitude},{longitude}")?.place else panic("not a place")
}

fn meters_between(a: Vector, b: Vector) -> F64 { F64(motion.squared_distance(a, b)).sqrt() / 1e9 }

fn is_within_a_millimeter(a: F64, b: F64) -> Bool { (a - b).abs() < 0.001 }

// The lengths come from the published ones for a degree of latitude and of longitude.
test "short distances match WGS 84" {
  (from, to, meters) = each(
    (place(0.0, 0.0), place(0.0, 0.001), 111.319),
    (place(0.0, 0.0), place(0.001, 0.0), 110.574),
    (place(60.0, 25.0), place(60.0, 25.001), 55.800),
    (place(-45.0, -70.0), place(-45.001, -70.0), 111.132),
    (place(0.0, 179.9995), place(0.0, -179.9995), 111.319),
    (place(89.9995, 10.0), place(89.9995, -170.0), 111.694),
    (place(90.0, 10.0), place(90.0, 99.0), 0.0),
  )
  expect is_within_a_millimeter(meters_between(point(from), point(to)), meters)
}

test "a route takes the short way, on the surface, at a steady pace" {
  (from, to, quarter_way) = each(
    (place(0.0, 0.0), place(0.0, 80.0), place(0.0, 20.0)),
    (place(0.0, 179.0), place(0.0, -179.0), place(0.0, 179.5)),
    (place(80.0, 0.0), place(80.0, 180.0), place(85.0, 0.0)),
    (place(12.0, 34.0), place(12.0, 34.0), place(12.0, 34.0)),
    (place(0.0, 0.0), place(0.0, 180.0), place(0.0, 45.0)),
  )
  expect meters_between(route(from, to).point_at(1, 4), point(quarter_way)) < 0.001
}

test "any route goes from its start to its end" (from: Place, to: Place) {
  way = route(from, to)
  expect meters_between(way.point_at(0, 7), point(from)) < 0.001
  expect meters_between(way.point_at(7, 7), point(to)) < 0.001
  expect meters_between(way.point_at(1, way.kilometers()), point(from)) < 1_004.0
}
