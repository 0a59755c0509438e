import ./reading { Longitude, Place, Second, units_per_degree }

fn on_equator(time: Second, longitude: Longitude) -> Reading {
  Reading { time, place: Place { latitude: 0, longitude } }
}

// Returns how many meters the estimate is from a place.
fn error_at(leg: Leg, time: Int, max_gap: Gap, place: Place) -> F64? {
  moving = try leg.stretch_at(time, max_gap).motion
  F64(motion.squared_distance(moving.at(time), earth.point(place))).sqrt() / 1e9
}

const short_leg = Leg { from: on_equator(100, 0), to: on_equator(160, 6_000) }

test "a position is estimated across a gap of exactly the limit, and no longer" {
  expect error_at(short_leg, 110, 60, on_equator(110, 1_000).place) is some(off) and off < 0.001
  expect short_leg.stretch_at(101, 59) == Stretch { motion: none, until: 160 }
}

test "a reading gives the exact position for its own second, even beside a gap" {
  expect error_at(short_leg, 100, each(59, 60), on_equator(100, 0).place) == 0.0
  expect short_leg.stretch_at(100, 59).until == 101
}

test "nothing is estimated before the first reading or after the last" {
  only = on_equator(100, 0)
  expect Leg { from: none, to: only }.stretch_at(99, 60) == Stretch { motion: none, until: 100 }
  expect Leg { from: only, to: none }.stretch_at(101, 60)
    == Stretch { motion: none, until: end_of_time }
}

test "a long flight stays on the surface" {
  flight = Leg { from: on_equator(0, 0), to: on_equator(10_000, 2 * units_per_degree) }
  for time in 0..10_000 {
    expect error_at(flight, time, 10_000, on_equator(time, time * 2_000).place) is some(off)
      and off < 0.02
  }
}

test "every second of a stretch gives that same stretch" (from: Reading, to: Reading, at: Second) {
  if from.time >= to.time { return }
  time = from.time + at % (to.time - from.time)
  stretch = Leg { from, to }.stretch_at(time, last_second)
  expect time < stretch.until <= to.time
  expect Leg { from, to }.stretch_at(stretch.until - 1, last_second) == stretch
}
