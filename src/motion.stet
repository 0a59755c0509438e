// Movement in a straight line, and when two such movements are close. All of it is exact arithmetic
// on integers, so the answer for a second doesn't depend on where a search starts or on which
// animal comes first.

// In nanometers, or nanometers a second.
pub data Vector { x: Int, y: Int, z: Int }

// Something that's at `origin` at the second `start`, and keeps a steady velocity.
pub data Motion { start: Int, origin: Vector, velocity: Vector }

pub fn still(start: Int, origin: Vector) -> Motion {
  Motion { start, origin, velocity: Vector { x: 0, y: 0, z: 0 } }
}

// Rounding the velocity makes it fall short of `target` by up to a nanometer for each second.
pub fn toward(start: Int, origin: Vector, end: Int, target: Vector) -> Motion {
  require start < end

  seconds = end - start
  velocity = Vector {
    x: (target.x - origin.x) / seconds,
    y: (target.y - origin.y) / seconds,
    z: (target.z - origin.z) / seconds,
  }

  Motion { start, origin, velocity }
}

pub fn Motion.at(self, time: Int) -> Vector {
  elapsed = time - @start
  Vector {
    x: @origin.x + @velocity.x * elapsed,
    y: @origin.y + @velocity.y * elapsed,
    z: @origin.z + @velocity.z * elapsed,
  }
}

pub fn squared_distance(a: Vector, b: Vector) -> i128 {
  (x, y, z) = (i128(a.x - b.x), i128(a.y - b.y), i128(a.z - b.z))
  x * x + y * y + z * z
}

// Consecutive seconds that are all close, or all not, up to but not including `until`.
pub data Run { is_close: Bool, until: Int }

// Returns the run that begins at `from`, going no further than `until`.
//
// Two steady motions get nearer and then further apart, and never nearer again. So a binary search
// finds where the run ends, even if the two only pass each other between readings.
pub fn first_run(a: Motion, b: Motion, distance: Int, from: Int, until: Int) -> Run {
  require from < until

  limit = i128(distance) * distance
  is_close = separation(a, b, from) <= limit

  var low = from, high = until
  while high - low > 1 {
    middle = low + (high - low) / 2
    here = separation(a, b, middle)
    is_in_run = if is_close { here <= limit } else { limit < here < separation(a, b, middle - 1) }
    if is_in_run { low = middle } else { high = middle }
  }

  has_missed = not is_close and high < until and separation(a, b, high) > limit
  Run { is_close, until: if has_missed { until } else { high } }
}

fn separation(a: Motion, b: Motion, time: Int) -> i128 { squared_distance(a.at(time), b.at(time)) }
