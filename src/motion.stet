// Movement in a straight line, and when two such movements are close. All of it is exact arithmetic
// on integers, so the answer for a second doesn't depend on where a search starts or on which
// animal comes first.

// In nanometers, or nanometers a second.
pub data Vector { x: Int, y: Int, z: Int }

// Something that's at `origin` at the second `start`, and keeps a steady velocity.
pub data Motion { start: Int, origin: Vector, velocity: Vector }

pub fn still(start: Int, origin: Vector) -> Motion {
  Motion { start, origin, velocity: Vector { x: 0, y: 0, z: 0 } }
}

// Rounding the velocity makes it fall short of `target` by up to a nanometer for each second.
pub fn toward(start: Int, origin: Vector, end: Int, target: Vector) -> Motion {
  require start < end

  seconds = end - start
  velocity = Vector {
    x: (target.x - origin.x) / seconds,
    y: (target.y - origin.y) / seconds,
    z: (target.z - origin.z) / seconds,
  }

  Motion { start, origin, velocity }
}

pub fn Motion.at(self, time: Int) -> Vector {
  elapsed = time - @start
  Vector {
    x: @origin.x + @velocity.x * elapsed,
    y: @origin.y + @velocity.y * elapsed,
    z: @origin.z + @velocity.z * elapsed,
  }
}

pub fn squared_distance(a: Vector, b: Vector) -> i128 {
  (x, y, z) = (i128(a.x - b.x), i128(a.y - b.y), i128(a.z - b.z))
  x * x + y * y + z * z
}

// Consecutive seconds that are all close, or all not, up to but not including `until`.
pub data Run { is_close: Bool, until: Int }

// Returns the run that begins at `from`, going no further than `until`.
//
// Two steady motions get nearer and then further apart, and never nearer again. So a binary search
// finds where the run ends, even if the two only pass each other between readings.
pub fn first_run(a: Motion, b: Motion, distance: Int, from: Int, until: Int) -> Run {
  require from < until
  claim from < result.until <= until
  claim every time in from..result.until { are_close(a, b, distance, time) == result.is_close }

  limit = i128(distance) * distance
  is_close = separation(a, b, from) <= limit

  var low = from, high = until
  while high - low > 1 {
    invariant from <= low < high <= until
    invariant every time in from..=low { are_close(a, b, distance, time) == is_close }
    invariant if not is_close and high < until and not are_close(a, b, distance, high) {
      exact_separation(a, b, high) >= exact_separation(a, b, high - 1)
    }

    middle = low + (high - low) / 2
    here = separation(a, b, middle)
    is_in_run = if is_close { here <= limit } else { limit < here < separation(a, b, middle - 1) }
    prove if is_in_run {
      every time in from..=middle { are_close(a, b, distance, time) == is_close }
    } by {
      highest_at_an_end(a, b, from, middle)
      was_falling(a, b, from, middle)
    }

    if is_in_run { low = middle } else { high = middle }
  }

  has_missed = not is_close and high < until and separation(a, b, high) > limit
  proof keeps_rising(a, b, high, until)
  Run { is_close, until: if has_missed { until } else { high } }
}

fn separation(a: Motion, b: Motion, time: Int) -> i128 {
  claim result == exact_separation(a, b, time)

  squared_distance(a.at(time), b.at(time))
}

// ## What close means

pub spec fn are_close(a: Motion, b: Motion, distance: Int, time: Int) -> Bool {
  exact_separation(a, b, time) <= distance * distance
}

// The square of the distance between two motions.
spec fn exact_separation(a: Motion, b: Motion, time: Int) -> Int {
  opaque

  (a_elapsed, b_elapsed) = (time - a.start, time - b.start)
  x = a.origin.x + a.velocity.x * a_elapsed - (b.origin.x + b.velocity.x * b_elapsed)
  y = a.origin.y + a.velocity.y * a_elapsed - (b.origin.y + b.velocity.y * b_elapsed)
  z = a.origin.z + a.velocity.z * a_elapsed - (b.origin.z + b.velocity.z * b_elapsed)
  x * x + y * y + z * z
}

// ## Why the binary search works

spec fn change(a: Motion, b: Motion, time: Int) -> Int {
  exact_separation(a, b, time) - exact_separation(a, b, time - 1)
}

proof fn change_grows(a: Motion, b: Motion, time: Int) {
  claim change(a, b, time) <= change(a, b, time + 1)

  (x, y, z) =
    (a.velocity.x - b.velocity.x, a.velocity.y - b.velocity.y, a.velocity.z - b.velocity.z)
  prove change(a, b, time + 1) - change(a, b, time) == 2 * (x * x + y * y + z * z)
}

proof fn keeps_rising(a: Motion, b: Motion, from: Int, to: Int) {
  claim if change(a, b, from) >= 0 {
    every time in from..=to { exact_separation(a, b, time) >= exact_separation(a, b, from) }
  }

  decreases to - from

  if from < to {
    change_grows(a, b, from)
    keeps_rising(a, b, from + 1, to)
  }
}

proof fn was_falling(a: Motion, b: Motion, from: Int, to: Int) {
  claim if change(a, b, to) < 0 {
    every time in from..=to { exact_separation(a, b, time) >= exact_separation(a, b, to) }
  }

  decreases to - from

  if from < to {
    change_grows(a, b, to - 1)
    was_falling(a, b, from, to - 1)
  }
}

proof fn highest_at_an_end(a: Motion, b: Motion, from: Int, to: Int) {
  spec highest = max(exact_separation(a, b, from), exact_separation(a, b, to))
  claim every time in from..=to { exact_separation(a, b, time) <= highest } by {
    // At each second, the separation either rises from there on,
    keeps_rising(a, b, time, to)

    // or has been falling until then.
    was_falling(a, b, from, time)
  }
}
