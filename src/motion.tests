const resting = still(0, Vector { x: 0, y: 0, z: 0 })

// It's nearest to `resting` at second 50, when it's 30 away.
const passing = toward(0, Vector { x: -500, y: 30, z: 0 }, 100, Vector { x: 500, y: 30, z: 0 })

test "two that pass each other are close from the first second that they're within the distance" {
  expect first_run(resting, passing, 50, 0, 100) == Run { is_close: false, until: 46 }
  expect first_run(resting, passing, 50, 46, 100) == Run { is_close: true, until: 55 }
  expect first_run(resting, passing, 50, 55, 100) == Run { is_close: false, until: 100 }
}

test "exactly the distance is close, and a little more isn't" {
  expect first_run(resting, passing, 30, 0, 100) == Run { is_close: false, until: 50 }
  expect first_run(resting, passing, 30, 50, 100) == Run { is_close: true, until: 51 }
  expect first_run(resting, passing, 29, 0, 100) == Run { is_close: false, until: 100 }
}

type Offset = Int where -40 <= it <= 40
type Speed = Int where -3 <= it <= 3

test "a run ends where checking every second says that it does" (
  x: Offset,
  y: Offset,
  speed_x: Speed,
  speed_y: Speed,
  distance: u8,
  extra_seconds: u8,
) {
  origin = Vector { x, y, z: 0 }
  moving = Motion { start: 0, origin, velocity: Vector { x: speed_x, y: speed_y, z: 0 } }
  closeness = List.filled_by(Int(extra_seconds) + 1, second => {
    (x + speed_x * second).pow(2) + (y + speed_y * second).pow(2) <= Int(distance).pow(2)
  })

  until = closeness.find(not closeness[0]) else closeness.size
  expect first_run(resting, moving, distance, 0, closeness.size)
    == Run { is_close: closeness[0], until }
}
