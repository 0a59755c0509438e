// Estimates where one animal was between its readings.
import ./earth
import ./motion { Motion }
import ./reading { last_second, Reading }

// A search that has got here is finished. It has looked at the second after the last possible
// reading, which ends any encounter.
pub const end_of_time = last_second + 2

// The longest time between two readings across which positions are estimated. It can't be 0, since
// that would still join readings that are a second apart.
pub type Gap = Int where 1 <= it <= last_second

// An animal's last reading at or before some second, and its first one after that second.
pub data Leg { from: Reading?, to: Reading? }

// How an animal moves from some second, up to but not including `until`. It has no motion if its
// position is unknown for all of that time.
pub data Stretch { motion: Motion?, until: Int }

// Returns the stretch that includes `time`, which has to be inside the leg.
pub fn Leg.stretch_at(self, time: Int, max_gap: Gap) -> Stretch {
  if @from is some(from) {
    if @to is some(to) and to.time - from.time <= max_gap { return stretch_between(from, to, time) }

    // Even a reading with a gap on each side says where the animal was for that one second.
    if from.time == time {
      return Stretch { motion: motion.still(time, earth.point(from.place)), until: time + 1 }
    }
  }

  Stretch { motion: none, until: @to?.time else end_of_time }
}

// A straight line between distant readings would pass underground, by 200 meters in a flight of
// 100 km. So a leg is cut into stretches of at most a kilometer, which dip by 2 cm.
fn stretch_between(from: Reading, to: Reading, time: Int) -> Stretch {
  require from.time <= time < to.time

  route = earth.route(from.place, to.place)
  duration = to.time - from.time
  stride = max(duration / route.kilometers(), 1)
  first = (time - from.time) / stride * stride
  last = min(first + stride, duration)

  // The ends of a leg are exactly its readings, which the route could miss by a rounding error.
  origin = if first == 0 { earth.point(from.place) } else { route.point_at(first, duration) }
  target = if last == duration { earth.point(to.place) } else { route.point_at(last, duration) }
  until = from.time + last
  Stretch { motion: motion.toward(from.time + first, origin, until, target), until }
}
