// A slow, plain search for the tests to compare with. It looks at every second, and shares no code
// with the server. Its animals walk along the equator, where distance is a matter of longitude.
import ./encounters { Criteria, Encounter }
import ./reading { Place, Reading }

// A pace is a thousand units of longitude, which is 11.1 meters.
const units_per_pace = 1_000
const millimeters_per_pace = 6_378_137_000.0 * 3.141_592_653_589_793 / 180.0 / 10_000.0

// These ranges are small, so that generated animals often meet.
type Wait = Int where 1 <= it <= 12
type Paces = Int where 0 <= it <= 4
type Small = Int where 0 <= it <= 5
type Pause = Int where 0 <= it <= 20

pub data Move { wait: Wait, to: Paces }
pub data Question { reach: Paces, min_duration: Small, max_gap: Wait, max_parting: Pause }

pub fn fix(time: Int, paces: Int) -> Reading {
  Reading { time, place: Place { latitude: 0, longitude: paces * units_per_pace } }
}

pub fn track(moves: [Move]) -> List<Reading> {
  var readings = List<Reading>(), time = -1
  for move in moves {
    time += move.wait
    readings.push(fix(time, move.to))
  }

  readings
}

// Estimated distances are multiples of 1/132 of a pace or coarser. The limit is set 2 cm past a
// whole pace, so that none is near enough to it for rounding to matter.
pub fn Question.criteria(self) -> Criteria {
  distance = (F64(@reach) * millimeters_per_pace).to_int() else panic("it's a few meters")
  Criteria {
    distance: distance + 20,
    min_duration: @min_duration,
    max_gap: @max_gap,
    max_parting: @max_parting,
  }
}

fn position(readings: [Reading], time: Int, max_gap: Int) -> F64? {
  before = try readings.last_where(each => each.time <= time)
  after = try readings.first_where(each => each.time >= time)
  (from, to) = (F64(before.place.longitude), F64(after.place.longitude))
  gap = after.time - before.time
  if gap > max_gap { return none }
  if gap == 0 { from } else { from + (to - from) * F64(time - before.time) / F64(gap) }
}

pub fn encounters_of(a: [Reading], b: [Reading], criteria: Criteria) -> List<Encounter> {
  var found = List<Encounter>(), seconds_apart = 0
  for time in 0..=(a.last()?.time else 0) {
    here = position(a, time, criteria.max_gap) else continue
    there = position(b, time, criteria.max_gap) else continue
    millimeters = (here - there).abs() / F64(units_per_pace) * millimeters_per_pace
    if millimeters > F64(criteria.distance) {
      seconds_apart += 1
      continue
    }

    // They have to have been seen apart in every second since they were last close.
    if found.last()?.last == time - 1 - seconds_apart and seconds_apart <= criteria.max_parting {
      found[found.size - 1].last = time
    } else {
      found.push(Encounter { first: time, last: time })
    }

    seconds_apart = 0
  }

  found.filter(each => each.last - each.first >= criteria.min_duration)
}

pub data Meeting { encounter: Encounter, a: Text, b: Text }

// A herd search of the first `split` animals with the rest, or with each other if that's all.
pub fn meetings_of(
  names: [Text],
  tracks: [List<Reading>],
  split: Int,
  criteria: Criteria,
) -> List<Meeting> {
  var found = List<Meeting>()
  for i, a in tracks {
    for j, b in tracks {
      if names[i] >= names[j] or (split < tracks.size and (i < split) == (j < split)) { continue }
      for encounter in encounters_of(a, b, criteria) {
        found.push(Meeting { encounter, a: names[i], b: names[j] })
      }
    }
  }

  found.sorted_by(each => (each.encounter.last, each.a[..], each.b[..]))
}
