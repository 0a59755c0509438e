// What an encounter is, second by second, and proofs that a search's steps find exactly those.
// Nothing here is built into the server.
import ./encounters { Criteria, Progress }
import ./estimate { end_of_time, Gap, Leg, Stretch }
import ./motion { Motion }
import ./reading { Reading }

// ## What an encounter is

// How one animal is moving in each second for which it has a position.
pub type Estimates = Map<Int, Motion>

pub spec fn are_close(a: Estimates, b: Estimates, criteria: Criteria, time: Int) -> Bool {
  a.get(time) is some(first)
    and b.get(time) is some(second)
    and motion.are_close(first, second, criteria.distance * 1_000_000, time)
}

// The animals were close for long enough, and weren't just before or just after.
pub spec fn is_encounter(
  a: Estimates,
  b: Estimates,
  criteria: Criteria,
  first: Int,
  last: Int,
) -> Bool {
  last - first >= criteria.min_duration
    and every time in first..=last { are_close(a, b, criteria, time) }
    and not are_close(a, b, criteria, first - 1)
    and not are_close(a, b, criteria, last + 1)
}

pub proof fn swapping_changes_nothing(
  a: Estimates,
  b: Estimates,
  criteria: Criteria,
  first: Int,
  last: Int,
) {
  claim is_encounter(a, b, criteria, first, last) == is_encounter(b, a, criteria, first, last)

  prove every time: Int {
    are_close(a, b, criteria, time) == are_close(b, a, criteria, time)
  }
}

// ## Gaps

// An animal has a position at each reading, and between two that are near enough in time.
pub proof fn only_short_gaps_are_filled(leg: Leg, max_gap: Gap, time: Int) {
  spec is_at_a_reading = leg.from?.time == time
  spec is_in_a_short_gap =
    leg.from is some(from) and leg.to is some(to) and to.time - from.time <= max_gap

  claim if leg.stretch_at(time, max_gap) returns stretch {
    (stretch.motion is not none) == (is_at_a_reading or is_in_a_short_gap)
  }
}

// By swapping, this holds for the second animal's gaps too.
pub proof fn no_encounter_enters_a_long_gap(
  a: Estimates,
  b: Estimates,
  criteria: Criteria,
  from: Reading,
  to: Reading,
  first: Int,
  last: Int,
) {
  require to.time - from.time > criteria.max_gap
  require every time in from.time..to.time {
    a.get(time) == Leg { from, to }.stretch_at(time, criteria.max_gap).motion
  }

  claim if is_encounter(a, b, criteria, first, last) { last <= from.time or first >= to.time }
}

// ## Steps

// The stretch is true of the animal from `time` to its end.
pub spec fn describes(stretch: Stretch, estimates: Estimates, time: Int) -> Bool {
  time < stretch.until
    and every later in time..stretch.until { estimates.get(later) == stretch.motion }
}

// So a stretch describes the estimates that are made by asking its leg about each second alone.
pub proof fn stretches_ignore_where_a_search_starts(leg: Leg, max_gap: Gap, time: Int, later: Int) {
  require (leg.from?.time else 0) <= time < (leg.to?.time else end_of_time)

  claim if leg.stretch_at(time, max_gap) returns stretch {
    time < stretch.until <= (leg.to?.time else end_of_time)
  }

  claim if leg.stretch_at(time, max_gap) returns stretch and time <= later < stretch.until {
    if leg.stretch_at(later, max_gap) returns same { same == stretch }
  }
}

// A marker's progress has the true start of the encounter that's open, if there is one.
pub spec fn is_true_to(progress: Progress, a: Estimates, b: Estimates, criteria: Criteria) -> Bool {
  start = progress.close_since else progress.next
  not are_close(a, b, criteria, start - 1)
    and every time in start..progress.next { are_close(a, b, criteria, time) }
}

pub proof fn a_search_starts_true(a: Estimates, b: Estimates, criteria: Criteria) {
  require not a.has(-1)
  claim is_true_to(Progress {}, a, b, criteria)
}

// Each encounter is reported whole, by the one step that looks at the second after it, and nothing
// else is reported. A step depends on no earlier one except through its progress, so it makes no
// difference whether that came from the last step or from a marker.
pub proof fn a_step_is_exact(
  a: Estimates,
  b: Estimates,
  criteria: Criteria,
  progress: Progress,
  stretch_a: Stretch,
  stretch_b: Stretch,
  first: Int,
  last: Int,
) {
  require is_true_to(progress, a, b, criteria)
  require describes(stretch_a, a, progress.next), describes(stretch_b, b, progress.next)

  claim if progress.step(stretch_a, stretch_b, criteria) returns step {
    step.progress.next > progress.next and is_true_to(step.progress, a, b, criteria)
  }

  claim if progress.step(stretch_a, stretch_b, criteria) returns step {
    is_reported = step.encounter is some(found) and found.first == first and found.last == last
    has_just_ended = progress.next <= last + 1 < step.progress.next
    is_reported == (is_encounter(a, b, criteria, first, last) and has_just_ended)
  }
}
