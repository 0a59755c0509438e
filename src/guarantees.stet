// What an encounter is, second by second, and proofs that a search's steps find exactly those.
// Nothing here is built into the server.
import ./encounters { Criteria, Progress, Step }
import ./estimate { end_of_time, Gap, Leg, Stretch }
import ./motion { Motion }
import ./reading { last_second, Place, Reading }
import ./state { LastReading, Page }

// ## Where an animal is

// A track: the place for each second that has a reading.
pub type Places = SpecMap<Int, Place>

pub spec fn last_reading(track: Places, time: Int) -> Reading? {
  opaque

  claim if result is some(found) { found.time <= time and track.get(found.time) == found.place }
  claim every later in (result?.time else -1) + 1..=min(time, last_second) { not track.has(later) }
  decreases time + 1

  if time < 0 { return none }
  if time <= last_second and track.get(time) is some(place) { return Reading { time, place } }
  last_reading(track, time - 1)
}

pub spec fn next_reading(track: Places, time: Int) -> Reading? {
  opaque

  claim if result is some(found) { time < found.time and track.get(found.time) == found.place }
  claim every earlier in max(time + 1, 0)..(result?.time else last_second + 1) {
    not track.has(earlier)
  }

  decreases last_second - time

  if time >= last_second { return none }
  if time >= -1 and track.get(time + 1) is some(place) { return Reading { time: time + 1, place } }
  next_reading(track, time + 1)
}

pub spec fn leg_at(track: Places, time: Int) -> Leg {
  Leg { from: last_reading(track, time), to: next_reading(track, time) }
}

// How the animal is moving in one second, if it has a position then. This asks about that second
// alone, so it owes nothing to pages, or to where a search started.
pub spec fn motion_at(track: Places, max_gap: Gap, time: Int) -> Motion? {
  opaque

  if not 0 <= time < end_of_time { return none }
  leg = leg_at(track, time)
  if leg.stretch_at(time, max_gap) returns _ { leg.stretch_at(time, max_gap).motion } else { none }
}

// ## What an encounter is

pub spec fn are_close(a: Places, b: Places, criteria: Criteria, time: Int) -> Bool {
  motion_at(a, criteria.max_gap, time) is some(first)
    and motion_at(b, criteria.max_gap, time) is some(second)
    and motion.are_close(first, second, criteria.distance * 1_000_000, time)
}

// Both animals have a position, and those are farther apart than the distance.
pub spec fn are_apart(a: Places, b: Places, criteria: Criteria, time: Int) -> Bool {
  motion_at(a, criteria.max_gap, time) is not none
    and motion_at(b, criteria.max_gap, time) is not none
    and not are_close(a, b, criteria, time)
}

// They were close in those two seconds, and apart for no more than `max_parting` in between.
pub spec fn is_brief_parting(
  a: Places,
  b: Places,
  criteria: Criteria,
  left: Int,
  back: Int,
) -> Bool {
  back - left - 1 <= criteria.max_parting
    and are_close(a, b, criteria, left)
    and are_close(a, b, criteria, back)
    and every time in left + 1..back { are_apart(a, b, criteria, time) }
}

pub spec fn are_together(a: Places, b: Places, criteria: Criteria, time: Int) -> Bool {
  opaque

  are_close(a, b, criteria, time) or any left in 0..time {
    any back in time + 1..end_of_time { is_brief_parting(a, b, criteria, left, back) }
  }
}

// The animals were together for long enough, and weren't just before or just after.
pub spec fn is_encounter(a: Places, b: Places, criteria: Criteria, first: Int, last: Int) -> Bool {
  last - first >= criteria.min_duration
    and every time in first..=last { are_together(a, b, criteria, time) }
    and not are_together(a, b, criteria, first - 1)
    and not are_together(a, b, criteria, last + 1)
}

pub proof fn swapping_changes_nothing(
  a: Places,
  b: Places,
  criteria: Criteria,
  first: Int,
  last: Int,
) {
  claim is_encounter(a, b, criteria, first, last) == is_encounter(b, a, criteria, first, last)

  prove every time: Int {
    are_close(a, b, criteria, time) == are_close(b, a, criteria, time)
  }

  prove every time in first - 1..=last + 1 {
    are_together(a, b, criteria, time) == are_together(b, a, criteria, time)
  }
}

pub proof fn an_encounter_is_within_time(
  a: Places,
  b: Places,
  criteria: Criteria,
  first: Int,
  last: Int,
) {
  claim if is_encounter(a, b, criteria, first, last) { 0 <= first <= last <= last_second }

  an_encounter_begins_and_ends_close(a, b, criteria, first, last)
}

// ## Partings

pub proof fn without_partings_every_second_is_close(
  a: Places,
  b: Places,
  criteria: Criteria,
  first: Int,
  last: Int,
) {
  require criteria.max_parting == 0

  claim is_encounter(a, b, criteria, first, last)
    == (last - first >= criteria.min_duration
      and every time in first..=last { are_close(a, b, criteria, time) }
      and not are_close(a, b, criteria, first - 1)
      and not are_close(a, b, criteria, last + 1))
}

pub proof fn an_encounter_begins_and_ends_close(
  a: Places,
  b: Places,
  criteria: Criteria,
  first: Int,
  last: Int,
) {
  claim if is_encounter(a, b, criteria, first, last) {
    are_close(a, b, criteria, first) and are_close(a, b, criteria, last)
  }
}

// However many partings an encounter has, none is too long.
pub proof fn no_encounter_has_a_long_parting(
  a: Places,
  b: Places,
  criteria: Criteria,
  from: Int,
  until: Int,
  first: Int,
  last: Int,
) {
  require until - from > criteria.max_parting
  require every time in from..until { not are_close(a, b, criteria, time) }

  claim if is_encounter(a, b, criteria, first, last) { last < from or first >= until }
}

pub proof fn raising_max_parting_loses_nothing(
  a: Places,
  b: Places,
  criteria: Criteria,
  raised: Criteria,
  first: Int,
  last: Int,
) {
  require raised == Criteria { ..criteria, max_parting: raised.max_parting }
  require raised.max_parting >= criteria.max_parting, is_encounter(a, b, criteria, first, last)

  spec (from, to) = (together_from(a, b, raised, first), together_through(a, b, raised, last))
  claim from <= first and last <= to and is_encounter(a, b, raised, from, to)

  prove every time in first..=last { are_together(a, b, raised, time) }
}

// The first and the last second of the time together that includes `time`.
pub spec fn together_from(a: Places, b: Places, criteria: Criteria, time: Int) -> Int {
  claim result <= time and not are_together(a, b, criteria, result - 1)
  claim every earlier in result..time { are_together(a, b, criteria, earlier) }
  decreases time

  if time <= 0 or not are_together(a, b, criteria, time - 1) { return time }
  together_from(a, b, criteria, time - 1)
}

pub spec fn together_through(a: Places, b: Places, criteria: Criteria, time: Int) -> Int {
  claim result >= time and not are_together(a, b, criteria, result + 1)
  claim every later in time + 1..=result { are_together(a, b, criteria, later) }
  decreases end_of_time - time

  if time >= end_of_time or not are_together(a, b, criteria, time + 1) { return time }
  together_through(a, b, criteria, time + 1)
}

// Seconds that aren't close are in no encounter if there are too many of them, if an animal lacks a
// position in one, or if they don't follow on from time together.
pub proof fn is_no_brief_parting(a: Places, b: Places, criteria: Criteria, from: Int, until: Int) {
  require every time in from..until { not are_close(a, b, criteria, time) }

  claim if until - from > criteria.max_parting
      or (any time in from..until { not are_apart(a, b, criteria, time) })
      or not are_together(a, b, criteria, from - 1) {
    every time in from..until { not are_together(a, b, criteria, time) }
  }
}

// ## Gaps

// An animal has a position at each reading, and between two that are near enough in time.
pub proof fn only_short_gaps_are_filled(leg: Leg, max_gap: Gap, time: Int) {
  spec is_at_a_reading = leg.from?.time == time
  spec is_in_a_short_gap =
    leg.from is some(from) and leg.to is some(to) and to.time - from.time <= max_gap

  claim if leg.stretch_at(time, max_gap) returns stretch {
    (stretch.motion is not none) == (is_at_a_reading or is_in_a_short_gap)
  }
}

// No reading comes between `from` and `to`. By swapping, this holds for the second animal too.
pub proof fn no_encounter_enters_a_long_gap(
  a: Places,
  b: Places,
  criteria: Criteria,
  from: Int,
  to: Int,
  first: Int,
  last: Int,
) {
  require to - from > criteria.max_gap
  require every time in from + 1..to { not a.has(time) }

  claim if is_encounter(a, b, criteria, first, last) { last <= from or first >= to }

  prove motion_at(a, criteria.max_gap, max(first, from + 1)) is none or first >= to
}

// ## Pages

// They're the track's own, from that span of time, and in order.
pub spec fn are_readings_of(readings: [Reading], track: Places, from: Int, until: Int) -> Bool {
  (every each in readings {
    from <= each.time < until and track.get(each.time) == each.place
  })
    and every j in 0..readings.size {
      every i in 0..j { readings[i].time < readings[j].time }
    }
}

pub spec fn has_every_reading(readings: [Reading], track: Places, from: Int, until: Int) -> Bool {
  every time in from..until {
    if track.has(time) {
      any each in readings { each.time == time }
    }
  }
}

// The page has just the track's readings from that time up to where the next page starts.
pub spec fn is_page_of(page: Page, track: Places, from: Int) -> Bool {
  until = page.next else last_second + 1
  from < until
    and are_readings_of(page.readings, track, from, until)
    and has_every_reading(page.readings, track, from, until)
}

// It's one of the track's readings, from no later than that time.
pub spec fn is_reading_by(reading: Reading, track: Places, time: Int) -> Bool {
  reading.time <= time and track.get(reading.time) == reading.place
}

pub spec fn is_looked_back_from(last: LastReading, track: Places, time: Int) -> Bool {
  match last {
    :found(reading) => is_reading_by(reading, track, time)
    :none_since(earliest) => earliest <= time
  }
}

// ## Steps

// The stretch is true of the animal from `time` to its end.
pub spec fn describes(stretch: Stretch, track: Places, max_gap: Gap, time: Int) -> Bool {
  time < stretch.until
    and every later in time..stretch.until { motion_at(track, max_gap, later) == stretch.motion }
}

pub proof fn a_stretch_describes_its_track(track: Places, max_gap: Gap, time: Int) {
  require 0 <= time < end_of_time

  spec leg = leg_at(track, time)
  claim if leg.stretch_at(time, max_gap) returns stretch {
    describes(stretch, track, max_gap, time)
  }

  prove every later in time..(leg.to?.time else end_of_time) { leg_at(track, later) == leg }
  prove if leg.stretch_at(time, max_gap) returns stretch {
    every later in time..stretch.until { motion_at(track, max_gap, later) == stretch.motion }
  } by {
    stretches_ignore_where_a_search_starts(leg, max_gap, time, time)
  }
}

pub proof fn stretches_ignore_where_a_search_starts(leg: Leg, max_gap: Gap, time: Int, later: Int) {
  require (leg.from?.time else 0) <= time < (leg.to?.time else end_of_time)

  claim if leg.stretch_at(time, max_gap) returns stretch {
    time < stretch.until <= (leg.to?.time else end_of_time)
  }

  claim if leg.stretch_at(time, max_gap) returns stretch and time <= later < stretch.until {
    leg.stretch_at(later, max_gap) returns _ and leg.stretch_at(later, max_gap) == stretch
  }
}

// A marker's progress has the true start of the encounter that's open, if there is one.
pub spec fn is_true_to(progress: Progress, a: Places, b: Places, criteria: Criteria) -> Bool {
  has_seen(progress, a, b, criteria)
    and not are_together(a, b, criteria, (progress.close_since else progress.next) - 1)
}

// They were together from `close_since`, and have since been apart for no longer than is allowed.
pub spec fn has_seen(progress: Progress, a: Places, b: Places, criteria: Criteria) -> Bool {
  opaque

  parted = progress.undecided()
  if progress.close_since is some(start) {
    (every time in start..parted { are_together(a, b, criteria, time) })
      and are_close(a, b, criteria, parted - 1)
      and (every time in parted..progress.next { are_apart(a, b, criteria, time) })
      and progress.next - parted <= criteria.max_parting
  }
}

// No parting lasts to the end, since nobody has a position in the last second that's looked at.
pub proof fn the_end_decides_everything(
  progress: Progress,
  a: Places,
  b: Places,
  criteria: Criteria,
) {
  require has_seen(progress, a, b, criteria), progress.is_finished()
  claim progress.undecided() == end_of_time

  prove not are_apart(a, b, criteria, last_second + 1)
}

pub proof fn a_search_starts_true(a: Places, b: Places, criteria: Criteria) {
  claim is_true_to(Progress {}, a, b, criteria)
}

// Each encounter is reported whole, by the one step that decides the second after it, and nothing
// else is reported. A step depends on no earlier one except through its progress, so it makes no
// difference whether that came from the last step or from a marker.
pub proof fn a_step_is_exact(
  a: Places,
  b: Places,
  criteria: Criteria,
  progress: Progress,
  stretch_a: Stretch,
  stretch_b: Stretch,
  first: Int,
  last: Int,
) {
  require is_true_to(progress, a, b, criteria)
  require describes(stretch_a, a, criteria.max_gap, progress.next)
  require describes(stretch_b, b, criteria.max_gap, progress.next)

  claim if progress.step(stretch_a, stretch_b, criteria) returns step {
    step.progress.next > progress.next
      and step.progress.undecided() >= progress.undecided()
      and is_true_to(step.progress, a, b, criteria)
  }

  claim if progress.step(stretch_a, stretch_b, criteria) returns step {
    is_reported = step.encounter is some(found) and found.first == first and found.last == last
    has_just_ended = progress.undecided() <= last + 1 < step.progress.undecided()
    is_reported == (is_encounter(a, b, criteria, first, last) and has_just_ended)
  }

  if progress.step(stretch_a, stretch_b, criteria) returns step {
    a_step_decides(a, b, criteria, progress, stretch_a, stretch_b, step)
  }
}

// What a step finds out, even if it lacks the true start of its encounter.
pub proof fn a_step_decides(
  a: Places,
  b: Places,
  criteria: Criteria,
  progress: Progress,
  stretch_a: Stretch,
  stretch_b: Stretch,
  step: Step,
) {
  spec (from, until) = (progress.undecided(), step.progress.undecided())
  spec start = progress.close_since else progress.next

  require has_seen(progress, a, b, criteria)
  require describes(stretch_a, a, criteria.max_gap, progress.next)
  require describes(stretch_b, b, criteria.max_gap, progress.next)
  require progress.step(stretch_a, stretch_b, criteria) returns _
  require progress.step(stretch_a, stretch_b, criteria) == step

  claim progress.next < step.progress.next and has_seen(step.progress, a, b, criteria)
  claim if step.progress.apart_since is none { from < until } else { from == until }
  claim if step.progress.close_since is some(since) {
    since == start
      and step.encounter is none
      and every time in from..until { are_together(a, b, criteria, time) }
  } else {
    every time in from..until { not are_close(a, b, criteria, time) }
  }

  claim if step.progress.close_since is none
      and (progress.close_since is not none or not are_together(a, b, criteria, start - 1)) {
    every time in from..until { not are_together(a, b, criteria, time) }
  }

  spec is_run_close = are_close(a, b, criteria, progress.next)
  prove every time in progress.next..step.progress.next {
    are_close(a, b, criteria, time) == is_run_close
  }

  // A step only leaves no encounter open for one of the three reasons that this lemma gives.
  if step.progress.close_since is none { is_no_brief_parting(a, b, criteria, from, until) }
}
