// Joins the seconds in which two animals were close into encounters.
import ./estimate { end_of_time, Gap, Stretch }
import ./motion { Run }
import ./reading { last_second, Second }

const nanometers_per_millimeter = 1_000_000
pub const longest_parting = 86_400

pub type Millimeters = Int where 0 <= it <= 1_000_000_000
pub type Seconds = Int where 0 <= it <= last_second
pub type Parting = Int where 0 <= it <= longest_parting

// What the caller counts as an encounter.
pub data Criteria {
  distance: Millimeters,
  min_duration: Seconds,
  max_gap: Gap,
  max_parting: Parting = 0,
}

// The animals were close from `first` through `last`, except for brief partings in between.
pub data Encounter { first: Int, last: Int }

// All that a search remembers. It has looked at every second before `next`. If an encounter is
// still open, it began at `close_since`. If the animals have parted, but may yet come back in time,
// that began at `apart_since`.
pub data Progress { next: Int = 0, close_since: Second? = none, apart_since: Second? = none }
  where 0 <= next <= end_of_time and (close_since else -1) < next,
    if apart_since is some(parted) { close_since is some(met) and met < parted < next }

pub fn Progress.is_finished(self) -> Bool { @next == end_of_time }

// The first second for which it isn't yet known whether it's in an encounter.
pub fn Progress.undecided(self) -> Int { @apart_since else @next }

pub data Step { progress: Progress, encounter: Encounter? }

// Moves past the next run of seconds, given each animal's stretch at `next`. An encounter is only
// reported by the step that finds that it can't go on, so it can't be cut short by a pause.
pub fn Progress.step(self, a: Stretch, b: Stretch, criteria: Criteria) -> Step {
  run = next_run(a, b, criteria.distance * nanometers_per_millimeter, @next)
  if run.is_close {
    progress = Progress { next: run.until, close_since: @close_since else @next, apart_since: none }
    return Step { progress, encounter: none }
  }

  // A second without a position isn't a parting, since no encounter may cross a long gap.
  has_parted = @close_since is not none and a.motion is not none and b.motion is not none
  if has_parted and run.until - @undecided() <= criteria.max_parting {
    progress = Progress { ..self, next: run.until, apart_since: @undecided() }
    return Step { progress, encounter: none }
  }

  Step { progress: Progress { next: run.until }, encounter: @ended_encounter(criteria) }
}

fn Progress.ended_encounter(self, criteria: Criteria) -> Encounter? {
  (first, last) = (try @close_since, @undecided() - 1)
  if last - first >= criteria.min_duration { Encounter { first, last } } else { none }
}

fn next_run(a: Stretch, b: Stretch, distance: Int, from: Int) -> Run {
  match (a.motion, b.motion) {
    (some(first), some(second)) =>
      motion.first_run(first, second, distance, from, min(a.until, b.until))
    (none, some(_)) => Run { is_close: false, until: a.until }
    (some(_), none) => Run { is_close: false, until: b.until }
    (none, none) => Run { is_close: false, until: max(a.until, b.until) }
  }
}
