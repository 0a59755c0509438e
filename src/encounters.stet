// Joins the seconds in which two animals were close into encounters.
import ./estimate { end_of_time, Gap, Stretch }
import ./motion { Run }
import ./reading { last_second, Second }

const nanometers_per_millimeter = 1_000_000

pub type Millimeters = Int where 0 <= it <= 1_000_000_000
pub type Seconds = Int where 0 <= it <= last_second

// What the caller counts as an encounter.
pub data Criteria { distance: Millimeters, min_duration: Seconds, max_gap: Gap }

// The animals were close in every second from `first` through `last`.
pub data Encounter { first: Int, last: Int }

// All that a search remembers. It has looked at every second before `next`. If the animals were
// close in the last of those, the encounter is still open, and began at `close_since`.
pub data Progress { next: Int = 0, close_since: Second? = none }
  where 0 <= next <= end_of_time and (close_since else -1) < next

pub fn Progress.is_finished(self) -> Bool { @next == end_of_time }

pub data Step { progress: Progress, encounter: Encounter? }

// Moves past the next run of seconds, given each animal's stretch at `next`. An encounter is only
// reported by the step that finds the animals apart again, so it can't be cut short by a pause.
pub fn Progress.step(self, a: Stretch, b: Stretch, criteria: Criteria) -> Step {
  run = next_run(a, b, criteria.distance * nanometers_per_millimeter, @next)
  if run.is_close {
    progress = Progress { next: run.until, close_since: @close_since else @next }
    return Step { progress, encounter: none }
  }

  Step { progress: Progress { next: run.until }, encounter: @ended_encounter(criteria) }
}

fn Progress.ended_encounter(self, criteria: Criteria) -> Encounter? {
  (first, last) = (try @close_since, @next - 1)
  if last - first >= criteria.min_duration { Encounter { first, last } } else { none }
}

fn next_run(a: Stretch, b: Stretch, distance: Int, from: Int) -> Run {
  match (a.motion, b.motion) {
    (some(first), some(second)) =>
      motion.first_run(first, second, distance, from, min(a.until, b.until))
    (none, some(_)) => Run { is_close: false, until: a.until }
    (some(_), none) => Run { is_close: false, until: b.until }
    (none, none) => Run { is_close: false, until: max(a.until, b.until) }
  }
}
