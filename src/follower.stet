// Follows one track, and says how its animal is moving in any second. It keeps its latest
// stretches, since all of that animal's pairs need them. To go back further than those, it starts
// again.
part follower_proof

import ./encounters { Progress }
import ./estimate { end_of_time, Gap, Stretch }
import ./guarantees { Places }
import ./reader { fetch_last, Reader }
import ./reading { Second }
import ./state { LastReading, Page, Version }

// A stretch, and the second that it was worked out for.
data Known { from: Int, stretch: Stretch }

pub type Follower {
  max_stretches: Size,
  known: Deque<Known> = Deque(),
  reader: Reader = Reader(),
  pub readonly reached: Int = 0,   // the last second that the reader was asked about
  looked_back_to: Second? = none,  // how far it has got in finding a reading to start from
} where max_stretches >= 1 and 0 <= reached < end_of_time

pub fn Follower.new(max_stretches: Size) -> Follower {
  require max_stretches >= 1
  claim every track: Places {
    every max_gap: Gap { result.is_true_to(track, max_gap) }
  }

  Follower { max_stretches }
}

// ## Stretches

// Returns none if it takes another page to know.
pub fn Follower.stretch_at(edit self, time: Int, max_gap: Gap) -> Stretch? {
  require 0 <= time < end_of_time
  claim @work_done(time) >= (old self).work_done(time)
  claim result is not none or @is_waiting_at(time)
  claim every track: Places {
    if (old self).is_true_to(track, max_gap) {
      @is_true_to(track, max_gap)
        and if result is some(stretch) { guarantees.describes(stretch, track, max_gap, time) }
    }
  }

  if @recall(time) is some(stretch) { return stretch }
  if time < @reached { self = Follower(@max_stretches) }

  @reached = time
  stretch = try @reader.stretch_at(time, max_gap)

  // A deque that grew by itself could take twice the memory.
  if @known.is_empty() { @known.reserve(@max_stretches) }
  if @known.size == @max_stretches { @known.pop_front() }
  @known.push_back(Known { from: time, stretch })
  stretch
}

fn Follower.recall(self, time: Int) -> Stretch? {
  // The latest stretch is tried first, since it's usually the one.
  latest = try @known.last()
  if time >= latest.stretch.until { return none }
  if time >= latest.from { return latest.stretch }

  var low = 0, high = @known.size
  while low < high {
    middle = low + (high - low) / 2
    Known { from, stretch } = @known[middle]
    if from <= time < stretch.until { return stretch }
    if time < from { high = middle } else { low = middle + 1 }
  }

  none
}

// To get to the pair's next second, it would have to drop a stretch that other pairs still need.
pub fn Follower.is_outrun_by(self, progress: Progress) -> Bool {
  progress.apart_since is some(parted)
    and @known.size == @max_stretches
    and parted < @known[0].stretch.until
    and @known[@max_stretches - 1].stretch.until <= progress.next
}

// ## Reading more

// The other has read more of their track, and hasn't yet passed over any that this one needs.
pub fn Follower.can_borrow_from(self, other: Follower) -> Bool {
  other.reached <= @reached and other.reader.is_ahead_of(@reader)
}

pub fn Follower.borrow_from(edit self, other: Follower) {
  claim every track: Places {
    every max_gap: Gap {
      if (old self).is_true_to(track, max_gap)
          and other.is_true_to(track, max_gap)
          and other.reached <= @reached {
        @is_true_to(track, max_gap)
      }
    }
  }

  @reader = other.reader
}

// A new reader would start `max_gap` ago, which may be the whole track. So this looks for the last
// reading to start from. It returns false if that takes more than one look.
pub fn Follower.find_start<E>(
  edit self,
  version: Version,
  max_gap: Gap,
  read_last: fn(Version, Second) -> LastReading fails E,
) -> Bool fails E {
  claim every track: Places {
    if succeeds and (old self).is_true_to(track, max_gap) and looks_are_from(track) {
      @is_true_to(track, max_gap)
    }
  }

  latest = min(@reached, @looked_back_to else @reached) - 1
  if not @reader.is_new() or latest < max(@reached - max_gap, 0) { return true }

  last = fetch_last(version, latest, read_last)
  match last {
    :found(reading) => @reader = Reader.after(reading)
    :none_since(earliest) => @looked_back_to = earliest
  }

  last is :found(_)
}

// Returns where to read from, if the last page has been used up.
pub fn Follower.page_wanted(self, max_gap: Gap) -> Second? {
  @reader.page_wanted(@reached, max_gap)
}

pub fn Follower.add(edit self, page: Page) {
  claim every track: Places {
    every max_gap: Gap {
      if (old self).is_true_to(track, max_gap)
          and (old self).page_wanted(max_gap) is some(from)
          and guarantees.is_page_of(page, track, from) {
        @is_true_to(track, max_gap)
      }
    }
  }

  @reader.add(page)
}
