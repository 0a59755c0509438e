// Reads one track forward in time, and holds only a page of it.
import ./estimate { end_of_time, Gap, Leg, Stretch }
import ./guarantees { Places }
import ./reading { last_second, Reading, Second }
import ./state { LastReading, Page, Version }

// The part of one track that has been read. `behind` is the latest reading that the search has
// reached, and `ahead` has those that follow it, up to the time `unread_from`.
pub type Reader {
  behind: Reading? = none,
  ahead: Deque<Reading> = Deque(),
  unread_from: Second? = 0,
}

pub fn Reader.new() -> Reader { Reader {} }

// Starts just after a reading, and never reads the earlier ones.
pub fn Reader.after(reading: Reading) -> Reader {
  claim every track: Places {
    every max_gap: Gap {
      every time: Int {
        if guarantees.is_reading_by(reading, track, time) {
          result.is_true_to(track, max_gap, time)
        }
      }
    }
  }

  Reader { behind: reading, unread_from: Second.of(reading.time + 1) }
}

pub fn Reader.is_new(self) -> Bool { @unread_from == 0 }

pub fn Reader.is_ahead_of(self, other: Reader) -> Bool {
  (@unread_from else last_second + 1) > (other.unread_from else last_second + 1)
}

pub fn Reader.is_used_up(self) -> Bool { @ahead.is_empty() and @unread_from is not none }

// Returns none if it takes another page to know.
pub fn Reader.stretch_at(edit self, time: Int, max_gap: Gap) -> Stretch? {
  require 0 <= time < end_of_time
  claim (result is none) == @is_used_up()
  claim @unread_from == old @unread_from and @ahead.size <= old @ahead.size
  claim every track: Places {
    if (old self).is_true_to(track, max_gap, time) {
      @is_true_to(track, max_gap, time)
        and if result is some(stretch) { guarantees.describes(stretch, track, max_gap, time) }
    }
  }

  while @ahead.first() is some(first) and first.time <= time { @behind = @ahead.pop_front() }

  prove every track: Places {
    if @is_true_to(track, max_gap, time) and not @is_used_up() {
      if Leg { from: @behind, to: @ahead.first() }.stretch_at(time, max_gap) returns stretch {
        guarantees.describes(stretch, track, max_gap, time)
      }
    }
  } by {
    gives_the_tracks_stretch(self, track, max_gap, time)
  }

  if @is_used_up() { return none }
  Leg { from: @behind, to: @ahead.first() }.stretch_at(time, max_gap)
}

// Returns where to read from, if the last page has been used up. A reading that's more than
// `max_gap` old says nothing about `time` or later, so the search can start anywhere in a track.
pub fn Reader.page_wanted(self, time: Int, max_gap: Gap) -> Second? {
  if @ahead.is_empty() { max(try @unread_from, time - max_gap) } else { none }
}

pub fn Reader.add(edit self, page: Page) {
  claim @behind == old @behind and @unread_from == page.next
  claim @ahead.items() == (old @ahead).items() + page.readings

  @ahead.reserve(page.readings.size)
  for each in page.readings { @ahead.push_back(each) }
  @unread_from = page.next
}

// The claims about a turn name these functions, since they can't name a parameter's calls.
pub fn fetch<E>(
  version: Version,
  from: Second,
  read_page: fn(Version, Second) -> Page fails E,
) -> Page fails E {
  read_page(version, from)
}

pub fn fetch_last<E>(
  version: Version,
  time: Second,
  read_last: fn(Version, Second) -> LastReading fails E,
) -> LastReading fails E {
  read_last(version, time)
}

// ## What a reader holds

// The reader has only the track's readings. It may have skipped those that are too old to matter.
pub spec fn Reader.is_true_to(self, track: Places, max_gap: Gap, time: Int) -> Bool {
  opaque

  (reached, unread) = (@behind?.time else -1, @unread_from else last_second + 1)
  (if @behind is some(behind) {
    behind.time <= time and track.get(behind.time) == behind.place
  })
    and reached < unread
    and guarantees.are_readings_of(@ahead.items(), track, reached + 1, unread)
    and guarantees.has_every_reading(
      @ahead.items(),
      track,
      max(reached + 1, time - max_gap),
      unread,
    )
}

proof fn gives_the_tracks_stretch(reader: Reader, track: Places, max_gap: Gap, time: Int) {
  require 0 <= time < end_of_time

  spec leg = Leg { from: reader.behind, to: reader.ahead.first() }
  claim if reader.is_true_to(track, max_gap, time)
      and (leg.to is some(to) and to.time > time or leg.to is none and reader.unread_from is none)
      and leg.stretch_at(time, max_gap) returns stretch {
    guarantees.describes(stretch, track, max_gap, time)
  }

  guarantees.a_stretch_describes_its_track(track, max_gap, time)
}

pub spec fn Reader.work_done(self) -> Int {
  2 * (@unread_from else last_second + 1) + if @ahead.is_empty() { 1 } else { 0 }
}
