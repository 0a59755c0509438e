// Searches many pairs at once, a turn at a time. Each pair takes the same steps as in a search of
// its own, and the one that's furthest behind goes next. So encounters are found in the order that
// they end, and each track is read just once, for all of its pairs.
//
// A pair that has parted keeps its place in line, and looks ahead until it knows whether that ended
// its encounter. So no encounter is ever held back for another. But if it looks further than its
// animals have room to keep, scouts read that part of their tracks for it alone. Where later
// uploads make that costly, what they find is kept for the other pairs.
//
// A marker has no room to say when each open encounter began. So a continued search starts
// `max_parting` before its marker, and takes the pairs that are close there further and further
// back, until it has seen where each of their encounters begins.
part herd_proof

import ./encounters { Criteria, Encounter, Progress, Step }
import ./estimate { end_of_time, Gap, Stretch }
import ./guarantees { Places }
import ./reader { fetch, fetch_last, Reader }
import ./reading { last_second, Reading, Second }
import ./roll { Index, max_animals, Roll }
import ./state { LastReading, Page, Version }
import ./thin_pages { ThinPages }

// Reading a page, or a rewind, counts as this many of a turn's steps.
const steps_per_page = 200

// Each rewind goes this many times as far back as the last.
const rewind_factor = 8

// ## The order of the steps

// One pair's step that decides one second. It finds the encounter that ended in the second before,
// if any.
pub data Position { time: Int = 0, a: Index = 0, b: Index = 0 } where 0 <= time <= last_second + 1

// Every encounter that ended before this time was found by this step or an earlier one.
pub fn Position.complete_before(self) -> Second { max(@time - 1, 0) }

// Steps are taken in order of time, and then of the two names.
fn rank(time: Int, a: Index, b: Index) -> Int { (time * max_animals + a) * max_animals + b }

fn Position.rank(self) -> Int { rank(@time, @a, @b) }

data Pair { a: Index, b: Index, progress: Progress }

fn Pair.rank(self) -> Int { rank(@progress.undecided(), @a, @b) }

// An encounter that seems to begin within a parting of `origin`, where the pair started, may have
// begun before.
fn Pair.lacks_its_start(self, origin: Int, criteria: Criteria) -> Bool {
  origin > 0 and (@progress.close_since else @progress.next) - criteria.max_parting <= origin
}

fn Pair.rewound(self, origin: Int, earlier: Second, criteria: Criteria) -> Pair {
  if @lacks_its_start(origin, criteria) {
    Pair { ..self, progress: Progress { next: earlier } }
  } else {
    self
  }
}

fn goes_before(one: Pair, other: Pair) -> Bool { one.rank() < other.rank() }

// ## Animals

// A stretch, and the second that it was worked out for.
data Known { from: Int, stretch: Stretch }

// An animal's latest stretches are kept, since all of its pairs need them. To go back further than
// those, it reads its track again.
type Animal {
  room: Size,  // how many stretches it keeps
  known: Deque<Known> = Deque(),
  reader: Reader = Reader(),
  reached: Int = 0,                // the last second that the reader was asked about
  looked_back_to: Second? = none,  // how far it has got in finding a reading to start from
  scouted: ThinPages = ThinPages(),
} where room >= 1 and 0 <= reached < end_of_time

// Returns none if it takes another page to know.
fn Animal.stretch_at(edit self, time: Int, max_gap: Gap) -> Stretch? {
  require 0 <= time < end_of_time
  claim @work_done(time) >= (old self).work_done(time)
  claim result is not none or @is_waiting_at(time)
  claim every track: Places {
    if (old self).is_true_to(track, max_gap) {
      @is_true_to(track, max_gap)
        and if result is some(stretch) { guarantees.describes(stretch, track, max_gap, time) }
    }
  }

  if @recall(time) is some(stretch) { return stretch }
  if time < @reached { self = Animal { room: @room } }

  @reached = time
  stretch = try @reader.stretch_at(time, max_gap)

  // A deque that grew by itself could take twice the room.
  if @known.is_empty() { @known.reserve(@room) }
  if @known.size == @room { @known.pop_front() }
  @known.push_back(Known { from: time, stretch })
  stretch
}

fn Animal.recall(self, time: Int) -> Stretch? {
  // The latest stretch is tried first, since it's usually the one.
  latest = try @known.last()
  if time >= latest.stretch.until { return none }
  if time >= latest.from { return latest.stretch }

  var low = 0, high = @known.size
  while low < high {
    middle = low + (high - low) / 2
    Known { from, stretch } = @known[middle]
    if from <= time < stretch.until { return stretch }
    if time < from { high = middle } else { low = middle + 1 }
  }

  none
}

// To get to the pair's next second, it would have to drop a stretch that other pairs still need.
fn Animal.is_outrun_by(self, progress: Progress) -> Bool {
  progress.apart_since is some(parted)
    and @known.size == @room
    and parted < @known[0].stretch.until
    and @known[@room - 1].stretch.until <= progress.next
}

// A place among a herd's animals. Each member has two: its own, and then its scout's.
type Slot = Int where 0 <= it < 2 * max_animals

fn own_slot(slot: Slot) -> Slot { slot / 2 * 2 }

fn new_animals(roll: Roll, room: Size) -> List<Animal> {
  require room >= 1
  claim every tracks: Tracks { are_true_animals(result, roll, tracks) }

  // A pair looks at most `max_parting` seconds ahead, and a stretch lasts at least one.
  kept = min(room, roll.criteria.max_parting + 1)
  List.filled_by(2 * roll.members.size, slot => Animal {
    room: if slot % 2 == 0 { kept } else { 1 },
  })
}

// ## Turns

pub type Herd {
  pub readonly roll: Roll,
  pub readonly position: Position,  // what steps up to this one find has been reported
  pub readonly room: Size,          // a page's rows, and the stretches that an animal may keep
  origin: Int,                      // the earliest second that any pair has started from
  pairs: Heap<Pair>,
  animals: List<Animal>,
} where room >= 1

pub fn Herd.new(roll: Roll, position: Position, room: Size) -> Herd {
  require room >= 1
  claim result.roll == roll and result.position == position
  claim every tracks: Tracks { result.is_true_to(tracks) }

  origin = max(position.time - 1 - roll.criteria.max_parting, 0)
  var pairs = List<Pair>()
  for b in 0..roll.members.size {
    invariant are_new(pairs, origin, roll) and has_pairs_before(pairs, roll, 0, b)

    for a in 0..b {
      invariant are_new(pairs, origin, roll) and has_pairs_before(pairs, roll, a, b)

      if roll.has_pair(a, b) {
        pairs.push(Pair { a, b, progress: Progress { next: origin } })
      }
    }
  }

  pairs.shrink_to_fit()
  animals = new_animals(roll, room)
  herd = Herd { roll, position, room, origin, pairs: Heap.of(pairs, goes_before), animals }

  prove every tracks: Tracks { herd.is_true_to(tracks) } by {
    prove every pair in herd.pairs.items() {
      pair.is_true_to(origin, roll, tracks) and pair.has_missed_nothing(position, roll, tracks)
    } by {
      a_new_pair_is_true(pair, position, roll, tracks)
    }
  }

  herd
}

// Makes way for other searches. What its animals have read is only a cache, so they start again.
pub fn Herd.limit_room(edit self, room: Size) {
  require room >= 1
  claim @room == min(old @room, room) and @roll == old @roll and @position == old @position
  claim every tracks: Tracks {
    if (old self).is_true_to(tracks) { @is_true_to(tracks) }
  }

  if room < @room {
    @room = room
    @animals = new_animals(@roll, room)
  }
}

pub fn Herd.pair_count(self) -> Size { @pairs.size }

fn Herd.next_pair(self) -> Pair? {
  pair = try @pairs.peek()
  if pair.progress.is_finished() { none } else { pair }
}

pub fn Herd.is_finished(self) -> Bool { @next_pair() is none }

// An encounter, and the step that found it, which says whose it is.
pub data Found { encounter: Encounter, position: Position }

// `read_last` looks for a track's last reading at or before a time, which saves reading up to it.
pub fn Herd.take_turn<E>(
  edit self,
  max_steps: Size,
  read_page: fn(Version, Second) -> Page fails E,
  read_last: fn(Version, Second) -> LastReading fails E,
) -> List<Found> fails E {
  // Given true reads, a turn finds just the encounters between its first position and its last.
  claim every tracks: Tracks {
    if succeeds and (old self).is_true_to(tracks) and reads_are_from(tracks) {
      @is_true_to(tracks) and is_exact(old @position, result, @position, @roll, tracks)
    }
  }

  // And it gets further, unless the search is finished.
  claim every tracks: Tracks {
    if succeeds and (old self).is_true_to(tracks) and reads_are_from(tracks) {
      max_steps == 0 or (old self).is_finished() or @is_ahead_of(old self)
    }
  }

  claim @roll == old @roll and @pairs.size == (old @pairs).size

  var found = List<Found>(), steps = 0
  while steps < max_steps and @next_pair() is some(pair) {
    invariant identical(@roll, old @roll) and @pairs.size == (old @pairs).size
    invariant steps > 0 or steps == 0 and identical(self, old self)
    invariant every tracks: Tracks {
      if steps > 0 and (old self).is_true_to(tracks) and reads_are_from(tracks) {
        @is_ahead_of(old self)
      }
    }

    invariant every tracks: Tracks {
      if (old self).is_true_to(tracks) and reads_are_from(tracks) {
        @is_true_to(tracks) and is_exact(old @position, found, @position, @roll, tracks)
      }
    }

    if pair.rank() > @position.rank() and pair.lacks_its_start(@origin, @roll.criteria) {
      @rewind()
      steps += steps_per_page
      continue
    }

    time = pair.progress.next
    (slot_a, slot_b) = (@slot_for(pair.a, pair.progress), @slot_for(pair.b, pair.progress))
    match (@stretch_at(slot_a, time), @stretch_at(slot_b, time)) {
      (some(a), some(b)) => {
        spec (earlier, found_earlier) = (self, found)
        stepped = @step(pair, a, b)
        if stepped is some(ended) { found.push(ended) }
        prove found_earlier + listed(stepped) == found
        prove every tracks: Tracks {
          if (old self).is_true_to(tracks) and reads_are_from(tracks) {
            @is_true_to(tracks) and is_exact(old @position, found, @position, @roll, tracks)
          }
        } by {
          stays_exact(
            old @position,
            found_earlier,
            earlier.position,
            listed(stepped),
            @position,
            @roll,
            tracks,
          )
        }

        steps += 1
      }
      (a, _) => {
        @read_more(if a is none { slot_a } else { slot_b }, read_page, read_last)
        steps += steps_per_page
      }
    }
  }

  found
}

fn Herd.slot_for(self, index: Index, progress: Progress) -> Slot {
  if @animals[2 * index].is_outrun_by(progress) { 2 * index + 1 } else { 2 * index }
}

fn Herd.stretch_at(edit self, slot: Slot, time: Int) -> Stretch? {
  require 0 <= time < end_of_time
  claim identical(self, Herd { ..old self, animals: @animals })
  claim identical(@animals[..], (old @animals).with_item_at(slot, @animals[slot]))
  claim reading_done(@animals, time) >= reading_done(old @animals, time)
  claim result is not none or @animals[slot].is_waiting_at(time)
  claim every tracks: Tracks {
    if (old self).is_true_to(tracks) {
      @is_true_to(tracks)
        and if result is some(stretch) {
          guarantees.describes(stretch, tracks.at(@roll, slot / 2), @roll.criteria.max_gap, time)
        }
    }
  }

  @animals[slot].stretch_at(time, @roll.criteria.max_gap)
}

fn Herd.read_more<E>(
  edit self,
  slot: Slot,
  read_page: fn(Version, Second) -> Page fails E,
  read_last: fn(Version, Second) -> LastReading fails E,
) fails E {
  claim identical(self, Herd { ..old self, animals: @animals })
  claim every tracks: Tracks {
    if succeeds and (old self).is_true_to(tracks) and reads_are_from(tracks) { @is_true_to(tracks) }
  }

  claim every tracks: Tracks {
    if succeeds and (old @animals)[slot].is_waiting_at(@now()) and reads_are_from(tracks) {
      reading_done(@animals, @now()) > reading_done(old @animals, @now())
    }
  }

  (version, time) = (@roll.members[slot / 2].version, @animals[slot].reached)

  // A scout sets out with what its animal has read already.
  own = @animals[own_slot(slot)]
  if own.reached <= time and own.reader.is_ahead_of(@animals[slot].reader) {
    @animals[slot].reader = own.reader
    return
  }

  // Otherwise it would start `max_gap` ago, which may be the whole track, each time it goes back.
  max_gap = @roll.criteria.max_gap
  edit animal = @animals[slot]
  latest = min(time, animal.looked_back_to else time) - 1
  if animal.reader.is_new() and latest >= max(time - max_gap, 0) {
    match fetch_last(version, latest, read_last) {
      :found(last) => animal.reader = Reader.after(last)
      :none_since(earliest) => {
        animal.looked_back_to = earliest
        return
      }
    }
  }

  if animal.reader.page_wanted(time, max_gap) is some(from) {
    page = @page_for(slot, from, read_page)
    @animals[slot].reader.add(page)
  }
}

fn Herd.page_for<E>(
  edit self,
  slot: Slot,
  from: Second,
  read_page: fn(Version, Second) -> Page fails E,
) -> Page fails E {
  own = own_slot(slot)
  if slot == own { @animals[own].scouted.forget_before(from) }
  if @animals[own].scouted.get(from) is some(page) { return page }

  page = fetch(@roll.members[slot / 2].version, from, read_page)
  if slot != own {
    // Each animal may keep one page, and there are as many again for whichever needs them.
    extra = @animals.sum(animal => max(animal.scouted.size() - 1, 0))
    may_grow = @animals[own].scouted.size() == 0 or extra < @roll.members.size
    @animals[own].scouted.offer(from, page, @room, may_grow)
  }

  page
}

// Moves the next pair on, given its animals' stretches.
fn Herd.step(edit self, pair: Pair, a: Stretch, b: Stretch) -> Found? {
  claim identical(@roll, old @roll) and @pairs.size == (old @pairs).size
  claim every tracks: Tracks {
    if (old self).can_step(pair, a, b, tracks) {
      @is_true_to(tracks)
        and @is_ahead_of(old self)
        and is_exact(old @position, listed(result), @position, @roll, tracks)
    }
  }

  step = pair.progress.step(a, b, @roll.criteria)
  @pairs.replace_first(Pair { ..pair, progress: step.progress }, goes_before)
  proof a_step_keeps_the_line(
    old @pairs.items(),
    Pair { ..pair, progress: step.progress },
    @pairs.items(),
    @roll,
  )

  var found: Found? = none
  if pair.rank() > @position.rank() and step.progress.apart_since is none {
    @position = Position { time: pair.progress.undecided(), a: pair.a, b: pair.b }
    if step.encounter is some(encounter) { found = Found { encounter, position: @position } }
  }

  prove every tracks: Tracks {
    if (old self).can_step(pair, a, b, tracks) {
      @is_true_to(tracks) and is_exact(old @position, listed(found), @position, @roll, tracks)
    }
  } by {
    a_step_leads_on(old self, pair, a, b, step, self, found, tracks)
  }

  found
}

// Starts the pairs that lack their start again, from further back. The others wait where they are.
fn Herd.rewind(edit self) {
  claim identical(@roll, old @roll)
    and @position == old @position
    and @pairs.size == (old @pairs).size
  claim every tracks: Tracks {
    if (old self).is_true_to(tracks) and old @origin > 0 {
      @is_true_to(tracks) and @origin < old @origin
    }
  }

  origin = max(@position.time - (@position.time - @origin) * rewind_factor, 0)
  pairs = @pairs.unordered().map(pair => pair.rewound(@origin, origin, @roll.criteria))
  spec rewound = pairs
  @origin = origin
  @pairs = Heap.of(pairs, goes_before)

  prove every tracks: Tracks {
    if (old self).is_true_to(tracks) and old @origin > 0 { @is_true_to(tracks) }
  } by {
    prove every i in 0..rewound.size {
      rewound[i].a == (old @pairs).items()[i].a
        and rewound[i].b == (old @pairs).items()[i].b
        and rewound[i].is_true_to(origin, @roll, tracks)
        and rewound[i].has_missed_nothing(@position, @roll, tracks)
    } by {
      a_rewound_pair_is_true(
        (old @pairs).items()[i],
        rewound[i],
        old @origin,
        origin,
        @position,
        @roll,
        tracks,
      )
    }
  }
}
