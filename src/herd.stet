// Searches many pairs at once, a turn at a time. Each pair takes the same steps as in a search of
// its own, and the one that's furthest behind goes next. So encounters are found in the order that
// they end, and each track is read just once, for all of its pairs.
//
// A marker has no room to say when each open encounter began. So a continued search starts just
// before its marker, and takes the pairs that are close there further and further back, until it
// has seen each of them apart.
import ./encounters { Encounter, Progress }
import ./estimate { Gap, Stretch }
import ./reader { fetch, Reader }
import ./reading { last_second, Reading, Second }
import ./roll { Index, max_animals, Roll }
import ./state { Page, Version }

// Reading a page, or a rewind, counts as this many of a turn's steps.
const steps_per_page = 200

// Each rewind goes this many times as far back as the last.
const rewind_factor = 8

// ## The order of the steps

// One pair's step at one second. It finds the encounter that ended in the second before, if any.
pub data Position { time: Int = 0, a: Index = 0, b: Index = 0 } where 0 <= time <= last_second + 1

// Every encounter that ended before this time was found by this step or an earlier one.
pub fn Position.complete_before(self) -> Second { max(@time - 1, 0) }

// Steps are taken in order of time, and then of the two names.
fn rank(time: Int, a: Index, b: Index) -> Int { (time * max_animals + a) * max_animals + b }

fn Position.rank(self) -> Int { rank(@time, @a, @b) }

data Pair { a: Index, b: Index, progress: Progress }

fn Pair.rank(self) -> Int { rank(@progress.next, @a, @b) }

// A pair that has been close ever since `origin`, where it started, may have been close before.
fn Pair.lacks_its_start(self, origin: Int) -> Bool {
  origin > 0 and (@progress.close_since else @progress.next) == origin
}

fn goes_before(one: Pair, other: Pair) -> Bool { one.rank() < other.rank() }

// ## Animals

// An animal's latest stretch is kept, since all of its pairs need it.
type Animal { reader: Reader = Reader(), stretch: Stretch = Stretch { motion: none, until: 0 } }

// Returns none if it takes another page to know.
fn Animal.stretch_at(edit self, time: Int, max_gap: Gap) -> Stretch? {
  if time >= @stretch.until { @stretch = try @reader.stretch_at(time, max_gap) }
  @stretch
}

// ## Turns

pub type Herd {
  pub readonly roll: Roll,
  pub readonly position: Position,  // what steps up to this one find has been reported
  origin: Int,                      // the earliest second that any pair has started from
  pairs: Heap<Pair>,
  animals: List<Animal>,
}

pub fn Herd.new(roll: Roll, position: Position) -> Herd {
  origin = max(position.time - 1, 0)
  var pairs = List<Pair>()
  for b in 0..roll.members.size {
    for a in 0..b {
      if roll.has_pair(a, b) {
        pairs.push(Pair { a, b, progress: Progress { next: origin } })
      }
    }
  }

  animals = List.filled(roll.members.size, Animal {})
  Herd { roll, position, origin, pairs: Heap.of(pairs, goes_before), animals }
}

fn Herd.next_pair(self) -> Pair? {
  pair = try @pairs.peek()
  if pair.progress.is_finished() { none } else { pair }
}

pub fn Herd.is_finished(self) -> Bool { @next_pair() is none }

// An encounter, and the step that found it, which says whose it is.
pub data Found { encounter: Encounter, position: Position }

// `read_last` may return a track's last reading at or before a time, which saves reading up to it.
pub fn Herd.take_turn<E>(
  edit self,
  max_steps: Size,
  read_page: fn(Version, Second) -> Page fails E,
  read_last: fn(Version, Second) -> Reading? fails E,
) -> List<Found> fails E {
  max_gap = @roll.criteria.max_gap
  var found = List<Found>(), steps = 0
  while steps < max_steps and @next_pair() is some(pair) {
    if pair.rank() > @position.rank() and pair.lacks_its_start(@origin) {
      @rewind()
      steps += steps_per_page
      continue
    }

    time = pair.progress.next
    match (@animals[pair.a].stretch_at(time, max_gap), @animals[pair.b].stretch_at(time, max_gap)) {
      (some(a), some(b)) => {
        if @step(pair, a, b) is some(ended) { found.push(ended) }
        steps += 1
      }
      (a, _) => {
        @read_more(if a is none { pair.a } else { pair.b }, time, read_page, read_last)
        steps += steps_per_page
      }
    }
  }

  found
}

fn Herd.read_more<E>(
  edit self,
  index: Index,
  time: Int,
  read_page: fn(Version, Second) -> Page fails E,
  read_last: fn(Version, Second) -> Reading? fails E,
) fails E {
  version = @roll.members[index].version
  edit reader = @animals[index].reader

  // Otherwise it would start `max_gap` ago, which may be the whole track, after every rewind.
  if reader.is_new() and time > 0 and read_last(version, time - 1) is some(last) {
    reader = Reader.after(last)
  }

  if reader.page_wanted(time, @roll.criteria.max_gap) is some(from) {
    reader.add(fetch(version, from, read_page))
  }
}

// Moves the next pair on, given its animals' stretches.
fn Herd.step(edit self, pair: Pair, a: Stretch, b: Stretch) -> Found? {
  step = pair.progress.step(a, b, @roll.criteria)
  @pairs.replace_first(Pair { ..pair, progress: step.progress }, goes_before)
  if pair.rank() <= @position.rank() { return none }

  @position = Position { time: pair.progress.next, a: pair.a, b: pair.b }
  Found { encounter: try step.encounter, position: @position }
}

// Starts the pairs that lack their start again, from further back. The others wait where they are.
fn Herd.rewind(edit self) {
  origin = max(@position.time - (@position.time - @origin) * rewind_factor, 0)
  pairs = @pairs.unordered().map(pair => {
    if pair.lacks_its_start(@origin) {
      Pair { ..pair, progress: Progress { next: origin } }
    } else {
      pair
    }
  })

  @origin = origin
  @pairs = Heap.of(pairs, goes_before)
  @animals = List.filled(@animals.size, Animal {})
}
