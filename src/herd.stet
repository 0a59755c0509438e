// Searches many pairs at once, a turn at a time. Each pair takes the same steps as in a search of
// its own, and the one that's furthest behind goes next. So encounters are found in the order that
// they end, and track_cache.stet can read each track just once, for all of its pairs.
//
// A pair that has parted keeps its place in line, and looks ahead until it knows whether that ended
// its encounter. So no encounter is ever held back for another.
//
// A marker has no room to say when each open encounter began. So a continued search starts
// `max_parting` before its marker, and takes the pairs that are close there further and further
// back, until it has seen where each of their encounters begins.
part herd_proof

import ./encounters { Criteria, Encounter, Progress, Step }
import ./estimate { end_of_time, Stretch }
import ./guarantees
import ./reading { last_second, Second }
import ./roll { Index, max_animals, Roll }
import ./state { LastReading, Page, Version }
import ./track_cache { reads_are_from, TrackCache, Tracks }

// Reading a page, or a rewind, counts as this many of a turn's steps.
const steps_per_page = 200

// Each rewind goes this many times as far back as the last.
const rewind_factor = 8

// ## The order of the steps

// One pair's step that decides one second. It finds the encounter that ended in the second before,
// if any.
pub data Position { time: Int = 0, a: Index = 0, b: Index = 0 } where 0 <= time <= last_second + 1

// Every encounter that ended before this time was found by this step or an earlier one.
pub fn Position.complete_before(self) -> Second { max(@time - 1, 0) }

// Steps are taken in order of time, and then of the two names.
fn rank(time: Int, a: Index, b: Index) -> Int { (time * max_animals + a) * max_animals + b }

fn Position.rank(self) -> Int { rank(@time, @a, @b) }

data Pair { a: Index, b: Index, progress: Progress }

fn Pair.rank(self) -> Int { rank(@progress.undecided(), @a, @b) }

// An encounter that seems to begin within a parting of `origin`, where the pair started, may have
// begun before.
fn Pair.lacks_its_start(self, origin: Int, criteria: Criteria) -> Bool {
  origin > 0 and (@progress.close_since else @progress.next) - criteria.max_parting <= origin
}

fn Pair.rewound(self, origin: Int, earlier: Second, criteria: Criteria) -> Pair {
  if @lacks_its_start(origin, criteria) {
    Pair { ..self, progress: Progress { next: earlier } }
  } else {
    self
  }
}

fn goes_before(one: Pair, other: Pair) -> Bool { one.rank() < other.rank() }

// ## Turns

pub type Herd {
  pub readonly roll: Roll,
  pub readonly position: Position,  // what steps up to this one find has been reported
  origin: Int,                      // the earliest second that any pair has started from
  pairs: Heap<Pair>,
  cache: TrackCache,
}

pub fn Herd.new(roll: Roll, position: Position, page_size: Size) -> Herd {
  require page_size >= 1
  claim result.roll == roll and result.position == position
  claim every tracks: Tracks { result.is_true_to(tracks) }

  origin = max(position.time - 1 - roll.criteria.max_parting, 0)
  var pairs = List<Pair>()
  for b in 0..roll.members.size {
    invariant are_new(pairs, origin, roll) and has_pairs_before(pairs, roll, 0, b)

    for a in 0..b {
      invariant are_new(pairs, origin, roll) and has_pairs_before(pairs, roll, a, b)

      if roll.has_pair(a, b) {
        pairs.push(Pair { a, b, progress: Progress { next: origin } })
      }
    }
  }

  pairs.shrink_to_fit()
  cache = TrackCache(roll, page_size)
  herd = Herd { roll, position, origin, pairs: Heap.of(pairs, goes_before), cache }

  prove every tracks: Tracks { herd.is_true_to(tracks) } by {
    prove every pair in herd.pairs.items() {
      pair.is_true_to(origin, roll, tracks) and pair.has_missed_nothing(position, roll, tracks)
    } by {
      a_new_pair_is_true(pair, position, roll, tracks)
    }
  }

  herd
}

// How many rows each of a turn's reads should look at.
pub fn Herd.page_size(self) -> Size { @cache.page_size }

// Makes way for other searches. If the pages have to be smaller, the cache starts again.
pub fn Herd.limit_page_size(edit self, limit: Size) {
  require limit >= 1
  claim @page_size() == min((old self).page_size(), limit)
  claim @roll == old @roll and @position == old @position
  claim every tracks: Tracks {
    if (old self).is_true_to(tracks) { @is_true_to(tracks) }
  }

  if limit < @page_size() { @cache = TrackCache(@roll, limit) }
}

pub fn Herd.pair_count(self) -> Size { @pairs.size }

fn Herd.next_pair(self) -> Pair? {
  pair = try @pairs.peek()
  if pair.progress.is_finished() { none } else { pair }
}

pub fn Herd.is_finished(self) -> Bool { @next_pair() is none }

// An encounter, and the step that found it, which says whose it is.
pub data Found { encounter: Encounter, position: Position }

// `read_last` looks for a track's last reading at or before a time, which saves reading up to it.
pub fn Herd.take_turn<E>(
  edit self,
  max_steps: Size,
  read_page: fn(Version, Second) -> Page fails E,
  read_last: fn(Version, Second) -> LastReading fails E,
) -> List<Found> fails E {
  // Given true reads, a turn finds just the encounters between its first position and its last.
  claim every tracks: Tracks {
    if succeeds and (old self).is_true_to(tracks) and reads_are_from(tracks) {
      @is_true_to(tracks) and is_exact(old @position, result, @position, @roll, tracks)
    }
  }

  // And it gets further, unless the search is finished.
  claim every tracks: Tracks {
    if succeeds and (old self).is_true_to(tracks) and reads_are_from(tracks) {
      max_steps == 0 or (old self).is_finished() or @is_ahead_of(old self)
    }
  }

  claim @roll == old @roll and @pairs.size == (old @pairs).size

  var found = List<Found>(), steps = 0
  while steps < max_steps and @next_pair() is some(pair) {
    invariant identical(@roll, old @roll) and @pairs.size == (old @pairs).size
    invariant steps > 0 or steps == 0 and identical(self, old self)
    invariant every tracks: Tracks {
      if steps > 0 and (old self).is_true_to(tracks) and reads_are_from(tracks) {
        @is_ahead_of(old self)
      }
    }

    invariant every tracks: Tracks {
      if (old self).is_true_to(tracks) and reads_are_from(tracks) {
        @is_true_to(tracks) and is_exact(old @position, found, @position, @roll, tracks)
      }
    }

    if pair.rank() > @position.rank() and pair.lacks_its_start(@origin, @roll.criteria) {
      @rewind()
      steps += steps_per_page
      continue
    }

    stretch_a = @cache.stretch_for(pair.a, pair.progress, @roll)
    stretch_b = @cache.stretch_for(pair.b, pair.progress, @roll)
    match (stretch_a, stretch_b) {
      (some(a), some(b)) => {
        spec (earlier, found_earlier) = (self, found)
        stepped = @step(pair, a, b)
        if stepped is some(ended) { found.push(ended) }
        prove found_earlier + listed(stepped) == found
        prove every tracks: Tracks {
          if (old self).is_true_to(tracks) and reads_are_from(tracks) {
            @is_true_to(tracks) and is_exact(old @position, found, @position, @roll, tracks)
          }
        } by {
          stays_exact(
            old @position,
            found_earlier,
            earlier.position,
            listed(stepped),
            @position,
            @roll,
            tracks,
          )
        }

        steps += 1
      }
      (a, _) => {
        waiting = if a is none { pair.a } else { pair.b }
        @cache.read_more(waiting, pair.progress, @roll, read_page, read_last)
        steps += steps_per_page
      }
    }
  }

  found
}

// Moves the next pair on, given its animals' stretches.
fn Herd.step(edit self, pair: Pair, a: Stretch, b: Stretch) -> Found? {
  claim identical(@roll, old @roll) and @pairs.size == (old @pairs).size
  claim every tracks: Tracks {
    if (old self).can_step(pair, a, b, tracks) {
      @is_true_to(tracks)
        and @is_ahead_of(old self)
        and is_exact(old @position, listed(result), @position, @roll, tracks)
    }
  }

  step = pair.progress.step(a, b, @roll.criteria)
  @pairs.replace_first(Pair { ..pair, progress: step.progress }, goes_before)
  proof a_step_keeps_the_line(
    old @pairs.items(),
    Pair { ..pair, progress: step.progress },
    @pairs.items(),
    @roll,
  )

  var found: Found? = none
  if pair.rank() > @position.rank() and step.progress.apart_since is none {
    @position = Position { time: pair.progress.undecided(), a: pair.a, b: pair.b }
    if step.encounter is some(encounter) { found = Found { encounter, position: @position } }
  }

  prove every tracks: Tracks {
    if (old self).can_step(pair, a, b, tracks) {
      @is_true_to(tracks) and is_exact(old @position, listed(found), @position, @roll, tracks)
    }
  } by {
    a_step_leads_on(old self, pair, a, b, step, self, found, tracks)
  }

  found
}

// Starts the pairs that lack their start again, from further back. The others wait where they are.
fn Herd.rewind(edit self) {
  claim identical(@roll, old @roll)
    and @position == old @position
    and @pairs.size == (old @pairs).size
  claim every tracks: Tracks {
    if (old self).is_true_to(tracks) and old @origin > 0 {
      @is_true_to(tracks) and @origin < old @origin
    }
  }

  origin = max(@position.time - (@position.time - @origin) * rewind_factor, 0)
  pairs = @pairs.unordered().map(pair => pair.rewound(@origin, origin, @roll.criteria))
  spec rewound = pairs
  @origin = origin
  @pairs = Heap.of(pairs, goes_before)

  prove every tracks: Tracks {
    if (old self).is_true_to(tracks) and old @origin > 0 { @is_true_to(tracks) }
  } by {
    prove every i in 0..rewound.size {
      rewound[i].a == (old @pairs).items()[i].a
        and rewound[i].b == (old @pairs).items()[i].b
        and rewound[i].is_true_to(origin, @roll, tracks)
        and rewound[i].has_missed_nothing(@position, @roll, tracks)
    } by {
      a_rewound_pair_is_true(
        (old @pairs).items()[i],
        rewound[i],
        old @origin,
        origin,
        @position,
        @roll,
        tracks,
      )
    }
  }
}
