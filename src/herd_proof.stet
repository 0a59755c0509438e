// What the claims about a herd's turn mean, and why they hold. Nothing here is built into the
// server.
part of herd

// ## What a turn promises

// It's an encounter of one of the roll's pairs, in just the sense that a search of that pair has.
pub spec fn is_real(found: Found, roll: Roll, tracks: Tracks) -> Bool {
  (a, b, encounter) = (found.position.a, found.position.b, found.encounter)
  roll.has_pair(a, b)
    and found.position.time == encounter.last + 1
    and guarantees.is_encounter(
      tracks.at(roll, a),
      tracks.at(roll, b),
      roll.criteria,
      encounter.first,
      encounter.last,
    )
}

// `found` has just the encounters after `from` and up to `to`, whole, in order and once each.
pub spec fn is_exact(
  from: Position,
  found: [Found],
  to: Position,
  roll: Roll,
  tracks: Tracks,
) -> Bool {
  opaque

  from.rank() <= to.rank()
    and (every j in 0..found.size {
      every i in 0..j { found[i].position.rank() < found[j].position.rank() }
    })
    and every wanted: Found {
      found.has(wanted)
        == (is_real(wanted, roll, tracks) and from.rank() < wanted.position.rank() <= to.rank())
    }
}

// A turn rewinds, moves a pair on, or reads more for the next step. Each has a limit, so a search
// ends if every turn does one of them.
pub spec fn Herd.is_ahead_of(self, earlier: Herd) -> Bool {
  (passed, passed_earlier) = (seconds_passed(@pairs.items()), seconds_passed(earlier.pairs.items()))
  has_read_more = @cache.work_done(@now()) > earlier.cache.work_done(earlier.now())
  0 <= @origin < earlier.origin
    or @origin == earlier.origin
      and (passed > passed_earlier or passed == passed_earlier and has_read_more)
}

spec fn seconds_passed(pairs: [Pair]) -> Int {
  claim result <= pairs.size * end_of_time

  pairs.sum(pair => pair.progress.next)
}

// ## What a client can rely on
// In these, `found` is all that a search has sent since it began, over any number of turns and
// continuations. `stays_exact` joins those up.

// Going on from a position, in the next turn or on another day, is as good as never having stopped.
pub proof fn stays_exact(
  from: Position,
  first: [Found],
  middle: Position,
  rest: [Found],
  to: Position,
  roll: Roll,
  tracks: Tracks,
) {
  require is_exact(from, first, middle, roll, tracks), is_exact(middle, rest, to, roll, tracks)
  claim is_exact(from, first + rest, to, roll, tracks)
}

// A client that lost its connection partway through a turn can go on from its last whole line.
pub proof fn any_line_can_be_the_last(
  from: Position,
  found: [Found],
  to: Position,
  roll: Roll,
  tracks: Tracks,
  i: Int,
) {
  require is_exact(from, found, to, roll, tracks), 0 <= i < found.size
  claim is_exact(from, found[..i + 1], found[i].position, roll, tracks)
}

// The order is by the last second, and then by the two animals' places in the roll.
pub proof fn the_order_is_by_time_and_then_names(one: Position, other: Position) {
  claim (one.rank() < other.rank())
    == (one.time < other.time
      or one.time == other.time and (one.a < other.a or one.a == other.a and one.b < other.b))
}

// At any marker, every pair's encounters that ended before the time that it shows have been sent.
pub proof fn a_markers_time_is_true(
  found: [Found],
  to: Position,
  roll: Roll,
  tracks: Tracks,
  a: Index,
  b: Index,
  encounter: Encounter,
) {
  require is_exact(Position {}, found, to, roll, tracks), roll.has_pair(a, b)
  require guarantees.is_encounter(
    tracks.at(roll, a),
    tracks.at(roll, b),
    roll.criteria,
    encounter.first,
    encounter.last,
  )

  claim if encounter.last < to.complete_before() { was_sent(found, a, b, encounter) }

  prove if encounter.last < to.complete_before() {
    found.has(Found { encounter, position: Position { time: encounter.last + 1, a, b } })
  }
}

// A finished search has sent every encounter of every pair.
pub proof fn a_finished_search_is_complete(
  found: [Found],
  herd: Herd,
  tracks: Tracks,
  a: Index,
  b: Index,
  encounter: Encounter,
) {
  require herd.is_true_to(tracks), herd.is_finished(), herd.roll.has_pair(a, b)
  require is_exact(Position {}, found, herd.position, herd.roll, tracks)

  spec (track_a, track_b) = (tracks.at(herd.roll, a), tracks.at(herd.roll, b))
  claim was_sent(found, a, b, encounter) == guarantees.is_encounter(
    track_a, track_b, herd.roll.criteria, encounter.first, encounter.last,
  )

  guarantees.an_encounter_is_within_time(
    track_a, track_b, herd.roll.criteria, encounter.first, encounter.last,
  )
  if guarantees.is_encounter(
    track_a, track_b, herd.roll.criteria, encounter.first, encounter.last,
  ) {
    spec wanted = Found { encounter, position: Position { time: encounter.last + 1, a, b } }
    nothing_is_missed(herd, tracks, wanted)
    if herd.pairs.peek() is some(pair) {
      guarantees.the_end_decides_everything(
        pair.progress,
        tracks.at(herd.roll, pair.a),
        tracks.at(herd.roll, pair.b),
        herd.roll.criteria,
      )
    }
  }
}

pub spec fn was_sent(found: [Found], a: Index, b: Index, encounter: Encounter) -> Bool {
  any each in found {
    each.encounter == encounter and each.position.a == a and each.position.b == b
  }
}

// ## What a herd holds

pub spec fn Herd.is_true_to(self, tracks: Tracks) -> Bool {
  0 <= @origin
    and (@origin == 0 or @origin + @roll.criteria.max_parting < @position.time)
    and are_in_line(@pairs.items(), @roll)
    and are_true_pairs(@pairs.items(), @origin, @position, @roll, tracks)
    and @cache.is_true_to(@roll, tracks)
}

spec fn Herd.now(self) -> Int { @pairs.peek()?.progress.next else 0 }

// Each of the roll's pairs is waiting for its next step.
spec fn are_in_line(pairs: [Pair], roll: Roll) -> Bool {
  opaque

  is_heap(pairs, goes_before) and every a: Index {
    every b: Index {
      if roll.has_pair(a, b) {
        any pair in pairs { pair.a == a and pair.b == b }
      }
    }
  }
}

spec fn are_true_pairs(
  pairs: [Pair],
  origin: Int,
  position: Position,
  roll: Roll,
  tracks: Tracks,
) -> Bool {
  every pair in pairs {
    pair.is_true_to(origin, roll, tracks) and pair.has_missed_nothing(position, roll, tracks)
  }
}

// The pair has the true start of its open encounter, unless it knows that it may not.
spec fn Pair.is_true_to(self, origin: Int, roll: Roll, tracks: Tracks) -> Bool {
  opaque

  (a, b) = (tracks.at(roll, @a), tracks.at(roll, @b))
  start = @progress.close_since else @progress.next
  is_first_since_origin = every time in origin..start {
    not guarantees.are_close(a, b, roll.criteria, time)
  }

  roll.has_pair(@a, @b)
    and origin <= start
    and guarantees.has_seen(@progress, a, b, roll.criteria)
    and (@lacks_its_start(origin, roll.criteria) and is_first_since_origin
      or not guarantees.are_together(a, b, roll.criteria, start - 1))
}

// The pair hasn't gone past an encounter that's still to be reported.
spec fn Pair.has_missed_nothing(self, position: Position, roll: Roll, tracks: Tracks) -> Bool {
  opaque

  every wanted: Found {
    if wanted.position.a == @a and wanted.position.b == @b and is_real(wanted, roll, tracks) {
      not position.rank() < wanted.position.rank() < @rank()
    }
  }
}

// ## Why it holds

// No encounter that's still to be reported comes before the next step.
proof fn nothing_is_missed(herd: Herd, tracks: Tracks, wanted: Found) {
  require herd.is_true_to(tracks), is_real(wanted, herd.roll, tracks)
  claim herd.pairs.peek() is some(next)
    and not herd.position.rank() < wanted.position.rank() < next.rank()
}

spec fn are_new(pairs: [Pair], origin: Int, roll: Roll) -> Bool {
  every pair in pairs {
    roll.has_pair(pair.a, pair.b)
      and pair.progress.next == origin
      and pair.progress.close_since is none
  }
}

spec fn has_pairs_before(pairs: [Pair], roll: Roll, next_a: Int, next_b: Int) -> Bool {
  every a: Index {
    every b: Index {
      if roll.has_pair(a, b) and (b < next_b or b == next_b and a < next_a) {
        any pair in pairs { pair.a == a and pair.b == b }
      }
    }
  }
}

// A pair can start anywhere before the position.
proof fn a_new_pair_is_true(pair: Pair, position: Position, roll: Roll, tracks: Tracks) {
  spec origin = pair.progress.next

  require roll.has_pair(pair.a, pair.b), pair.progress.close_since is none
  require origin == 0 or origin < position.time

  claim pair.is_true_to(origin, roll, tracks) and pair.has_missed_nothing(position, roll, tracks)
}

// A step passes the end of no encounter but the one that it finds. That one is whole, unless the
// pair lacks its start.
proof fn a_pairs_step_is_exact(
  pair: Pair,
  a: Stretch,
  b: Stretch,
  step: Step,
  origin: Int,
  roll: Roll,
  tracks: Tracks,
) {
  spec (track_a, track_b) = (tracks.at(roll, pair.a), tracks.at(roll, pair.b))
  spec (time, from, until) =
    (pair.progress.next, pair.progress.undecided(), step.progress.undecided())

  require pair.is_true_to(origin, roll, tracks)
  require guarantees.describes(a, track_a, roll.criteria.max_gap, time)
  require guarantees.describes(b, track_b, roll.criteria.max_gap, time)
  require pair.progress.step(a, b, roll.criteria) returns _
  require pair.progress.step(a, b, roll.criteria) == step

  claim time < step.progress.next
  claim if step.progress.apart_since is none {
    from < until
  } else {
    from == until and step.encounter is none
  }

  claim Pair { ..pair, progress: step.progress }.is_true_to(origin, roll, tracks)
  claim every each: Encounter {
    if guarantees.is_encounter(track_a, track_b, roll.criteria, each.first, each.last) {
      not from < each.last + 1 < until
    }
  }

  claim every each: Encounter {
    if not pair.lacks_its_start(origin, roll.criteria) and from < until {
      (step.encounter == each)
        == (guarantees.is_encounter(track_a, track_b, roll.criteria, each.first, each.last)
          and each.last + 1 == from)
    }
  }

  guarantees.a_step_decides(track_a, track_b, roll.criteria, pair.progress, a, b, step)
  prove every each: Encounter {
    if guarantees.is_encounter(track_a, track_b, roll.criteria, each.first, each.last) {
      guarantees.are_close(track_a, track_b, roll.criteria, each.last)
    }
  } by {
    guarantees.an_encounter_begins_and_ends_close(
      track_a, track_b, roll.criteria, each.first, each.last,
    )
  }

  // Once it has gone more than `max_parting` without a close second, nothing earlier matters.
  if every later in origin..until {
    not guarantees.are_close(track_a, track_b, roll.criteria, later)
  } {
    guarantees.is_no_brief_parting(track_a, track_b, roll.criteria, origin, until)
  }

  // A pair that has its start is where a search of its own would be.
  prove pair.lacks_its_start(origin, roll.criteria)
    or guarantees.is_true_to(pair.progress, track_a, track_b, roll.criteria)
}

proof fn a_rewound_pair_is_true(
  pair: Pair,
  rewound: Pair,
  origin: Int,
  earlier: Second,
  position: Position,
  roll: Roll,
  tracks: Tracks,
) {
  require earlier < origin < position.time, rewound == pair.rewound(origin, earlier, roll.criteria)
  require pair.is_true_to(origin, roll, tracks), pair.has_missed_nothing(position, roll, tracks)
  claim rewound.is_true_to(earlier, roll, tracks)
    and rewound.has_missed_nothing(position, roll, tracks)
}

proof fn a_step_keeps_the_line(before: [Pair], moved: Pair, after: [Pair], roll: Roll) {
  require before.size > 0, is_permutation(after, before.with_item_at(0, moved))
  claim if are_in_line(before, roll)
      and is_heap(after, goes_before)
      and moved.a == before[0].a
      and moved.b == before[0].b {
    are_in_line(after, roll)
  }
}

spec fn listed(found: Found?) -> [Found] {
  if found is some(one) { [one] } else { [] }
}

// The pair is next, doesn't have to be rewound, and has been given its animals' stretches.
spec fn Herd.can_step(self, pair: Pair, a: Stretch, b: Stretch, tracks: Tracks) -> Bool {
  @is_true_to(tracks)
    and @next_pair() == pair
    and (pair.rank() <= @position.rank() or not pair.lacks_its_start(@origin, @roll.criteria))
    and guarantees.describes(
      a,
      tracks.at(@roll, pair.a),
      @roll.criteria.max_gap,
      pair.progress.next,
    )
    and guarantees.describes(
      b,
      tracks.at(@roll, pair.b),
      @roll.criteria.max_gap,
      pair.progress.next,
    )
}

proof fn a_step_leads_on(
  before: Herd,
  pair: Pair,
  a: Stretch,
  b: Stretch,
  step: Step,
  after: Herd,
  found: Found?,
  tracks: Tracks,
) {
  spec (roll, origin) = (before.roll, before.origin)
  spec moved = Pair { ..pair, progress: step.progress }
  spec is_new = pair.rank() > before.position.rank() and step.progress.apart_since is none

  require before.can_step(pair, a, b, tracks)
  require pair.progress.step(a, b, roll.criteria) returns _
  require pair.progress.step(a, b, roll.criteria) == step
  require identical(after, Herd { ..before, pairs: after.pairs, position: after.position })
  require are_in_line(after.pairs.items(), roll)
  require every each in after.pairs.items() { each == moved or before.pairs.items().has(each) }
  require after.position.rank() == if is_new { pair.rank() } else { before.position.rank() }
  require if is_new and step.encounter is some(encounter) {
    found == Found { encounter, position: after.position }
  } else {
    found is none
  }

  claim after.is_true_to(tracks)
    and is_exact(before.position, listed(found), after.position, roll, tracks)

  a_pairs_step_is_exact(pair, a, b, step, origin, roll, tracks)
  prove every each in before.pairs.items() { each.has_missed_nothing(after.position, roll, tracks) }
  prove every wanted: Found {
    if is_real(wanted, roll, tracks) {
      not before.position.rank() < wanted.position.rank() < pair.rank()
    }
  } by {
    nothing_is_missed(before, tracks, wanted)
  }
}
