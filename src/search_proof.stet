// What the claims about a turn mean, and why they hold. Nothing here is built into the server.
part of search

// ## What a turn promises

// The tracks that a marker's two versions stand for.
pub spec data Tracks { a: Places, b: Places }

// It's safe to go on from this marker.
pub spec fn is_true_marker(marker: Marker, tracks: Tracks) -> Bool {
  guarantees.is_true_to(marker.progress, tracks.a, tracks.b, marker.criteria)
}

// Each page that has been fetched for one of the marker's versions was a true page of that track.
spec fn pages_are_from(marker: Marker, tracks: Tracks) -> Bool {
  every fetch(version, from, _) returned page {
    (version != marker.a or guarantees.is_page_of(page, tracks.a, from))
      and (version != marker.b or guarantees.is_page_of(page, tracks.b, from))
  }
}

// `to` is a place in the same search as `from`, and is safe to go on from. `found` has each
// encounter that ended between the two exactly once, and nothing else.
pub spec fn leads_to(from: Marker, found: [Found], to: Marker, tracks: Tracks) -> Bool {
  opaque

  to.a == from.a
    and to.b == from.b
    and to.criteria == from.criteria
    and from.progress.undecided() <= to.progress.undecided()
    and is_true_marker(to, tracks)
    and every wanted: Encounter {
      count_of(found, wanted) == times_due(wanted, from, to, tracks)
    }
}

pub spec fn count_of(found: [Found], wanted: Encounter) -> Int {
  found.count(each => each.encounter == wanted)
}

spec fn times_due(wanted: Encounter, from: Marker, to: Marker, tracks: Tracks) -> Int {
  is_real = guarantees.is_encounter(tracks.a, tracks.b, from.criteria, wanted.first, wanted.last)
  if is_real and from.progress.undecided() <= wanted.last + 1 < to.progress.undecided() {
    1
  } else {
    0
  }
}

// That holds of the last marker, and of the marker beside each encounter.
pub spec fn is_exact(from: Marker, found: [Found], to: Marker, tracks: Tracks) -> Bool {
  opaque

  leads_to(from, found, to, tracks)
    and every i in 0..found.size { leads_to(from, found[..i + 1], found[i].marker, tracks) }
}

// This has an upper limit, so a search ends if every turn raises it.
pub spec fn Search.work_done(self) -> Int {
  claim result <= 5 * end_of_time

  @marker.progress.next + @a.work_done() + @b.work_done()
}

// ## What a client can rely on
// In these, `found` is all that a search has sent since it began, over any number of turns and
// continuations. `stays_exact` joins those up.

// At any marker, each encounter that ended before the time that it shows has been sent.
pub proof fn a_markers_time_is_true(
  start: Marker,
  found: [Found],
  to: Marker,
  tracks: Tracks,
  wanted: Encounter,
) {
  require start.progress == Progress {}, is_exact(start, found, to, tracks)
  require guarantees.is_encounter(tracks.a, tracks.b, start.criteria, wanted.first, wanted.last)

  claim if wanted.last < to.complete_before() { count_of(found, wanted) == 1 }
  claim every i in 0..found.size {
    if wanted.last < found[i].marker.complete_before() { count_of(found[..i + 1], wanted) == 1 }
  }
}

// A finished search has sent every encounter once, and nothing else.
pub proof fn a_finished_search_is_complete(
  start: Marker,
  found: [Found],
  to: Marker,
  tracks: Tracks,
  wanted: Encounter,
) {
  require start.progress == Progress {}, is_exact(start, found, to, tracks)
  require to.progress.is_finished()

  spec is_real =
    guarantees.is_encounter(tracks.a, tracks.b, start.criteria, wanted.first, wanted.last)
  claim count_of(found, wanted) == if is_real { 1 } else { 0 }

  guarantees.the_end_decides_everything(to.progress, tracks.a, tracks.b, start.criteria)

  // The search has looked at the second after the last that an encounter can have.
  guarantees.an_encounter_is_within_time(
    tracks.a, tracks.b, start.criteria, wanted.first, wanted.last,
  )
}

// A client that lost its connection partway through a turn can go on from its last whole line.
pub proof fn any_line_can_be_the_last(
  from: Marker,
  found: [Found],
  to: Marker,
  tracks: Tracks,
  i: Int,
) {
  require is_exact(from, found, to, tracks), 0 <= i < found.size
  claim is_exact(from, found[..i + 1], found[i].marker, tracks)
  claim is_true_marker(found[i].marker, tracks)
}

// ## Why it holds

proof fn a_step_leads_on(
  from: Marker,
  a: Stretch,
  b: Stretch,
  step: Step,
  to: Marker,
  found: [Found],
  tracks: Tracks,
) {
  require is_true_marker(from, tracks)
  require guarantees.describes(a, tracks.a, from.criteria.max_gap, from.progress.next)
  require guarantees.describes(b, tracks.b, from.criteria.max_gap, from.progress.next)
  require from.progress.step(a, b, from.criteria) returns _
  require from.progress.step(a, b, from.criteria) == step
  require to == Marker { ..from, progress: step.progress }
  require if step.encounter is some(encounter) {
    found == [Found { encounter, marker: to }]
  } else {
    found.size == 0
  }

  claim is_exact(from, found, to, tracks)
    and from.progress.next < to.progress.next
    and is_true_marker(to, tracks)

  prove every wanted: Encounter {
    count_of(found, wanted) == times_due(wanted, from, to, tracks)
  } by {
    guarantees.a_step_is_exact(
      tracks.a, tracks.b, from.criteria, from.progress, a, b, wanted.first, wanted.last,
    )
  }
}

proof fn leads_further(
  from: Marker,
  first: [Found],
  middle: Marker,
  rest: [Found],
  to: Marker,
  tracks: Tracks,
) {
  require leads_to(from, first, middle, tracks), leads_to(middle, rest, to, tracks)
  claim leads_to(from, first + rest, to, tracks)
}

// Going on from a marker, in the next turn or on another day, is as good as never having stopped.
pub proof fn stays_exact(
  from: Marker,
  first: [Found],
  middle: Marker,
  rest: [Found],
  to: Marker,
  tracks: Tracks,
) {
  require is_exact(from, first, middle, tracks), is_exact(middle, rest, to, tracks)
  claim is_exact(from, first + rest, to, tracks)

  spec all = first + rest
  prove every i in 0..all.size { leads_to(from, all[..i + 1], all[i].marker, tracks) } by {
    if i >= first.size {
      spec j = i - first.size
      leads_further(from, first, middle, rest[..j + 1], rest[j].marker, tracks)
    }
  }
}

// ## What the readers hold

pub spec fn Search.is_true_to(self, tracks: Tracks) -> Bool {
  (max_gap, time) = (@marker.criteria.max_gap, @marker.progress.next)
  is_true_marker(@marker, tracks)
    and @a.is_true_to(tracks.a, max_gap, time)
    and @b.is_true_to(tracks.b, max_gap, time)
}
