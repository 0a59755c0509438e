import bytes
import ./encounters { Criteria }
import ./helpers { fill_between, fill_in }
import ./model { fix, Meeting, Move, Question }
import ./reading { Reading }
import ./state { State }
import ./track_cache { most_stretches_kept }

pub fn size_of_pair() -> Int? {
  bytes.memory_size(Pair { a: 0, b: 1, progress: Progress {} })
}

// Small pages and turns put their edges inside encounters, gaps and legs.
type Few = Int where 1 <= it <= 4
type Pace = single_steps(page_size: Few) | long_turns(page_size: Few)

fn Pace.page_size(self) -> Few {
  match self {
    :single_steps(size) | :long_turns(size) => size
  }
}

// They aren't in order, and one begins with another.
const names: List<Text> = ["fox", "elk-2", "Wolf", "elk"]

fn save(tracks: [List<Reading>]) -> State {
  var saved = State.new()
  for i, track in tracks { _ = saved.upload("ann", names[i], track, Moment.epoch()) }
  saved
}

fn roll_of(saved: State, first: [Text], second: [Text], criteria: Criteria) -> Roll {
  Roll(
    first.map(name => saved.latest_version("ann", name)),
    second.map(name => saved.latest_version("ann", name)),
    criteria,
  )
}

// Every position that a client could be given, each with the number of meetings that precede it.
data Transcript {
  meetings: List<Meeting> = [],
  positions: List<(Size, Position)> = [],
  pages: Map<Text, Int> = Map(),  // how many were read of each track
  reads: Size = 0,                // of either kind
}

fn run(saved: State, roll: Roll, pace: Pace, from: Position = Position {}) -> Transcript {
  var herd = Herd(roll, from, pace.page_size()), transcript = Transcript {}, looks_back = 0
  while not herd.is_finished() {
    turn = herd.take_turn(
      if pace is :single_steps(_) { 1 } else { 1_000 },
      (version, start) => {
        transcript.pages.increment(version.animal)
        saved.page("ann", version, start, pace.page_size())
      },
      (version, time) => {
        looks_back += 1
        saved.last_reading("ann", version, time, pace.page_size())
      },
    )

    for Found { encounter, position } in turn {
      (a, b) = (roll.name(position.a), roll.name(position.b))
      transcript.meetings.push(Meeting { encounter, a, b })
      transcript.positions.push((transcript.meetings.size, position))
    }

    transcript.positions.push((transcript.meetings.size, herd.position))
  }

  transcript.reads = transcript.pages.values().sum() + looks_back
  transcript
}

type Split = Int where 1 <= it <= 4

// Checks a whole search against the model, and then continues it from each of its positions, after
// every missing second has been filled in with a reading that's somewhere else. The animals from
// `split` on are the second list.
fn check(tracks: [List<Reading>], split: Split, criteria: Criteria, pace: Pace, later_pace: Pace) {
  var saved = save(tracks)
  (first, second) = (names[..split], names[split..tracks.size])
  roll = roll_of(saved, first, second, criteria)
  expect roll_of(saved, first.reversed(), second.reversed(), criteria) == roll
  expect second.is_empty() or roll_of(saved, second, first, criteria) == roll

  expected = model.meetings_of(names, tracks, split, criteria)
  whole = run(saved, roll, pace)
  expect whole.meetings == expected

  for i, track in tracks {
    _ = saved.upload("ann", names[i], fill_in(track), Moment.epoch())
  }

  for (sent, position) in Set.of(whole.positions) {
    expect expected[sent..].all(each => each.encounter.last >= position.complete_before())
    expect run(saved, roll, later_pace, position).meetings == expected[sent..]
  }
}

test "from any position, a herd search finds just the rest of the model's encounters, in order" (
  herd: [[Move; 6]; 4],
  split: Split,
  question: Question,
  pace: Pace,
  later_pace: Pace,
) {
  set_time_limit(120s)
  check(herd.map(moves => model.track(moves)), split, question.criteria(), pace, later_pace)
}

test "a herd that has to make way for other searches finds the same encounters" (
  moves: [[Move; 6]; 4],
  question: Question,
  turns_at_each_size: Few,
) {
  (tracks, criteria) = (moves.map(each => model.track(each)), question.criteria())
  saved = save(tracks)
  var herd = Herd(roll_of(saved, names, [], criteria), Position {}, 8)
  var found = List<Encounter>(), turns = 0
  while not herd.is_finished() {
    size = max(8 - turns / turns_at_each_size, 1)
    herd.limit_page_size(size)
    turn = herd.take_turn(
      300,
      (version, start) => saved.page("ann", version, start, size),
      (version, time) => saved.last_reading("ann", version, time, size),
    )

    expect most_stretches_kept(herd.cache) <= size
    found.append(turn.map(each => each.encounter))
    turns += 1
  }

  expect found == model.meetings_of(names, tracks, 4, criteria).map(each => each.encounter)
}

test "a pair that stays together, or a collar that died, holds back nothing" {
  together = List.filled_by(100, time => fix(time, 0))
  visitor = List.filled_by(100, time => fix(time, if time % 10 == 5 { 0 } else { 50 }))
  tracks = [together, together, visitor, [fix(0, 0), fix(1, 0)]]
  criteria = Criteria { distance: 20_000, min_duration: 0, max_gap: 60 }
  check(tracks, 4, criteria, each(:single_steps(1), :long_turns(4)), :long_turns(4))

  saved = save(tracks)
  whole = run(saved, roll_of(saved, names, [], criteria), :single_steps(4))
  expect (whole.positions.map(((_, position)) => position.time)).is_sorted()
  for time in 0..=100 {
    expect whole.positions.any(((_, position)) => position.time == time)
  }
}

test "an encounter that a gap ends comes after one that ended sooner, in a parting" {
  steady = List.filled_by(40, time => fix(time, 0))
  away_until = each(20, 21)
  leaving = List.filled_by(40, time => fix(time, if 5 <= time < away_until { 50 } else { 0 }))
  flickering = List.filled_by(20, i => fix(2 * i, 0))
  criteria = Criteria { distance: 20_000, min_duration: 0, max_gap: 1, max_parting: 15 }
  pace: Pace = each(:single_steps(1), :long_turns(4))
  check([steady, leaving, flickering], 3, criteria, pace, pace)
}

test "a continued herd search goes back through any number of partings" {
  steady = List.filled_by(200, time => fix(time, 0))
  restless = List.filled_by(200, time => fix(time, if time % 10 == 9 { 0 } else { 50 }))
  visitor = List.filled_by(200, time => fix(time, if time % 11 == 0 { 0 } else { 90 }))
  criteria = Criteria { distance: 20_000, min_duration: 0, max_gap: 1, max_parting: 9 }
  expect model.encounters_of(steady, restless, criteria) == [Encounter { first: 9, last: 199 }]
  set_time_limit(120s)
  check([steady, restless, visitor], 3, criteria, :single_steps(4), :long_turns(4))
}

test "each page of a track is read once, for all of its pairs" {
  saved = save(List.filled(4, List.filled_by(100, time => fix(time, 0))))
  criteria = Criteria { distance: 0, min_duration: 0, max_gap: 60 }
  whole = run(saved, roll_of(saved, names, [], criteria), :long_turns(4))
  for name in names { expect whole.pages[name] == 25 }
}

test "partings that an animal has room for don't make it read a page twice" {
  saved = save(List.filled_by(4, i => List.filled_by(100, time => fix(time, time % (i + 2) * 50))))
  criteria = Criteria { distance: 0, min_duration: 0, max_gap: 60, max_parting: 3 }
  whole = run(saved, roll_of(saved, names, [], criteria), :long_turns(4))
  for name in names { expect whole.pages[name] == 25 }
}

test "a parting that's a little too long for that costs each of its animals just one more page" {
  saved = save(
    List.filled_by(
      4,
      i => List.filled_by(100, time => fix(time, if time == 0 { 0 } else { i * 50 })),
    )
  )
  criteria = Criteria { distance: 0, min_duration: 0, max_gap: 60, max_parting: 4 }
  whole = run(saved, roll_of(saved, names, [], criteria), :long_turns(4))
  expect whole.meetings.size == 6
  for name in names { expect whole.pages[name] <= 25 + 3 }
}

test "continuing near the end goes back only over the pairs that have long been together" {
  together = List.filled_by(4_000, time => fix(time, 0))
  visitor = List.filled_by(4_000, time => fix(time, if time % 10 < 5 { 0 } else { 50 }))
  saved = save([together, together, visitor, visitor.map(each => fix(each.time, 100))])
  (max_gap, max_parting) = (each(1, reading.last_second), each(0, 3))
  criteria = Criteria { distance: 20_000, min_duration: 0, max_gap, max_parting }
  roll = roll_of(saved, names, [], criteria)
  whole = run(saved, roll, :long_turns(4))
  (sent, position) = whole.positions.first_where(((_, each)) => each.time >= 3_985)
    else panic("the search gets that far")

  rest = run(saved, roll, :long_turns(4), position)
  expect rest.meetings == whole.meetings[sent..]
  expect rest.meetings.last()?.encounter == Encounter { first: 0, last: 3_999 }
  for name in names[2..] { expect whole.pages[name] == 1_000 and rest.pages[name] < 20 }
}

// A client can forge a marker, and upload readings from anywhere at any time.
test "from any position at all, a herd search finds what the whole one does after it" (
  herd: [[Reading; 2]; 3],
  criteria: Criteria,
  from: Position,
) {
  set_time_limit(120s)
  saved = save(herd.map(track => copy track[..if track[0].time == track[1].time { 1 } else { 2 }]))
  roll = roll_of(saved, names[..3], [], criteria)
  sorted = names[..3].sorted()
  later = run(saved, roll, :long_turns(4)).meetings.filter(each => {
    (a, b) = (sorted.find(each.a) else panic("a name"), sorted.find(each.b) else panic("a name"))
    (each.encounter.last + 1, a, b) > (from.time, from.a, from.b)
  })

  expect run(saved, roll, :long_turns(4), from).meetings == later
}

// ## What later uploads cost

type Period = Int where 1 <= it <= 8
type Time = Int where 0 <= it <= 2_000

// Eight animals have a reading every 50 seconds, and each visits one place every so often.
data Visits { periods: [Period; 8], is_one_against_all: Bool, has_long_gaps: Bool, from: Time }

const last_visit = 2_000
const rows_per_read = 4

fn Visits.track(self, index: Int) -> List<Reading> {
  List.filled_by(last_visit / 50 + 1, n => {
    fix(n * 50, if n % @periods[index] == 0 { 0 } else { 90 * (index + 1) })
  })
}

fn Visits.save(self) -> (State, Roll) {
  var saved = State.new(), versions = List<Version>()
  for i in 0..@periods.size {
    _ = saved.upload("ann", "a{i}", @track(i), Moment.epoch())
    versions.push(saved.latest_version("ann", "a{i}"))
  }

  max_gap = if @has_long_gaps { reading.last_second } else { 50 }
  criteria = Criteria { distance: 20_000, min_duration: 0, max_gap, max_parting: 400 }
  split = if @is_one_against_all { 1 } else { 8 }
  (saved, Roll(versions[..split], versions[split..], criteria))
}

fn Visits.upload_later(self, edit saved: State, index: Int, from: Second, until: Second) {
  _ = saved.upload("ann", "a{index}", fill_between(@track(index), from, until), Moment.epoch())
}

fn Visits.run(self, saved: State, roll: Roll) -> Transcript {
  run(saved, roll, :long_turns(rows_per_read), Position { time: @from })
}

test "newer readings make no difference to how much a continued herd search reads" (
  visits: Visits,
) {
  set_time_limit(120s)
  var (saved, roll) = visits.save()
  before = visits.run(saved, roll)
  for i in 0..8 {
    visits.upload_later(edit saved, i, last_visit + 1, last_visit + 200)
  }

  after = visits.run(saved, roll)
  expect after.reads == before.reads and after.meetings == before.meetings
}

test "a continued herd search goes over a filled-in track about once, however many its pairs" (
  visits: Visits,
  filled: Period,
) {
  set_time_limit(120s)
  var (saved, roll) = visits.save()
  before = visits.run(saved, roll)
  visits.upload_later(edit saved, filled - 1, 0, last_visit)
  after = visits.run(saved, roll)
  expect after.meetings == before.meetings

  // Going back for the starts of open encounters covers part of it again.
  passes = if visits.from == 0 { 1 } else { 3 }
  expect after.reads <= before.reads + passes * last_visit / rows_per_read
}

test "a roll from before saved/0007, which lacks `ends_by`, costs one pass over newer rows" (
  visits: Visits,
) {
  set_time_limit(120s)
  var (saved, roll) = visits.save()
  for edit member in roll.members { member.version.ends_by = reading.last_second }
  before = visits.run(saved, roll)
  for i in 0..8 {
    visits.upload_later(edit saved, i, last_visit + 1, last_visit + 201)
  }

  after = visits.run(saved, roll)
  expect after.meetings == before.meetings

  passes = if visits.from == 0 { 1 } else { 3 }
  expect after.reads <= before.reads + passes * 8 * (200 / rows_per_read + 1)
}

test "continuing near the end doesn't go over the start of a track that has been filled in" {
  tracks = List.filled_by(2, i => List.filled_by(41, n => fix(n * 50, 90 * i)))
  var saved = save(tracks)
  criteria = Criteria { distance: 20_000, min_duration: 0, max_gap: each(50, reading.last_second) }
  roll = roll_of(saved, names[..2], [], criteria)
  _ = saved.upload("ann", names[0], fill_between(tracks[0], 0, 2_000), Moment.epoch())

  // It goes back to the last reading, and then forward from there.
  expect run(saved, roll, :long_turns(4), Position { time: 1_990 }).reads < 2 * 50 / 4 + 10
}
