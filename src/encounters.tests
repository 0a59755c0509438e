import ./estimate { Leg }
import ./model { fix, Move, Question }
import ./reading { Reading }

fn stretch_of(track: [Reading], time: Int, max_gap: Gap) -> Stretch {
  from = track.last_where(each => each.time <= time)
  to = track.first_where(each => each.time > time)
  Leg { from, to }.stretch_at(time, max_gap)
}

// Returns the first and last second of each encounter.
fn find(a: [Reading], b: [Reading], criteria: Criteria) -> List<(Int, Int)> {
  var progress = Progress {}, found = List<(Int, Int)>()
  while not progress.is_finished() {
    (time, gap) = (progress.next, criteria.max_gap)
    step = progress.step(stretch_of(a, time, gap), stretch_of(b, time, gap), criteria)
    if step.encounter is some(each) { found.push((each.first, each.last)) }
    progress = step.progress
  }

  found
}

const near = Criteria { distance: 25_000, min_duration: 0, max_gap: 100 }

test "animals that cross between readings meet, though no two readings are near" {
  (east, west) = ([fix(0, 0), fix(100, 100)], [fix(10, 90), fix(90, 10)])
  expect find(east, west, near) == [(49, 51)]
  expect find(east, west, Criteria { ..near, min_duration: 2 }) == [(49, 51)]
  expect find(east, west, Criteria { ..near, min_duration: 3 }) == []
}

test "a gap that's too long in either track ends an encounter" {
  steady = [fix(0, 0), fix(100, 0), fix(200, 0), fix(300, 0)]
  patchy = [fix(0, 0), fix(50, 0), fix(151, 0), fix(251, 0)]
  expect find(steady, patchy, near) == [(0, 50), (151, 251)]
  expect find(patchy, steady, near) == [(0, 50), (151, 251)]
  expect find(steady, patchy, Criteria { ..near, max_gap: 101 }) == [(0, 251)]
}

test "a parting is judged by its whole length, over however many legs" {
  steady = [fix(0, 0), fix(100, 0)]
  roaming = [fix(0, 0), fix(10, 0), fix(11, 50), fix(20, 90), fix(30, 50), fix(31, 0), fix(40, 0)]
  expect find(steady, roaming, Criteria { ..near, max_parting: 19 }) == [(0, 10), (31, 40)]
  expect find(steady, roaming, Criteria { ..near, max_parting: 20 }) == [(0, 40)]
}

test "a second without a position is no parting, alone or inside one" {
  steady = [fix(0, 0), fix(1, 0), fix(2, 0), fix(3, 0), fix(4, 0)]
  patchy = each([fix(0, 0), fix(2, 0)][..], [fix(0, 0), fix(1, 50), fix(3, 50), fix(4, 0)][..])
  end = patchy[patchy.size - 1].time
  lenient = Criteria { ..near, max_gap: 1, max_parting: longest_parting }
  expect find(steady, patchy, lenient) == [(0, 0), (end, end)]
  expect find(patchy, steady, lenient) == [(0, 0), (end, end)]
  expect find(steady, patchy, Criteria { ..lenient, max_gap: 2 }) == [(0, end)]
}

test "a parting that lasts to the end of time isn't part of the encounter" {
  steady = [fix(last_second - 2, 0), fix(last_second, 0)]
  leaving = [fix(last_second - 2, 0), fix(last_second, 100)]
  expect find(steady, leaving, Criteria { ..near, max_parting: longest_parting })
    == [(last_second - 2, last_second - 2)]
}

test "two lone readings meet only if they're in the same second" {
  expect find([fix(5, 0)], [fix(5, 0)], Criteria { ..near, distance: 0 }) == [(5, 5)]
  expect find([fix(5, 0)], [fix(6, 0)], near) == []
  expect find([fix(5, 0)], [], near) == []
}

test "an encounter can last from the first possible second to the last" {
  always_here = [fix(0, 0), fix(last_second, 0)]
  forever_near = Criteria { distance: 0, min_duration: last_second, max_gap: last_second }
  expect find(always_here, always_here, forever_near) == [(0, last_second)]
}

test "the encounters are those that the model finds" (a: [Move], b: [Move], question: Question) {
  (first, second, criteria) = (model.track(a), model.track(b), question.criteria())
  expect find(first, second, criteria)
    == model.encounters_of(first, second, criteria).map(each => (each.first, each.last))
}

test "raising max_parting loses no encounter" (a: [Move; 8], b: [Move; 8], question: Question) {
  (first, second, criteria) = (model.track(a), model.track(b), question.criteria())
  wider =
    find(first, second, Criteria { ..criteria, max_parting: criteria.max_parting + each(1, 9) })
  for (from, to) in find(first, second, criteria) {
    expect wider.any(((start, end)) => start <= from and to <= end)
  }
}

test "anywhere and at any time, swapping the animals changes nothing" (
  a: [Reading; 2],
  b: [Reading; 2],
  criteria: Criteria,
) {
  (first, second) = (a.sorted_by(each => each.time), b.sorted_by(each => each.time))
  expect find(first, second, criteria) == find(second, first, criteria)
}
