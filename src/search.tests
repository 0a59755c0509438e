import ./encounters { Criteria }
import ./helpers { fill_in }
import ./model { fix, Move, Question }
import ./state { State }

type Few = Int where 1 <= it <= 4

// Small pages and turns put their edges inside encounters, gaps and legs.
data Pace { page_size: Few, max_steps: Few }

fn add(edit saved: State, animal: Str, readings: [Reading]) {
  _ = saved.upload("ann", animal, readings, Moment.epoch())
}

fn first_marker(saved: State, criteria: Criteria) -> Marker {
  Marker { a: saved.latest_version("ann", "a"), b: saved.latest_version("ann", "b"), criteria }
}

// Every marker that a client could be given, each with the number of encounters that precede it.
data Transcript { encounters: List<Encounter> = [], markers: List<(Size, Marker)> = [] }

fn run(saved: State, from: Marker, pace: Pace) -> Transcript {
  var search = Search(from), transcript = Transcript {}
  while not search.is_finished() {
    turn = search.take_turn(pace.max_steps, (version, start) => {
      saved.page("ann", version, start, pace.page_size)
    })

    for found in turn {
      transcript.encounters.push(found.encounter)
      transcript.markers.push((transcript.encounters.size, found.marker))
    }

    transcript.markers.push((transcript.encounters.size, search.marker))
  }

  transcript
}

// Checks a whole search against the model, and then continues it from each of its markers, after
// both tracks have had every missing second filled in with a reading that's somewhere else.
fn check(a: [Reading], b: [Reading], criteria: Criteria, pace: Pace, later_pace: Pace) {
  var saved = State.new()
  add(edit saved, "a", a)
  add(edit saved, "b", b)
  expected = model.encounters_of(a, b, criteria)
  start = first_marker(saved, criteria)
  whole = run(saved, start, pace)
  expect whole.encounters == expected
  expect run(saved, Marker { ..start, a: start.b, b: start.a }, pace).encounters == expected

  add(edit saved, "a", fill_in(a))
  add(edit saved, "b", fill_in(b))
  for (sent, point) in whole.markers {
    text = point.text()
    complete_before = time_shown(text)
    expect expected[sent..].all(each => each.last >= complete_before)

    restored = marker.parse(text) else panic("a marker reads back")
    expect run(saved, restored, later_pace).encounters == expected[sent..]
  }
}

// The time that a client sees at the start of a marker.
fn time_shown(marker_text: Str) -> Int {
  reading.parse("{marker_text.cut('/').0},0,0")?.time else panic("a marker begins with a time")
}

test "from any marker, a search finds just the rest of the model's encounters" (
  a: [Move; 8],
  b: [Move; 8],
  question: Question,
  pace: Pace,
  later_pace: Pace,
) {
  set_time_limit(120s)
  check(model.track(a), model.track(b), question.criteria(), pace, later_pace)
}

test "an encounter that spans many pages is found once and whole, from any marker" {
  a = List.filled_by(30, i => fix(i * 7, if i == 20 { 50 } else { 0 }))
  b = List.filled_by(50, i => fix(i * 3 + 40, 1))
  criteria = Criteria { distance: 20_000, min_duration: 30, max_gap: 7 }
  expect model.encounters_of(a, b, criteria)
    == [Encounter { first: 40, last: 133 }, Encounter { first: 147, last: 187 }]

  pace = Pace { page_size: each(1, 4), max_steps: each(1, 4) }
  check(a, b, criteria, pace, pace)
}

test "a marker inside a parting stays at the last close second, whether or not they come back" {
  a = List.filled_by(60, time => fix(time, 0))
  b = List.filled_by(60, time => fix(time, if time % 20 < 5 { 0 } else { 50 }))
  criteria = Criteria { distance: 20_000, min_duration: 0, max_gap: 1, max_parting: each(14, 15) }
  expect model.encounters_of(a, b, criteria).size == if criteria.max_parting == 15 { 1 } else { 3 }

  pace = Pace { page_size: 4, max_steps: 1 }
  check(a, b, criteria, pace, pace)
}

test "a search skips the part of one track that's long before the other begins" {
  var saved = State.new()
  add(edit saved, "a", List.filled_by(1_000, time => fix(time, 0)))
  add(edit saved, "b", [fix(998, 0)])
  criteria = Criteria { distance: 0, min_duration: 0, max_gap: 2 }
  transcript = run(saved, first_marker(saved, criteria), Pace { page_size: 4, max_steps: 4 })
  expect transcript.encounters == [Encounter { first: 998, last: 998 }]
  expect transcript.markers.size < 10
}

// A client can forge a marker, and upload readings from anywhere at any time.
test "a search ends from any progress, and only sends encounters that are long enough" (
  a: [Reading; 2],
  b: [Reading; 2],
  criteria: Criteria,
  progress: encounters.Progress,
) {
  var saved = State.new()
  for (animal, track) in [("a", a), ("b", b)] {
    add(edit saved, animal, if track[0].time == track[1].time { track[..1] } else { track[..] })
  }

  var search = Search(Marker { ..first_marker(saved, criteria), progress })
  while not search.is_finished() {
    turn = search.take_turn(1_000, (version, from) => saved.page("ann", version, from, 9))
    for found in turn {
      Encounter { first, last } = found.encounter
      expect 0 <= first <= last - criteria.min_duration and last <= reading.last_second
    }
  }
}
