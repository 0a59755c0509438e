// Encounters that go on through brief partings, in both kinds of search.
import server/scenarios
import ../main { restart_each_way, with_server }
import ./helpers/client { run_search, send, sign_in }
import ./helpers/output { first_marker, last_marker, lines_of, marker_and_roll }
import ./helpers/samples { elks_readings, stays, with_a_and_b }

with scenarios

// The wolf leaves the elk for 120 seconds, for 300, and then for good. The fox leaves it for 369.
fn with_partings(scene: fn()) {
  with_server(() => {
    wolf_near = stays(44.9, "06:00:00 06:10:00 06:12:01 06:20:00 06:25:01 06:27:00")
    wolf_far = stays(44.91, "06:10:01 06:12:00 06:20:01 06:25:00 06:27:01 07:00:00")
    fox = "{stays(44.9, "06:02:00 06:22:00")} {stays(44.9013, "06:12:00")}"
    expect send("tool", "UPLOAD elk {elks_readings}") == "OK 2"
    expect send("tool", "UPLOAD wolf {wolf_near} {wolf_far}") == "OK 12"
    expect send("tool", "UPLOAD fox {fox}") == "OK 3"
    scene()
  })
}

const within_100 = "distance=100 max_gap=3600"

const up_to_369 = "{within_100} min_duration=0 max_parting=369"

const three_meetings: List<Text> = [
  "06:02:00 06:20:00 fox wolf",
  "06:02:00 06:22:00 elk fox",
  "06:00:00 06:27:00 elk wolf",
]

fn elk_and_wolf(words: Str) -> List<Text> {
  run_search("tool", "SEARCH s elk wolf {within_100} {words}")
}

test "a parting that's longer than max_parting ends an encounter, and by default any does" {
  with_partings(() => {
    for words in ["", "max_parting=0", "max_parting=119"] {
      expect elk_and_wolf("min_duration=0 {words}")
        == ["06:00:00 06:10:00", "06:12:01 06:20:00", "06:25:01 06:27:00"]
    }
  })
}

test "each parting is judged alone, and an encounter ends on a close second" {
  with_partings(() => {
    for seconds in [120, 299] {
      expect elk_and_wolf("min_duration=0 max_parting={seconds}")
        == ["06:00:00 06:20:00", "06:25:01 06:27:00"]
    }

    for seconds in [300, 86_400] {
      expect elk_and_wolf("min_duration=0 max_parting={seconds}") == ["06:00:00 06:27:00"]
    }
  })
}

test "min_duration applies to the whole encounter, with its partings" {
  with_partings(() => {
    expect elk_and_wolf("min_duration=1200") == []
    expect elk_and_wolf("min_duration=1200 max_parting=120") == ["06:00:00 06:20:00"]
    expect elk_and_wolf("min_duration=1201 max_parting=120") == []
    expect elk_and_wolf("min_duration=1201 max_parting=300") == ["06:00:00 06:27:00"]
  })
}

test "a parting between readings is measured to the second" {
  with_partings(() => {
    expect run_search("tool", "SEARCH s fox elk max_parting=368 min_duration=0 {within_100}")
      == ["06:02:00 06:08:55", "06:15:05 06:22:00"]
    expect run_search("tool", "SEARCH s fox elk max_parting=369 min_duration=0 {within_100}")
      == ["06:02:00 06:22:00"]
  })
}

test "no max_parting joins two encounters across a gap that's longer than max_gap" {
  with_partings(() => {
    words = "distance=100 max_gap=599 min_duration=0 max_parting=86400"
    expect send("tool", "UPLOAD calf {stays(44.9, "06:02:00 06:22:00")}") == "OK 2"
    expect run_search("tool", "SEARCH s fox calf {words}")
      == ["06:02:00 06:02:00", "06:22:00 06:22:00"]
  })
}

test "a reading that's a second late makes a gap, which only max_gap can allow" {
  with_a_and_b(() => {
    expect send("tool", "UPLOAD a {stays(44.9, "02:00:00")}") == "OK 1"
    expect send("tool", "UPLOAD b {stays(44.9, "02:00:01")}") == "OK 1"
    search = "SEARCH s a b distance=100 min_duration=0"
    expect run_search("tool", "{search} max_gap=3600 max_parting=86400") == ["00:00:00 01:00:00"]
    expect run_search("tool", "{search} max_gap=3601") == ["00:00:00 02:00:00"]
  })
}

test "a herd search allows for partings, with one list or two" {
  with_partings(() => {
    expect run_search("tool", "HERD h wolf,fox,elk {up_to_369}") == three_meetings
    expect run_search("tool", "HERD h wolf fox,elk {up_to_369}")
      == [three_meetings[0], three_meetings[2]]
  })
}

test "after a restart, a continued search keeps its max_parting" {
  with_partings(() => {
    pair = send("tool", "SEARCH s elk wolf {within_100} min_duration=0 max_parting=300")
    herd = send("tool", "HERD h wolf,fox,elk {up_to_369}")
    (first, roll) = marker_and_roll(herd)
    restart_each_way()

    sign_in("later")
    expect run_search("later", "CONTINUE h {first_marker(pair)}") == ["06:00:00 06:27:00"]
    for sent, from in [first] + lines_of(herd, "ENCOUNTER").map(line => last_marker(line)) {
      expect run_search("later", "CONTINUE h {from} {roll}") == three_meetings[sent..]
    }
  })
}

test "a bad max_parting is named, and an unknown or repeated criterion is refused" {
  with_partings(() => {
    request = "{each("SEARCH s elk wolf", "HERD s elk,wolf", "HERD s elk wolf")} {within_100}"
    for value in ["-1", "1.5", "86401", ""] {
      expect send("tool", "{request} min_duration=0 max_parting={value}")
        == "ERR bad_criterion max_parting has to be given once, as 0 to 86400 whole seconds"
    }

    for words in ["max_partng=120", "max_parting=120 max_parting=300", "min_duration=0"] {
      expect send("tool", "{request} min_duration=0 {words}").starts_with("ERR usage ")
    }

    expect send("tool", "{request} max_parting=120").starts_with("ERR bad_criterion min_duration ")
  })
}
