// Searches of one pair.
import tasks
import server/scenarios
import ../main { restart_each_way, with_server }
import ../reading { format_time }
import ./helpers/client { bo_token, receive, run_search, send, sign_in }
import ./helpers/output { encounters_in, first_marker, last_marker, lines_of, marker_and_roll }
import ./helpers/samples {
  at, criteria, flight_search, upload_flights, upload_visits, usual, visit_times, with_a_and_b,
}

with scenarios

// ## Searching

test "a search sends its encounters, and then says that it's done" {
  with_server(() => {
    upload_visits(2)
    output = send("tool", "SEARCH s elk wolf {criteria}")
    expect output.lines().map(line => line.cut('/').0) == [
      "OK 1970-01-01T00:00:00Z",
      "ENCOUNTER s 1970-01-01T00:00:58Z 1970-01-01T00:01:02Z 1970-01-01T00:01:29Z",
      "ENCOUNTER s 1970-01-01T00:02:58Z 1970-01-01T00:03:02Z 1970-01-01T00:03:29Z",
      "DONE s",
    ]
  })
}

test "each criterion is applied" {
  with_server(() => {
    upload_visits(1)
    (words, expected): (Text, List<Text>) = each(
      ("max_gap=60 min_duration=4 distance=50", ["1970-01-01T00:00:58Z 1970-01-01T00:01:02Z"]),
      ("max_gap=60 min_duration=5 distance=50", []),
      ("max_gap=59 min_duration=0 distance=50", ["1970-01-01T00:01:00Z 1970-01-01T00:01:00Z"]),
      ("max_gap=60 min_duration=0 distance=18.6", ["1970-01-01T00:00:59Z 1970-01-01T00:01:01Z"]),
    )
    expect run_search("tool", "SEARCH s wolf elk {words}") == expected
  })
}

test "a search that can't be run is refused, and the connection stays open" {
  with_server(() => {
    upload_visits(1)
    for (request, word) in [
      ("s elk bear {criteria}", "no_track"),
      ("s elk elk {criteria}", "same_animal"),
      ("s/1 elk wolf {criteria}", "bad_name"),
      ("s elk wolf 50 0", "usage"),
      ("s elk wolf distance=-1 min_duration=0 max_gap=60", "bad_criterion distance"),
      ("s elk wolf distance=1000000.001 min_duration=0 max_gap=60", "bad_criterion distance"),
      ("s elk wolf distance=0.0001 min_duration=0 max_gap=60", "bad_criterion distance"),
      ("s elk wolf distance=1 min_duration=-1 max_gap=60", "bad_criterion min_duration"),
      ("s elk wolf distance=1 distance=1 max_gap=60", "bad_criterion min_duration"),
      ("s elk wolf distance=1 min_duration=0 max_gap=0", "bad_criterion max_gap"),
    ] {
      expect send("tool", "SEARCH {request}").starts_with("ERR {word} ")
    }

    sign_in("bo", bo_token)
    expect send("bo", "SEARCH s elk wolf {criteria}").starts_with("ERR no_track ")
  })
}

test "a request with two faults is refused for the one that its command checks first" {
  with_a_and_b(() => {
    pair = first_marker(send("tool", "SEARCH s a b {usual}"))
    (herd, roll) = marker_and_roll(send("tool", "HERD h a,b {usual}"))
    bad_distance = "distance=-1 min_duration=0 max_gap=1"
    for (request, word) in [
      ("SEARCH s/1 a a {usual}", "same_animal"),
      ("HERD s/1 a,a {usual}", "bad_name"),
      ("SEARCH s a yak {bad_distance}", "bad_criterion distance"),
      ("HERD h a,yak {bad_distance}", "bad_criterion distance"),
      ("CONTINUE s/1 {pair[..pair.size - 1]}", "bad_name"),
      ("CONTINUE s/1 {herd[..herd.size - 1]} {roll}", "bad_name"),
    ] {
      expect send("tool", request).starts_with("ERR {word} ")
    }
  })
}

test "searches on one connection take turns, and each needs its own id" {
  with_server(() => {
    upload_visits(1_200)
    requests = ["s elk wolf", "t wolf elk", "t elk wolf"].map(each => "SEARCH {each} {criteria}")
    output = send("tool", requests.join("\n"))
    for id in ["s", "t"] { expect encounters_in(output, id) == visit_times(1_200) }

    before_done = output.cut_text("DONE ").0
    for words in ["PROGRESS s ", "PROGRESS t ", "ERR id_in_use "] {
      expect before_done.contains(words)
    }

    expect output.count("DONE ") == 2
  })
}

// ## Canceling and continuing

test "each line's marker shows a time that covers just the encounters that have been sent" {
  with_server(() => {
    upload_visits(1_200)
    lines = send("tool", "SEARCH s elk wolf {criteria}").lines()
    expect lines.count(line => line.starts_with("PROGRESS ")) >= 2

    var sent = 0
    for line in lines[1..lines.size - 1] {
      if line.starts_with("ENCOUNTER ") { sent += 1 }
      shown = last_marker(line).cut('/').0
      expect format_time(sent * 120 - 58) < shown <= format_time(sent * 120 + 62)
    }

    expect sent == 1_200
  })
}

test "a canceled search sends nothing more, and continues where it stopped" {
  with_server(() => {
    upload_visits(2_400)
    first = send("tool", "SEARCH s elk wolf {criteria}\nCANCEL s")
    reply = first.lines().last() else panic("there's no reply")
    from = reply.strip_prefix("OK ") else panic("the search wasn't canceled")
    expect receive("tool") == ""
    expect send("tool", "CANCEL s").starts_with("ERR no_search ")

    rest = send("tool", "CONTINUE t {from}")
    expect 0 < encounters_in(first, "s").size < 2_400
    expect encounters_in(first, "s") + encounters_in(rest, "t") == visit_times(2_400)
    expect rest.ends_with("DONE t")
  })
}

test "an encounter that's open when a search is canceled is sent once and whole" {
  with_server(() => {
    readings = List.filled_by(3_000, minute => at(minute * 60, 0.0)).join(" ")
    for animal in ["elk", "wolf"] {
      expect send("tool", "UPLOAD {animal} {readings}") == "OK 3000"
    }

    first = send("tool", "SEARCH s elk wolf {criteria}\nCANCEL s")
    from = last_marker(first)
    expect from.starts_with("1970-01-01T16:38:59Z/") and encounters_in(first, "s") == []
    expect run_search("tool", "CONTINUE s {from}") == ["{format_time(0)} {format_time(2_999 * 60)}"]
  })
}

test "after a restart and more uploads, the last marker that arrived gives just the rest" {
  with_server(() => {
    upload_visits(2_400)

    // The client has only some of the output, and drops the line that's cut short.
    first = copy send("tool", "SEARCH s elk wolf {criteria}")[..100_000].cut_last('\n').0
    restart_each_way()

    // This reading makes the last encounter begin sooner.
    sign_in("later")
    expect send("later", "UPLOAD wolf {at(2_399 * 120 + 10, 0.0)}") == "OK 1"

    rest = send("later", "CONTINUE s {last_marker(first)}")
    expect encounters_in(first, "s") + encounters_in(rest, "s") == visit_times(2_400)
    expect run_search("later", "SEARCH s elk wolf {criteria}").last()
      == "{format_time(2_399 * 120 + 10)} {format_time(2_399 * 120 + 62)}"
  })
}

test "a marker is refused if it's damaged, another customer's, or for a deleted track" {
  with_server(() => {
    upload_visits(1)
    from = last_marker(send("tool", "SEARCH s elk wolf {criteria}"))
    expect send("tool", "CONTINUE s {from[1..]}").starts_with("ERR bad_marker ")

    sign_in("bo", bo_token)
    for animal in ["elk", "wolf"] { expect send("bo", "UPLOAD {animal} {at(0, 0.0)}") == "OK 1" }
    expect send("bo", "CONTINUE s {from}").starts_with("ERR stale_marker ")

    expect send("tool", "DELETE wolf") == "OK"
    expect send("tool", "UPLOAD wolf {at(0, 0.0)}") == "OK 1"
    expect send("tool", "CONTINUE s {from}").starts_with("ERR stale_marker ")
  })
}

test "a search fails if its track is deleted, and doesn't pass for complete" {
  with_server(() => {
    upload_visits(2_400)
    output = send("tool", "SEARCH s elk wolf {criteria}\nDELETE wolf")
    expect output.ends_with(
      "FAILED s stale_marker the track of wolf that was being searched is gone"
    )
    found = encounters_in(output, "s")
    expect found == visit_times(found.size)
  })
}

test "a search that races an upload sees all of it or none" {
  with_server(() => {
    upload_visits(1)
    sign_in("uploader")
    (output, _) = simulate(
      only: [],
      () => tasks.all(
        () => send("tool", "SEARCH s elk wolf {criteria}"),
        () => send("uploader", "UPLOAD wolf {at(30, 0.0)} {at(90, 0.0)}"),
      ),
    )
    found = encounters_in(output, "s")
    expect found == visit_times(1) or found == ["{format_time(29)} {format_time(91)}"]
  })
}

test "a connection runs 64 searches at once, and refuses one more" {
  set_time_limit(120s)
  with_server(() => {
    upload_flights()
    requests = List.filled_by(65, i => "SEARCH s{i} {flight_search}")
    output = send("tool", requests.join("\n"))
    expect lines_of(output, "ERR") == ["ERR quota the limit is 64 searches at once"]
    expect output.count("DONE ") == 64
  })
}
