// Searches of a whole herd.
import tasks
import server/scenarios
import ../main { restart_each_way, with_server }
import ../reading { format_time }
import ./helpers/client { bo_token, receive, run_search, send, sign_in }
import ./helpers/output { encounters_in, last_marker, lines_of, marker_and_roll }
import ./helpers/samples {
  all_five, at, bears_readings, criteria, elks_readings, five_meetings, flight_search, stays,
  upload_flights, upload_visited_herd, usual, visited_herd, with_a_and_b, with_five_animals,
}

with scenarios

// They're as long as a name can be, and in order.
fn long_names(count: Int) -> List<Text> {
  List.filled_by(count, i => "x".repeat(61) + i.zero_pad(3))
}

// ## Searching

test "a herd search sends every pair's encounters in order, however the animals are named" {
  with_five_animals(() => {
    for names in [all_five, "bear,calf,elk,fox,wolf", "elk,wolf,bear,fox,calf"] {
      expect run_search("tool", "HERD h {names} {usual}") == five_meetings
    }
  })
}

test "with two lists, only the pairs across them are searched" {
  with_five_animals(() => {
    for lists in ["wolf,fox elk,calf", "elk,calf wolf,fox"] {
      expect run_search("tool", "HERD h {lists} {usual}") == five_meetings[..4]
    }

    expect run_search("tool", "HERD h bear calf,elk,fox,wolf {usual}") == []
  })
}

test "a herd search applies the criteria" {
  with_five_animals(() => {
    brief: List<Text> = ["06:25:31 06:30:00 fox wolf"]
    expect run_search("tool", "HERD h {all_five} distance=100 min_duration=0 max_gap=3600")
      == five_meetings[..2] + brief + five_meetings[2..]
    expect run_search("tool", "HERD h {all_five} distance=100 min_duration=0 max_gap=3599")
      == ["06:00:00 06:00:00 calf elk", brief[0], "07:00:00 07:00:00 calf elk"]
  })
}

// The fox is halfway along the goose's leg by latitude, and the hare by distance on the ground.
test "an animal covers a long leg at a steady angle, and not at a steady ground speed" {
  with_server(() => {
    goose = "2026-05-01T00:00:00Z,40,-110 2026-05-02T00:00:00Z,49,-110"
    expect send("tool", "UPLOAD goose {goose}") == "OK 2"
    expect send("tool", "UPLOAD fox 2026-05-01T12:00:00Z,44.5,-110") == "OK 1"
    expect send("tool", "UPLOAD hare 2026-05-01T12:00:00Z,44.5017764,-110") == "OK 1"

    herd = "HERD h goose fox,hare min_duration=0 max_gap=86400"
    for distance in [1, 197] {
      expect run_search("tool", "{herd} distance={distance}") == ["12:00:00 12:00:00 fox goose"]
    }

    expect run_search("tool", "{herd} distance=198")
      == ["12:00:00 12:00:00 fox goose", "12:00:00 12:00:00 goose hare"]
  })
}

test "a herd search that can't be run is refused for the first reason that applies" {
  with_five_animals(() => {
    too_many = long_names(101)
    for (lists, reply) in [
      ("elk,,fox", "bad_name "),
      ("elk,fox,", "bad_name "),
      ("elk,elk fox,e/k", "bad_name "),
      ("e/k", "bad_name "),
      ("elk,fox,elk", "same_animal "),
      ("elk,fox fox,wolf", "same_animal "),
      ("yak elk,elk", "same_animal "),
      ("{too_many.join(",")},elk,elk", "same_animal "),
      ("elk", "usage "),
      ("yak", "usage "),
      ("", "usage "),
      ("elk fox wolf", "usage "),
      ("{too_many.join(",")}", "quota the limit is 100 animals"),
      ("{too_many[..50].join(",")} {too_many[50..].join(",")}", "quota the limit is 100 animals"),
      ("elk,yak,ibex", "no_track there are no readings for yak"),
      ("elk,yak ibex", "no_track there are no readings for yak"),
      ("elk yak,ibex", "no_track there are no readings for yak"),
    ] {
      expect send("tool", "HERD h {lists} {usual}").starts_with("ERR {reply}")
    }

    expect send("tool", "HERD h/1 elk,fox {usual}").starts_with("ERR bad_name ")
    expect send("tool", "HERD h elk,fox distance=1 min_duration=0 max_gap=0")
      .starts_with("ERR bad_criterion max_gap ")

    sign_in("bo", bo_token)
    expect send("bo", "HERD h {all_five} {usual}") == "ERR no_track there are no readings for wolf"
  })
}

test "herd searches share a connection's ids and its 64 searches, and 4 may run at once" {
  set_time_limit(120s)
  with_server(() => {
    upload_flights()
    first: List<Text> = [
      "SEARCH s", "HERD s", "HERD h0", "SEARCH h0", "HERD h1", "HERD h2", "HERD h3", "HERD h4",
    ]
    rest = List.filled_by(60, i => "SEARCH s{i}") + ["HERD h4"]
    requests = (first + rest).map(each => "{each} {flight_search}")
      + ["CANCEL h3", "HERD h4 {flight_search}"]

    output = send("tool", requests.join("\n"))
    expect lines_of(output, "ERR") == [
      "ERR id_in_use a search with that id is running on this connection",
      "ERR id_in_use a search with that id is running on this connection",
      "ERR quota the limit is 4 herd searches at once",
      "ERR quota the limit is 64 searches at once",
      "ERR quota the limit is 64 searches at once",
    ]
    expect output.count("DONE ") == 64 and output.count("DONE h") == 4
  })
}

test "a herd search that races two uploads sees the tracks as they stood at one moment" {
  with_server(() => {
    for animal in ["elk", "fox", "wolf"] {
      expect send("tool", "UPLOAD {animal} {at(0, 0.0)}") == "OK 1"
    }

    expect send("tool", "UPLOAD elk {at(600, 0.0)}") == "OK 1"
    sign_in("uploader")
    (output, _) = simulate(
      only: [],
      () => tasks.all(
        () => send("tool", "HERD h elk fox,wolf {criteria}"),
        () => send("uploader", "UPLOAD fox {at(600, 0.0)}\nUPLOAD wolf {at(600, 0.0)}"),
      ),
    )

    // It can't have the wolf's upload without the fox's, which came first.
    expect output.ends_with("\nDONE h")
    found =
      encounters_in(output, "h").map(each => each.cut_last(' ').1 else panic("it ends with a name"))
    expect ["fox wolf", "fox wolf fox", "fox wolf fox wolf"].has(found.join(" "))
  })
}

// ## Canceling and continuing

test "from each of its markers, a herd search sends the very lines that followed it" {
  with_five_animals(() => {
    output = send("tool", "HERD h {all_five} {usual}")
    (start, roll) = marker_and_roll(output)
    lines = lines_of(output, "ENCOUNTER")
    for sent, from in [start] + lines.map(line => last_marker(line)) {
      rest = send("tool", "CONTINUE h {from} {roll}")
      expect marker_and_roll(rest) == (from, roll)
      expect lines_of(rest, "ENCOUNTER") == lines[sent..] and rest.ends_with("\nDONE h")
    }
  })
}

test "after an upload and a restart, a herd's marker gives the rest, with open encounters whole" {
  with_five_animals(() => {
    output = send("tool", "HERD h {all_five} {usual}")
    (from, roll) = (last_marker(lines_of(output, "ENCOUNTER")[0]), marker_and_roll(output).1)
    expect from.starts_with("2026-05-01T06:30:00Z/")

    expect send("tool", "UPLOAD elk {stays(45.5, "06:30:00")}") == "OK 1"
    restart_each_way()
    sign_in("later")
    expect run_search("later", "CONTINUE h {from} {roll}") == five_meetings[1..]
    expect run_search("later", "HERD h {all_five} {usual}") != five_meetings
  })
}

test "a herd's marker is refused without its own roll, for another customer, or after a delete" {
  with_five_animals(() => {
    output = send("tool", "HERD h {all_five} {usual}")
    (from, roll) = (last_marker(output), marker_and_roll(output).1)
    other_roll = marker_and_roll(send("tool", "HERD h wolf,fox elk,calf {usual}")).1
    pair_marker = last_marker(send("tool", "SEARCH s elk wolf {usual}"))
    for words in [from, "{from} {other_roll}", "{from} {roll[1..]}", "{pair_marker} {roll}"] {
      expect send("tool", "CONTINUE k {words}").starts_with("ERR bad_marker ")
    }

    expect send("tool", "CONTINUE k {from} {roll} {roll}").starts_with("ERR usage ")

    sign_in("bo", bo_token)
    expect send("bo", "CONTINUE k {from} {roll}").starts_with("ERR stale_marker ")

    (animal, readings) = each(("bear", bears_readings), ("elk", elks_readings))
    expect send("tool", "DELETE {animal}") == "OK"
    expect send("tool", "UPLOAD {animal} {readings}") == "OK 2"
    expect send("tool", "CONTINUE k {from} {roll}")
      == "ERR stale_marker the track of {animal} that was being searched is gone"
  })
}

test "a herd's whole marker isn't blamed for a roll that's missing, cut short or another's" {
  with_a_and_b(() => {
    herd = "HERD h a,b min_duration=0 max_gap=3600"
    (from, roll) = marker_and_roll(send("tool", "{herd} distance=100"))
    other_roll = marker_and_roll(send("tool", "{herd} distance=50")).1
    for wrong in ["", roll[..roll.size - 3], other_roll] {
      expect send("tool", "CONTINUE h {from} {wrong}")
        == "ERR bad_marker a herd's marker needs its own roll, whole"
    }

    expect run_search("tool", "CONTINUE h {from} {roll}") == ["00:00:00 01:00:00 a b"]
  })
}

test "100 animals that part in one second come in order, and can be continued from among them" {
  set_time_limit(120s)
  with_server(() => {
    names = long_names(100)
    uploads = names.map(name => "UPLOAD {name} {elks_readings}")
    expect send("tool", uploads.join("\n")).count("OK 2") == 100

    var expected = List<Text>()
    for i, a in names {
      for b in names[i + 1..] { expected.push("06:00:00 07:00:00 {a} {b}") }
    }

    output = send("tool", "HERD h {names.reversed().join(",")} {usual}")
    expect expected.size == 4_950 and encounters_in(output, "h") == expected
    expect output.ends_with("\nDONE h")
    expect output.words().all(word => not word.has('/') or word.size <= 200)

    from = last_marker(lines_of(output, "ENCOUNTER")[1_999])
    expect run_search("tool", "CONTINUE h {from} {marker_and_roll(output).1}") == expected[2_000..]
  })
}

test "a herd search gives what its pairs' searches give, and its markers' times keep up" {
  with_server(() => {
    upload_visited_herd(1_200)
    var expected = List<Text>()
    for pair in ["calf elk", "calf fox", "calf wolf", "elk fox", "elk wolf", "fox wolf"] {
      found = run_search("tool", "SEARCH s {pair} {criteria}")
      expected.append(found.map(times => "{times} {pair}"))
    }

    expected.sort_by(each => each.cut(' ').1 else panic("the last second follows the first"))
    output = send("tool", visited_herd)
    expect encounters_in(output, "h") == expected

    lines = output.lines()
    expect lines.count(line => line.starts_with("PROGRESS ")) >= 2
    ends = [format_time(0)] + expected.map(each => copy each.words().list()[1])
    var sent = 0
    for line in lines[1..lines.size - 1] {
      if line.starts_with("ENCOUNTER ") { sent += 1 }
      shown = last_marker(line).cut('/').0
      expect ends[sent] <= shown and (sent == expected.size or shown <= ends[sent + 1])
    }
  })
}

test "a herd search that's canceled again and again sends each encounter once" {
  with_server(() => {
    upload_visited_herd(1_200)
    whole = send("tool", visited_herd)
    (start, roll) = marker_and_roll(whole)

    var from = start, sent = List<Text>()
    for _ in 0..3 {
      part = send("tool", "CONTINUE h {from} {roll}\nTRACKS\nTRACKS\nTRACKS\nCANCEL h")
      ["OK", marker] = (part.lines().last() else "").words().list() else panic("it had ended")
      expect marker > from
      from = marker
      sent.append(lines_of(part, "ENCOUNTER"))
    }

    expect receive("tool") == ""
    expect sent + lines_of(send("tool", "CONTINUE h {from} {roll}"), "ENCOUNTER")
      == lines_of(whole, "ENCOUNTER")
  })
}

test "continued herd searches count toward the 4, and don't hold up a short search" {
  with_server(() => {
    upload_visited_herd(1_200)
    (from, roll) = marker_and_roll(send("tool", visited_herd))
    requests = List.filled_by(5, i => "CONTINUE h{i} {from} {roll}")
    output = send("tool", "{requests.join("\n")}\nSEARCH s fox calf {criteria}")
    expect lines_of(output, "ERR") == ["ERR quota the limit is 4 herd searches at once"]
    expect lines_of(output, "DONE") == ["DONE s", "DONE h0", "DONE h1", "DONE h2", "DONE h3"]
  })
}

test "a herd search fails if a track is deleted, and doesn't pass for complete" {
  with_server(() => {
    upload_visited_herd(1_200)
    whole = lines_of(send("tool", visited_herd), "ENCOUNTER")
    output = send("tool", "{visited_herd}\nDELETE wolf")
    expect output.ends_with(
      "FAILED h stale_marker the track of wolf that was being searched is gone"
    )
    found = lines_of(output, "ENCOUNTER")
    expect found == whole[..found.size]
  })
}
