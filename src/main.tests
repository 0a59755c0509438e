// These tests run the real main on a simulated network, disk and clock.
import sim
import tasks
import server/scenarios {
  checkpoint, close, main_host, move_clock, power_loss, send_sigterm, set_disk_fault, start, wait,
  write_bytes, write_bytes_until, write_file,
}
import ./reading { format_time }
import ./scenes/helpers/client {
  ann_token, ask, bo_token, connect, connect_from, guesser, read_to_the_end, receive, run_search,
  send, sign_in,
}
import ./scenes/helpers/output {
  encounters_in, first_marker, last_marker, lines_of, marker_and_roll,
}
import ./scenes/helpers/samples {
  all_five, at, bears_readings, criteria, elks_readings, five_meetings, flight_search, stays,
  upload_flights, upload_seconds, upload_visited_herd, upload_visits, usual, visit_times,
  visited_herd, with_five_animals,
}

with scenarios

const ann_and_bo = "ann:{ann_token},bo:{bo_token}"

fn settings(tokens: Str = ann_and_bo) -> List<Text> {
  ["--listen", "127.0.0.1:8090", "TOKENS={tokens}"]
}

// Starts the server, and signs in as Ann on the connection "tool".
pub fn with_server(scene: fn()) {
  scenarios.run(main, settings: settings(), () => {
    sign_in("tool")
    scene()
  })
}

// The test runs once with a power loss, and once with a shutdown.
pub fn restart_each_way() {
  if each(true, false) { power_loss() } else { send_sigterm() }
  start([])
}

// ## Customers

test "each customer has their own tracks, even under the same name" {
  with_server(() => {
    sign_in("bo", bo_token)
    expect send("tool", "UPLOAD wolf {at(0, 1.0)}") == "OK 1"
    expect send("tool", "UPLOAD elk {at(0, 1.0)} {at(60, 1.0)}") == "OK 2"
    expect send("bo", "TRACKS") == "OK 0"
    expect send("bo", "DELETE elk") == "ERR no_track there are no readings for elk"

    expect send("bo", "UPLOAD elk {at(0, 2.0)}") == "OK 1"
    expect send("bo", "TRACKS") == "OK 1\nTRACK elk 1"
    expect send("tool", "TRACKS") == "OK 2\nTRACK elk 2\nTRACK wolf 1"
  })
}

// ## Herd searches

test "a herd search sends every pair's encounters in order, however the animals are named" {
  with_five_animals(() => {
    for names in [all_five, "bear,calf,elk,fox,wolf", "elk,wolf,bear,fox,calf"] {
      expect run_search("tool", "HERD h {names} {usual}") == five_meetings
    }
  })
}

test "with two lists, only the pairs across them are searched" {
  with_five_animals(() => {
    for lists in ["wolf,fox elk,calf", "elk,calf wolf,fox"] {
      expect run_search("tool", "HERD h {lists} {usual}") == five_meetings[..4]
    }

    expect run_search("tool", "HERD h bear calf,elk,fox,wolf {usual}") == []
  })
}

test "a herd search applies the criteria" {
  with_five_animals(() => {
    brief: List<Text> = ["06:25:31 06:30:00 fox wolf"]
    expect run_search("tool", "HERD h {all_five} distance=100 min_duration=0 max_gap=3600")
      == five_meetings[..2] + brief + five_meetings[2..]
    expect run_search("tool", "HERD h {all_five} distance=100 min_duration=0 max_gap=3599")
      == ["06:00:00 06:00:00 calf elk", brief[0], "07:00:00 07:00:00 calf elk"]
  })
}

// They're as long as a name can be, and in order.
fn long_names(count: Int) -> List<Text> {
  List.filled_by(count, i => "x".repeat(61) + i.zero_pad(3))
}

test "a herd search that can't be run is refused for the first reason that applies" {
  with_five_animals(() => {
    too_many = long_names(101)
    for (lists, reply) in [
      ("elk,,fox", "bad_name "),
      ("elk,fox,", "bad_name "),
      ("elk,elk fox,e/k", "bad_name "),
      ("e/k", "bad_name "),
      ("elk,fox,elk", "same_animal "),
      ("elk,fox fox,wolf", "same_animal "),
      ("yak elk,elk", "same_animal "),
      ("{too_many.join(",")},elk,elk", "same_animal "),
      ("elk", "usage "),
      ("yak", "usage "),
      ("", "usage "),
      ("elk fox wolf", "usage "),
      ("{too_many.join(",")}", "quota the limit is 100 animals"),
      ("{too_many[..50].join(",")} {too_many[50..].join(",")}", "quota the limit is 100 animals"),
      ("elk,yak,ibex", "no_track there are no readings for yak"),
      ("elk,yak ibex", "no_track there are no readings for yak"),
      ("elk yak,ibex", "no_track there are no readings for yak"),
    ] {
      expect send("tool", "HERD h {lists} {usual}").starts_with("ERR {reply}")
    }

    expect send("tool", "HERD h/1 elk,fox {usual}").starts_with("ERR bad_name ")
    expect send("tool", "HERD h elk,fox distance=1 min_duration=0 max_gap=0")
      .starts_with("ERR bad_criterion max_gap ")

    sign_in("bo", bo_token)
    expect send("bo", "HERD h {all_five} {usual}") == "ERR no_track there are no readings for wolf"
  })
}

test "herd searches share a connection's ids and its 64 searches, and 4 may run at once" {
  set_time_limit(120s)
  with_server(() => {
    upload_flights()
    first: List<Text> = [
      "SEARCH s", "HERD s", "HERD h0", "SEARCH h0", "HERD h1", "HERD h2", "HERD h3", "HERD h4",
    ]
    rest = List.filled_by(60, i => "SEARCH s{i}") + ["HERD h4"]
    requests = (first + rest).map(each => "{each} {flight_search}")
      + ["CANCEL h3", "HERD h4 {flight_search}"]

    output = send("tool", requests.join("\n"))
    expect lines_of(output, "ERR") == [
      "ERR id_in_use a search with that id is running on this connection",
      "ERR id_in_use a search with that id is running on this connection",
      "ERR quota the limit is 4 herd searches at once",
      "ERR quota the limit is 64 searches at once",
      "ERR quota the limit is 64 searches at once",
    ]
    expect output.count("DONE ") == 64 and output.count("DONE h") == 4
  })
}

test "a herd search that races two uploads sees the tracks as they stood at one moment" {
  with_server(() => {
    for animal in ["elk", "fox", "wolf"] {
      expect send("tool", "UPLOAD {animal} {at(0, 0.0)}") == "OK 1"
    }

    expect send("tool", "UPLOAD elk {at(600, 0.0)}") == "OK 1"
    sign_in("uploader")
    (output, _) = simulate(
      only: [],
      () => tasks.all(
        () => send("tool", "HERD h elk fox,wolf {criteria}"),
        () => send("uploader", "UPLOAD fox {at(600, 0.0)}\nUPLOAD wolf {at(600, 0.0)}"),
      ),
    )

    // It can't have the wolf's upload without the fox's, which came first.
    expect output.ends_with("\nDONE h")
    found =
      encounters_in(output, "h").map(each => each.cut_last(' ').1 else panic("it ends with a name"))
    expect ["fox wolf", "fox wolf fox", "fox wolf fox wolf"].has(found.join(" "))
  })
}

// ## Continuing a herd search

test "from each of its markers, a herd search sends the very lines that followed it" {
  with_five_animals(() => {
    output = send("tool", "HERD h {all_five} {usual}")
    (start, roll) = marker_and_roll(output)
    lines = lines_of(output, "ENCOUNTER")
    for sent, from in [start] + lines.map(line => last_marker(line)) {
      rest = send("tool", "CONTINUE h {from} {roll}")
      expect marker_and_roll(rest) == (from, roll)
      expect lines_of(rest, "ENCOUNTER") == lines[sent..] and rest.ends_with("\nDONE h")
    }
  })
}

test "after an upload and a restart, a herd's marker gives the rest, with open encounters whole" {
  with_five_animals(() => {
    output = send("tool", "HERD h {all_five} {usual}")
    (from, roll) = (last_marker(lines_of(output, "ENCOUNTER")[0]), marker_and_roll(output).1)
    expect from.starts_with("2026-05-01T06:30:00Z/")

    expect send("tool", "UPLOAD elk {stays(45.5, "06:30:00")}") == "OK 1"
    restart_each_way()
    sign_in("later")
    expect run_search("later", "CONTINUE h {from} {roll}") == five_meetings[1..]
    expect run_search("later", "HERD h {all_five} {usual}") != five_meetings
  })
}

test "a herd's marker is refused without its own roll, for another customer, or after a delete" {
  with_five_animals(() => {
    output = send("tool", "HERD h {all_five} {usual}")
    (from, roll) = (last_marker(output), marker_and_roll(output).1)
    other_roll = marker_and_roll(send("tool", "HERD h wolf,fox elk,calf {usual}")).1
    pair_marker = last_marker(send("tool", "SEARCH s elk wolf {usual}"))
    for words in [from, "{from} {other_roll}", "{from} {roll[1..]}", "{pair_marker} {roll}"] {
      expect send("tool", "CONTINUE k {words}").starts_with("ERR bad_marker ")
    }

    expect send("tool", "CONTINUE k {from} {roll} {roll}").starts_with("ERR usage ")

    sign_in("bo", bo_token)
    expect send("bo", "CONTINUE k {from} {roll}").starts_with("ERR stale_marker ")

    (animal, readings) = each(("bear", bears_readings), ("elk", elks_readings))
    expect send("tool", "DELETE {animal}") == "OK"
    expect send("tool", "UPLOAD {animal} {readings}") == "OK 2"
    expect send("tool", "CONTINUE k {from} {roll}")
      == "ERR stale_marker the track of {animal} that was being searched is gone"
  })
}

test "a herd's whole marker isn't blamed for a roll that's missing, cut short or another's" {
  with_server(() => {
    readings = stays(44.9, "00:00:00 01:00:00")
    for animal in ["a", "b"] { expect send("tool", "UPLOAD {animal} {readings}") == "OK 2" }

    herd = "HERD h a,b min_duration=0 max_gap=3600"
    (from, roll) = marker_and_roll(send("tool", "{herd} distance=100"))
    other_roll = marker_and_roll(send("tool", "{herd} distance=50")).1
    for wrong in ["", roll[..roll.size - 3], other_roll] {
      expect send("tool", "CONTINUE h {from} {wrong}")
        == "ERR bad_marker a herd's marker needs its own roll, whole"
    }

    expect run_search("tool", "CONTINUE h {from} {roll}") == ["00:00:00 01:00:00 a b"]
  })
}

test "100 animals that part in one second come in order, and can be continued from among them" {
  set_time_limit(120s)
  with_server(() => {
    names = long_names(100)
    uploads = names.map(name => "UPLOAD {name} {elks_readings}")
    expect send("tool", uploads.join("\n")).count("OK 2") == 100

    var expected = List<Text>()
    for i, a in names {
      for b in names[i + 1..] { expected.push("06:00:00 07:00:00 {a} {b}") }
    }

    output = send("tool", "HERD h {names.reversed().join(",")} {usual}")
    expect expected.size == 4_950 and encounters_in(output, "h") == expected
    expect output.ends_with("\nDONE h")
    expect output.words().all(word => not word.has('/') or word.size <= 200)

    from = last_marker(lines_of(output, "ENCOUNTER")[1_999])
    expect run_search("tool", "CONTINUE h {from} {marker_and_roll(output).1}") == expected[2_000..]
  })
}

test "a herd search gives what its pairs' searches give, and its markers' times keep up" {
  with_server(() => {
    upload_visited_herd(1_200)
    var expected = List<Text>()
    for pair in ["calf elk", "calf fox", "calf wolf", "elk fox", "elk wolf", "fox wolf"] {
      found = run_search("tool", "SEARCH s {pair} {criteria}")
      expected.append(found.map(times => "{times} {pair}"))
    }

    expected.sort_by(each => each.cut(' ').1 else panic("the last second follows the first"))
    output = send("tool", visited_herd)
    expect encounters_in(output, "h") == expected

    lines = output.lines()
    expect lines.count(line => line.starts_with("PROGRESS ")) >= 2
    ends = [format_time(0)] + expected.map(each => copy each.words().list()[1])
    var sent = 0
    for line in lines[1..lines.size - 1] {
      if line.starts_with("ENCOUNTER ") { sent += 1 }
      shown = last_marker(line).cut('/').0
      expect ends[sent] <= shown and (sent == expected.size or shown <= ends[sent + 1])
    }
  })
}

test "a herd search that's canceled again and again sends each encounter once" {
  with_server(() => {
    upload_visited_herd(1_200)
    whole = send("tool", visited_herd)
    (start, roll) = marker_and_roll(whole)

    var from = start, sent = List<Text>()
    for _ in 0..3 {
      part = send("tool", "CONTINUE h {from} {roll}\nTRACKS\nTRACKS\nTRACKS\nCANCEL h")
      ["OK", marker] = (part.lines().last() else "").words().list() else panic("it had ended")
      expect marker > from
      from = marker
      sent.append(lines_of(part, "ENCOUNTER"))
    }

    expect receive("tool") == ""
    expect sent + lines_of(send("tool", "CONTINUE h {from} {roll}"), "ENCOUNTER")
      == lines_of(whole, "ENCOUNTER")
  })
}

test "continued herd searches count toward the 4, and don't hold up a short search" {
  with_server(() => {
    upload_visited_herd(1_200)
    (from, roll) = marker_and_roll(send("tool", visited_herd))
    requests = List.filled_by(5, i => "CONTINUE h{i} {from} {roll}")
    output = send("tool", "{requests.join("\n")}\nSEARCH s fox calf {criteria}")
    expect lines_of(output, "ERR") == ["ERR quota the limit is 4 herd searches at once"]
    expect lines_of(output, "DONE") == ["DONE s", "DONE h0", "DONE h1", "DONE h2", "DONE h3"]
  })
}

test "a herd search fails if a track is deleted, and doesn't pass for complete" {
  with_server(() => {
    upload_visited_herd(1_200)
    whole = lines_of(send("tool", visited_herd), "ENCOUNTER")
    output = send("tool", "{visited_herd}\nDELETE wolf")
    expect output.ends_with(
      "FAILED h stale_marker the track of wolf that was being searched is gone"
    )
    found = lines_of(output, "ENCOUNTER")
    expect found == whole[..found.size]
  })
}

// ## Restoring a backup

// Backs the data up, runs `lose`, and restores the backup. Each start has a connection of its own:
// "lost" during `lose`, and "restored" afterwards.
fn restore_after(lose: fn() -> Text) -> Text {
  send_sigterm()
  backup = main_host().edit_disk(disk => copy disk.files)
  start([])
  sign_in("lost")
  output = lose()

  send_sigterm()
  main_host().edit_disk(disk => { disk.files = backup })
  start([])
  sign_in("restored")
  output
}

test "after a restore, a marker is refused if its upload was lost, and works if it was kept" {
  with_server(() => {
    upload_wolf = "UPLOAD wolf {at(0, 0.0)} {at(60, 0.0)}"
    expect send("tool", "UPLOAD elk {at(0, 0.0)} {at(60, 0.0)} {at(120, 0.0)}") == "OK 3"
    expect send("tool", upload_wolf) == "OK 2"
    kept = first_marker(send("tool", "SEARCH s elk wolf {criteria}"))

    output = restore_after(() => {
      expect send("lost", "UPLOAD wolf {at(120, 0.0)}") == "OK 1"
      send("lost", "SEARCH s elk wolf {criteria}")
    })

    expect encounters_in(output, "s") == ["{format_time(0)} {format_time(120)}"]
    lost = first_marker(output)

    // The tool sends its readings again, and then some new ones.
    for (upload, reply) in [(upload_wolf, "OK 0"), ("UPLOAD wolf {at(600, 0.0)}", "OK 1")] {
      expect send("restored", upload) == reply
      expect send("restored", "CONTINUE s {lost}").starts_with("ERR stale_marker ")
      expect run_search("restored", "CONTINUE s {kept}") == ["{format_time(0)} {format_time(60)}"]
    }
  })
}

test "after a restore, a herd's marker is refused for the animal whose upload was lost" {
  with_five_animals(() => {
    (kept, kept_roll) = marker_and_roll(send("tool", "HERD h {all_five} {usual}"))
    late_upload = "UPLOAD fox {stays(44.9, "06:40:00")}"
    output = restore_after(() => {
      expect send("lost", late_upload) == "OK 1"
      send("lost", "HERD h {all_five} {usual}")
    })

    expect send("restored", late_upload) == "OK 1"
    expect send("restored", "CONTINUE h {last_marker(output)} {marker_and_roll(output).1}")
      == "ERR stale_marker the track of fox that was being searched is gone"
    expect run_search("restored", "CONTINUE h {kept} {kept_roll}") == five_meetings
  })
}

// ## What one customer can learn of another

type Animal = elk | wolf
type Small = Int where 0 <= it <= 3

// `resume` continues from the latest marker that was sent to Ann, or to Bo.
type Action =
  | upload(Animal, minute: Small, place: Small)
  | delete(Animal)
  | list
  | search
  | herd
  | resume(is_anns: Bool)

// The clock is set before each step, so it often stands still or goes back.
data Step { is_anns: Bool, action: Action, tick: Small }

// A marker has the time at which its tracks were begun. A simulated request may arrive a
// millisecond late, so these tests give the server a clock that only shows seconds.
data WholeSeconds {}

WholeSeconds is Clock {
  fn now(self) -> Moment { Moment.from_seconds(Clock.now().seconds()) }
  forward monotonic, monotonic_micros
}

fn main_in_whole_seconds() -> u8 {
  with Clock = WholeSeconds {} { main() }
}

fn with_ann_and_bo(scene: fn()) {
  scenarios.run(main_in_whole_seconds, settings: settings(), () => {
    sign_in("tool")
    sign_in("bo", bo_token)
    scene()
  })
}

fn send_at(tick: Small, connection: Str, request: Str) -> Text {
  move_clock(Duration.from_ms(1_900_000_000_500 + tick * 30_000 - checkpoint().at))
  send(connection, request)
}

// Takes the steps, and then only Bo's on a new server. He has to be sent the very same bytes.
fn check_bo_learns_nothing(steps: [Step]) {
  var bos_exchanges = List<(Small, Text, Text)>()
  with_ann_and_bo(() => {
    var markers: List<Text> = ["none", "none"]
    for Step { is_anns, action, tick } in steps {
      request: Text = match action {
        :upload(animal, minute, place) =>
          "UPLOAD {animal.name} {at(minute * 60, F64(place) / 5_000.0)}"
        :delete(animal) => "DELETE {animal.name}"
        :list => "TRACKS"
        :search => "SEARCH s elk wolf {criteria}"
        :herd => "HERD s elk,wolf {criteria}"
        :resume(from_ann) => "CONTINUE s {markers[if from_ann { 0 } else { 1 }]}"
      }

      reply = send_at(tick, if is_anns { "tool" } else { "bo" }, request)
      if reply.has('/') {
        roll = reply.lines()[0].words().get(2) else ""
        markers[if is_anns { 0 } else { 1 }] = "{last_marker(reply)} {roll}"
      }

      if not is_anns { bos_exchanges.push((tick, request, reply)) }
    }
  })

  with_ann_and_bo(() => {
    for (tick, request, reply) in bos_exchanges { expect send_at(tick, "bo", request) == reply }
  })
}

// Gives the customer two animals that meet, and a marker.
fn first_steps(is_anns: Bool, tick: Small) -> List<Step> {
  actions: List<Action> = [:upload(:elk, 1, 0), :upload(:wolf, 1, 1), :search]
  actions.map(action => Step { is_anns, action, tick })
}

test "Bo's markers don't show whether Ann has added a track" {
  check_bo_learns_nothing(first_steps(true, each(0, 1, 2)) + first_steps(false, 1))
}

test "whatever Ann does, Bo is sent the same bytes" (steps: [Step; 16]) {
  set_time_limit(120s)
  last: List<Action> = [:list, :search, :herd, :resume(true)]
  check_bo_learns_nothing(
    first_steps(true, 1)
      + first_steps(false, 1)
      + steps
      + last.map(action => Step { is_anns: false, action, tick: 1 })
  )
}

// ## A disk that can't be read

fn move_visits_to_disk(visits: Int) {
  upload_visits(visits)
  move_to_disk()
}

// Signs in on "later", once all that has been uploaded is only in the store's files.
fn move_to_disk() {
  start([])
  wait(1m)
  start([])
  sign_in("later")
}

// The store tries a read twice, and then gives up by panicking.
fn fail_the_next_read() {
  sim.allow_panics(1)
  for _ in 0..2 { Disk.read_at_yielding.answer_next(:failed(:other)) }
}

// Flips a bit part of the way through the file of readings. Doing that again repairs it.
fn flip_a_bit(percent: Int) {
  main_host().edit_disk(disk => {
    [name] = disk.files.keys().filter(name => name.ends_with(".table")) else panic("one file")
    at = disk.files[name].size * percent / 100
    disk.files[name][at] ^= 1
  })
}

test "a search that can't read a track fails, and its last marker gives exactly the rest" {
  set_time_limit(120s)
  with_server(() => {
    move_visits_to_disk(2_400)
    places = [15, 45, 70, 75]
    sim.allow_panics(places.size)

    var failures_partway = 0
    for place in places {
      start([])  // This empties the cache.
      tool = "tool-{place}"
      sign_in(tool)
      flip_a_bit(place)
      first = send(tool, "SEARCH s elk wolf {criteria}")
      expect first.ends_with("\nFAILED s unavailable continue from the last marker later")
      if 0 < encounters_in(first, "s").size < 2_400 { failures_partway += 1 }

      flip_a_bit(place)
      rest = send(tool, "CONTINUE s {last_marker(first)}")
      expect encounters_in(first, "s") + encounters_in(rest, "s") == visit_times(2_400)
      expect rest.ends_with("DONE s")
    }

    expect failures_partway >= 2
  })
}

test "a search that can't read where a track ends is refused, and can be sent again" {
  with_server(() => {
    move_visits_to_disk(2_400)
    sim.allow_panics(1)
    flip_a_bit(80)  // These are the last readings. The rest is the index, which a start has read.
    expect send("later", "SEARCH s elk wolf {criteria}") == "ERR unavailable try again later"

    flip_a_bit(80)
    expect run_search("later", "SEARCH s elk wolf {criteria}") == visit_times(2_400)
  })
}

test "a herd search that can't read a track fails, and its last marker gives exactly the rest" {
  set_time_limit(120s)
  with_server(() => {
    upload_visited_herd(2_400)
    whole = lines_of(send("tool", visited_herd), "ENCOUNTER")
    move_to_disk()

    sim.allow_panics(1)
    flip_a_bit(20)  // This is past the first pages of the elk, whose readings come first.
    first = send("later", visited_herd)
    expect first.ends_with("\nFAILED h unavailable continue from the last marker later")
    expect 0 < lines_of(first, "ENCOUNTER").size < whole.size

    flip_a_bit(20)
    rest = send("later", "CONTINUE h {last_marker(first)} {marker_and_roll(first).1}")
    expect lines_of(first, "ENCOUNTER") + lines_of(rest, "ENCOUNTER") == whole
  })
}

test "an upload that can't read its track is refused, and the connection stays open" {
  with_server(() => {
    move_visits_to_disk(2_400)
    upload = "UPLOAD elk {at(1, 0.0)} {at(120_000, 0.0)}"
    fail_the_next_read()
    expect send("later", upload) == "ERR unavailable try again later"
    expect send("later", upload) == "OK 1"
  })
}

fn upload_one_by_one(animal: Str) {
  uploads = List.filled_by(1_000, time => "UPLOAD {animal} {at(time, 0.0)}")
  expect send("tool", uploads.join("\n")).count("OK 1") == uploads.size
}

test "a search that can't read its tracks' versions is refused, and can be sent again" {
  with_server(() => {
    // A start reads both ends of a table, so these put the elk's and wolf's stamps in the middle.
    upload_one_by_one("fox")
    upload_visits(2_400)
    upload_one_by_one("bear")
    move_to_disk()

    from = last_marker(send("later", "SEARCH s elk wolf {criteria}"))
    request = each("SEARCH s elk wolf {criteria}", "CONTINUE s {from}")
    start([])  // This empties the cache.
    sign_in("again")

    fail_the_next_read()
    expect send("again", request) == "ERR unavailable try again later"
    expect send("again", request).ends_with("DONE s")
  })
}

test "a sweep that can't read a deleted track is tried again, and doesn't end the server" {
  with_server(() => {
    move_visits_to_disk(2_400)
    since = checkpoint()
    fail_the_next_read()
    expect send("later", "DELETE elk") == "OK"

    wait(1m)
    expect since.was_logged("can't remove a deleted track's readings yet")
    expect since.was_logged("the readings of deleted tracks have been removed")
    expect send("later", "TRACKS") == "OK 1\nTRACK wolf 4801"
  })
}

// ## Sharing the connections

// Room for 8 connections is what STET_MEMORY=256M gives the built server.
fn main_with_limits(room: Int = 8, quota: Quota = Quota {}) -> u8 {
  slots = room * talk.slots_per_place
  run(listener.Options { ..talk.options, max_connections: slots }, quota) catch _ { return 1 }
  0
}

test "the only customer may have every connection, even with two tokens" {
  tokens = each("ann:{ann_token}", "ann:{ann_token},ann:{bo_token}")
  with_room_for(8, tokens, () => {
    for i in 0..8 { sign_in("ann-{i}") }
    expect send("ninth", "AUTH {ann_token}") == "BYE full"
  })
}

fn with_room_for(room: Int, tokens: Str = ann_and_bo, scene: fn()) {
  scenarios.run(() => main_with_limits(room), settings: settings(tokens), scene)
}

const over_4 = "ERR quota the limit is 4 connections"

test "a customer gets half of the connections, and the rest are left for the others" {
  (room, limit) = each((8, 4), (7, 3), (3, 1), (2, 1))
  with_room_for(room, () => {
    for i in 0..limit { sign_in("ann-{i}") }
    reply = write_bytes("extra", "AUTH {ann_token}\nUPLOAD elk {at(0, 1.0)}\n", 1s)
    expect reply.bytes() == "ERR quota the limit is {limit} connections\n" and reply.is_closed()

    close("extra")
    sign_in("bo", bo_token)
    for i in 0..limit { expect send("ann-{i}", "TRACKS") == "OK 0" }
  })
}

test "a customer may sign in on a server that has room for just one connection" {
  with_room_for(1, () => sign_in("tool"))
}

test "of 6 sign-ins at once, just 4 succeed" {
  with_room_for(8, () => simulate(only: [], () => {
    replies = tasks.map_index(6, i => send("ann-{i}", "AUTH {ann_token}"))
    expect replies.sorted() == [over_4, over_4, "OK", "OK", "OK", "OK"]
  }))
}

test "a customer's tokens share one limit, and passing it isn't a wrong try" {
  with_room_for(8, "ann:{ann_token},ann:short,bo:{bo_token}", () => {
    for i in 0..4 { sign_in("ann-{i}") }
    for _ in 0..40 { expect ask(connect_from(guesser), "AUTH short") == over_4 }
    expect ask(connect_from(guesser), "AUTH guess").starts_with("ERR unauthorized ")
  })
}

test "refused connections that are left open don't keep another customer out" {
  with_room_for(8, () => {
    for i in 0..4 { sign_in("ann-{i}") }
    for i in 4..32 { expect send("ann-{i}", "AUTH {ann_token}") == over_4 }
    for i in 0..4 { sign_in("bo-{i}", bo_token) }
    expect send("newcomer", "AUTH {bo_token}") == "BYE full"
  })
}

test "a newcomer to a full server is told so, even if it says nothing" {
  with_room_for(2, () => {
    sign_in("tool")
    sign_in("bo", bo_token)
    reply = write_bytes("newcomer", "", 1s)
    expect reply.bytes() == "BYE full\n" and reply.is_closed()
  })
}

test "sign-ins that wait at the limit are refused within a second, and don't keep Bo out" {
  with_room_for(8, () => {
    for i in 0..4 { sign_in("ann-{i}") }
    _ = tasks.map_index(40, i => {
      _ = tasks.sleep(10ms * i)
      (socket, began) = (connect(), Clock.monotonic())
      if i % 10 == 9 {
        expect ask(socket, "AUTH {bo_token}") == "OK"
      } else {
        expect ask(socket, "AUTH {ann_token}") == over_4
      }

      expect Clock.monotonic() - began < 1s
    })
  })
}

// A client can leave 64 KB unread, so these searches last until it reads them.
fn start_searches(socket: net.Conn) {
  requests = List.filled_by(8, i => "SEARCH s{i} elk wolf {criteria}")
  expect ask(socket, requests.join("\n")).starts_with("OK ")
}

type Ending = close | reset | not_a_command | too_long | close_in_a_search | reset_in_a_search

// Gives the server no time to see the connection end.
fn end(take socket: net.Conn, ending: Ending) {
  match ending {
    :close => {}
    :reset => Net.reset_on_close(socket)
    :not_a_command => expect ask(socket, "HELLO").starts_with("ERR unknown_command ")
    :too_long => expect ask(socket, "x".repeat((1 << 20) + 1)) == "BYE too_long"
    :close_in_a_search => start_searches(socket)
    :reset_in_a_search => {
      start_searches(socket)
      Net.reset_on_close(socket)
    }
  }

  Net.close(socket)
}

// Without an ending, the customer opens a connection. With one, they end their oldest.
data Move { is_anns: Bool, ending: Ending? }

test "a customer gets in just when they have under half of the room, whatever came before" (
  room: Small,
  moves: [Move; 16],
) {
  set_time_limit(120s)
  with_room_for(room + 2, () => {
    tokens = [ann_token, bo_token]
    for token in tokens {
      sign_in("tool", token)
      upload_visits(80)
      close("tool")
      wait(100ms)
    }

    limit = (room + 2) / 2
    var open = [List<net.Conn>(), List<net.Conn>()]
    for Move { is_anns, ending } in moves {
      who = if is_anns { 0 } else { 1 }
      if ending is some(how) and not open[who].is_empty() {
        end(open[who].remove(0), how)
        continue
      }

      expected: Text = if open[0].size + open[1].size == room + 2 {
        "BYE full"
      } else if open[who].size == limit {
        "ERR quota the limit is {limit} connections"
      } else {
        "OK"
      }

      socket = connect()
      expect ask(socket, "AUTH {tokens[who]}") == expected
      if expected == "OK" { open[who].push(socket) } else { end(socket, :close) }
    }

    for sockets in open {
      for socket in sockets { expect ask(socket, "TRACKS").starts_with("OK 2\n") }
    }
  })
}

test "a connection that ends 100 times over leaves its customer's limit as it was" {
  set_time_limit(120s)
  with_room_for(8, () => {
    for name in ["tool", "second", "third"] { sign_in(name) }
    upload_visits(80)
    for i in 0..100 {
      socket = connect()
      expect ask(socket, "AUTH {ann_token}") == "OK"
      end(socket, Ending.all[i % Ending.all.size])
    }

    sign_in("fourth")
    expect send("fifth", "AUTH {ann_token}") == over_4
  })
}

test "a customer who closes every connection in a search can open them all again at once" {
  with_room_for(8, () => {
    for i in 0..4 { sign_in("bo-{i}", bo_token) }
    sign_in("tool")
    upload_visits(80)
    close("tool")

    simulate(only: [], () => {
      _ = tasks.map_index(4, _ => {
        for _ in 0..2 {
          socket = connect()
          expect ask(socket, "AUTH {ann_token}") == "OK"
          end(socket, :close_in_a_search)
        }
      })
    })
  })
}

test "a connection that ends while its upload waits for the disk makes way for a new one" {
  (ending, delay): (Ending, Duration) = each((:close, 100ms), (:reset, 5s))
  (is_full, token) = each((false, ann_token), (true, ann_token), (true, bo_token))
  with_room_for(2, "{ann_and_bo},cy:cys-token", () => {
    if is_full { sign_in("cy", "cys-token") }
    socket = connect()
    expect ask(socket, "AUTH {ann_token}") == "OK"
    set_disk_fault(:slow(delay))
    expect Net.write(socket, "UPLOAD elk {at(0, 0.0)}\n") is :sent
    wait(10ms)
    end(socket, ending)
    expect ask(connect(), "AUTH {token}") == "OK"
  })
}

test "a connection that's half closed counts until its results have been sent" {
  with_room_for(8, () => {
    for name in ["tool", "second", "third"] { sign_in(name) }
    upload_visits(80)
    socket = connect()
    expect ask(socket, "AUTH {ann_token}") == "OK"
    start_searches(socket)
    Net.shutdown(socket)

    wait(30s)
    expect send("too-soon", "AUTH {ann_token}") == over_4
    expect read_to_the_end(socket).count("DONE ") == 8
    sign_in("fourth")
  })
}

test "a connection stops counting when it's dropped for its silence, or for not reading" {
  with_room_for(2, () => {
    sign_in("tool")
    upload_visits(80)
    close("tool")
    wait(100ms)

    socket = connect()
    expect ask(socket, "AUTH {ann_token}") == "OK"
    is_searching = each(false, true)
    if is_searching { start_searches(socket) }
    wait(50s)
    expect send("too-soon", "AUTH {ann_token}") == "ERR quota the limit is 1 connections"
    wait(if is_searching { 90s } else { 5m })
    sign_in("later")
  })
}

// ## Deleted tracks and the limits

const clearing = "ERR clearing deleted tracks are still being removed, so try again later"

fn with_quota(quota: Quota, scene: fn()) {
  scenarios.run(() => main_with_limits(quota: quota), settings: settings(), () => {
    sign_in("tool")
    scene()
  })
}

// The first sweep comes 5 seconds after a start, and each request takes a tenth of a second.
test "a deleted track's readings count until it has been cleared away" {
  with_quota(Quota { readings: 10 }, () => {
    expect upload_seconds("tool", "elk", 8) == "OK 8"
    expect send("tool", "DELETE elk") == "OK"
    expect upload_seconds("tool", "wolf", 3) == clearing
    expect send("tool", "TRACKS") == "OK 0"
    expect upload_seconds("tool", "wolf", 2) == "OK 2"
    expect upload_seconds("tool", "wolf", 2) == "OK 0"
    expect upload_seconds("tool", "wolf", 9, from: 2) == "ERR quota the limit is 10 readings"
    expect send("tool", "UPLOAD wolf {at(5, 0.0)} {at(0, 1.0)}").starts_with("ERR conflict ")

    wait(10s)
    expect upload_seconds("tool", "wolf", 8, from: 2) == "OK 8"
  })
}

test "a deleted track still counts after a restart, and only for its own customer" {
  with_quota(Quota { readings: 10 }, () => {
    expect upload_seconds("tool", "elk", 8) == "OK 8"
    expect send("tool", "DELETE elk") == "OK"
    restart_each_way()

    sign_in("ann")
    sign_in("bo", bo_token)
    expect upload_seconds("ann", "elk", 3) == clearing
    expect upload_seconds("bo", "elk", 10) == "OK 10"
    expect upload_seconds("ann", "elk", 3) == clearing

    wait(10s)
    expect upload_seconds("ann", "elk", 3) == "OK 3"
  })
}

test "a deleted track counts as a track until it has been cleared away" {
  with_quota(Quota { tracks: 3 }, () => {
    for animal in ["elk", "wolf", "bear"] { expect upload_seconds("tool", animal, 1) == "OK 1" }
    expect send("tool", "DELETE elk") == "OK"
    expect upload_seconds("tool", "fox", 1) == clearing
    expect upload_seconds("tool", "wolf", 1, from: 1) == "OK 1"

    wait(10s)
    expect upload_seconds("tool", "fox", 1) == "OK 1"
    expect upload_seconds("tool", "lynx", 1) == "ERR quota the limit is 3 tracks"
  })
}

test "tools that upload and delete at once can't get past the limit together" {
  with_quota(Quota { readings: 10 }, () => {
    for i in 0..3 { sign_in("tool-{i}") }
    simulate(only: [], () => {
      replies = tasks.map_index(3, i => {
        requests = "UPLOAD elk-{i} {at(0, 0.0)} {at(1, 0.0)}\nDELETE elk-{i}\n".repeat(3)
        reply = write_bytes_until(
          "tool-{i}",
          requests,
          10s,
          so_far => so_far.bytes().count(byte => byte == '\n') == 6,
        )
        reply.bytes().utf8_lossy()
      })

      expect replies.sum(reply => reply.count("OK 2")) == 5
      expect replies.sum(reply => reply.count(clearing)) == 4
    })
  })
}

test "a customer's deleted track is cleared away without waiting for all of another's" {
  with_quota(Quota { tracks: 20 }, () => {
    sign_in("bo", bo_token)
    for (connection, deleted) in [("tool", 20), ("bo", 1)] {
      uploads = List.filled_by(20, i => "UPLOAD elk-{i} {at(0, 0.0)}")
      deletes = List.filled_by(deleted, i => "DELETE elk-{i}")
      expect send(connection, (uploads + deletes).join("\n")).count("OK") == 20 + deleted
    }

    expect upload_seconds("bo", "wolf", 1) == clearing
    since = checkpoint()
    set_disk_fault(:slow(1s))
    wait(15s)
    expect upload_seconds("bo", "wolf", 1) == "OK 1"
    expect not since.was_logged("the readings of deleted tracks have been removed")
  })
}

// The release before `clearing` saved 5 readings each for elk and wolf, gave out this marker beside
// the first of their two encounters, and was stopped just after it deleted a bear's 3 readings.
const earlier_data = embed "../test/earlier_data/"

const earlier_marker = "2020-01-01T00:01:29Z/hB5lToXpyiDNg5E10Trmdhg8GVDDAIJUMF7R4Bta4QtehMYNIRtlIt"
  + "hdHlf3Eg56ZAYBRHdvbGYeV_cSDnpkBoTGDSEbZSLYXR4p9BIOemQGAUNlbGseKfQSDnpkBg/f4115fd9"

test "an earlier release's marker works, and what it deleted is cleared away and counts for nobody" {
  scenarios.run(
    () => main_with_limits(quota: Quota { tracks: 3, readings: 11 }),
    autostart: false,
    settings: settings(),
    () => {
      for (name, contents) in earlier_data { write_file("data/{name}", contents) }
      since = checkpoint()
      start([])
      sign_in("tool")
      expect send("tool", "TRACKS") == "OK 2\nTRACK elk 5\nTRACK wolf 5"
      expect upload_seconds("tool", "bear", 1) == "OK 1"
      expect not since.was_logged("the readings of deleted tracks have been removed")

      wait(10s)
      expect since.was_logged("the readings of deleted tracks have been removed")
      expect run_search("tool", "CONTINUE s {earlier_marker}")
        == ["2020-01-01T00:02:58Z 2020-01-01T00:03:02Z"]
    },
  )
}

// The release before `max_parting` gave these out for `HERD h elk,wolf` on that data. The marker
// was beside the first encounter.
const earlier_herd_marker = "2020-01-01T00:01:02Z/guErRd0fQPrzN60dYU2D2MbpyiDNGz_hC14BAA/2c800fb8"

const earlier_roll =
  "gh5l8n-DkTXROuZ2GDwZUMMAogI1QeboAITGDSEbZSLYXR4p9BIOemQGAUNlbGseKfQSDnpkBgGExg"
    + "0hG2Ui2F0eV_cSDnpkBgFEd29sZh5X9xIOemQG"

test "an earlier release's roll works with its marker, and with the markers that follow" {
  scenarios.run(main, autostart: false, settings: settings(), () => {
    for (name, contents) in earlier_data { write_file("data/{name}", contents) }
    start([])
    sign_in("tool")
    output = send("tool", "CONTINUE h {earlier_herd_marker} {earlier_roll}")
    expect marker_and_roll(output) == (earlier_herd_marker, earlier_roll)
    expect encounters_in(output, "h") == ["2020-01-01T00:02:58Z 2020-01-01T00:03:02Z elk wolf"]
    expect run_search("tool", "CONTINUE h {last_marker(output)} {earlier_roll}") == []
  })
}
