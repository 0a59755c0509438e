// What a client is told when the disk can't be read.
import sim
import server/scenarios { checkpoint, main_host, start, wait }
import ../main { with_server }
import ./helpers/client { run_search, send, sign_in }
import ./helpers/output { encounters_in, last_marker, lines_of, marker_and_roll }
import ./helpers/samples {
  at, criteria, upload_visited_herd, upload_visits, visit_times, visited_herd,
}

with scenarios

// Signs in on "later", once all that has been uploaded is only in the store's files.
fn move_to_disk() {
  start([])
  wait(1m)
  start([])
  sign_in("later")
}

fn move_visits_to_disk(visits: Int) {
  upload_visits(visits)
  move_to_disk()
}

// The store tries a read twice, and then gives up by panicking.
fn fail_the_next_read() {
  sim.allow_panics(1)
  for _ in 0..2 { Disk.read_at_yielding.answer_next(:failed(:other)) }
}

// Flips a bit part of the way through the file of readings. Doing that again repairs it.
fn flip_a_bit(percent: Int) {
  main_host().edit_disk(disk => {
    [name] = disk.files.keys().filter(name => name.ends_with(".table")) else panic("one file")
    at = disk.files[name].size * percent / 100
    disk.files[name][at] ^= 1
  })
}

fn upload_one_by_one(animal: Str) {
  uploads = List.filled_by(1_000, time => "UPLOAD {animal} {at(time, 0.0)}")
  expect send("tool", uploads.join("\n")).count("OK 1") == uploads.size
}

test "a search that can't read a track fails, and its last marker gives exactly the rest" {
  set_time_limit(120s)
  with_server(() => {
    move_visits_to_disk(2_400)
    places = [15, 45, 70, 75]
    sim.allow_panics(places.size)

    var failures_partway = 0
    for place in places {
      start([])  // This empties the cache.
      tool = "tool-{place}"
      sign_in(tool)
      flip_a_bit(place)
      first = send(tool, "SEARCH s elk wolf {criteria}")
      expect first.ends_with("\nFAILED s unavailable continue from the last marker later")
      if 0 < encounters_in(first, "s").size < 2_400 { failures_partway += 1 }

      flip_a_bit(place)
      rest = send(tool, "CONTINUE s {last_marker(first)}")
      expect encounters_in(first, "s") + encounters_in(rest, "s") == visit_times(2_400)
      expect rest.ends_with("DONE s")
    }

    expect failures_partway >= 2
  })
}

test "a search that can't read where a track ends is refused, and can be sent again" {
  with_server(() => {
    move_visits_to_disk(2_400)
    sim.allow_panics(1)
    flip_a_bit(80)  // These are the last readings. The rest is the index, which a start has read.
    expect send("later", "SEARCH s elk wolf {criteria}") == "ERR unavailable try again later"

    flip_a_bit(80)
    expect run_search("later", "SEARCH s elk wolf {criteria}") == visit_times(2_400)
  })
}

test "a herd search that can't read a track fails, and its last marker gives exactly the rest" {
  set_time_limit(120s)
  with_server(() => {
    upload_visited_herd(2_400)
    whole = lines_of(send("tool", visited_herd), "ENCOUNTER")
    move_to_disk()

    sim.allow_panics(1)
    flip_a_bit(20)  // This is past the first pages of the elk, whose readings come first.
    first = send("later", visited_herd)
    expect first.ends_with("\nFAILED h unavailable continue from the last marker later")
    expect 0 < lines_of(first, "ENCOUNTER").size < whole.size

    flip_a_bit(20)
    rest = send("later", "CONTINUE h {last_marker(first)} {marker_and_roll(first).1}")
    expect lines_of(first, "ENCOUNTER") + lines_of(rest, "ENCOUNTER") == whole
  })
}

test "an upload that can't read its track is refused, and the connection stays open" {
  with_server(() => {
    move_visits_to_disk(2_400)
    upload = "UPLOAD elk {at(1, 0.0)} {at(120_000, 0.0)}"
    fail_the_next_read()
    expect send("later", upload) == "ERR unavailable try again later"
    expect send("later", upload) == "OK 1"
  })
}

test "a search that can't read its tracks' versions is refused, and can be sent again" {
  with_server(() => {
    // A start reads both ends of a table, so these put the elk's and wolf's stamps in the middle.
    upload_one_by_one("fox")
    upload_visits(2_400)
    upload_one_by_one("bear")
    move_to_disk()

    from = last_marker(send("later", "SEARCH s elk wolf {criteria}"))
    request = each("SEARCH s elk wolf {criteria}", "CONTINUE s {from}")
    start([])  // This empties the cache.
    sign_in("again")

    fail_the_next_read()
    expect send("again", request) == "ERR unavailable try again later"
    expect send("again", request).ends_with("DONE s")
  })
}

test "a sweep that can't read a deleted track is tried again, and doesn't end the server" {
  with_server(() => {
    move_visits_to_disk(2_400)
    since = checkpoint()
    fail_the_next_read()
    expect send("later", "DELETE elk") == "OK"

    wait(1m)
    expect since.was_logged("can't remove a deleted track's readings yet")
    expect since.was_logged("the readings of deleted tracks have been removed")
    expect send("later", "TRACKS") == "OK 1\nTRACK wolf 4801"
  })
}
