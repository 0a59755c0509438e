// Uploading and deleting tracks.
import tasks
import server/scenarios { checkpoint, power_loss, set_disk_fault, start, wait }
import ../main { with_server }
import ./helpers/client { run_search, send, sign_in }
import ./helpers/samples { at }

with scenarios

// ## Uploads

test "an upload counts the new readings, so it's safe to send again" {
  with_server(() => {
    expect send("tool", "UPLOAD elk {at(60, 1.0)} {at(0, 2.0)} {at(60, 1.0)}") == "OK 2"
    expect send("tool", "UPLOAD elk {at(0, 2.0)} {at(30, 3.0)}") == "OK 1"
    expect send("tool", "UPLOAD wolf {at(0, 4.0)}") == "OK 1"
  })
}

test "an upload with a bad or conflicting reading saves nothing" {
  with_server(() => {
    expect send("tool", "UPLOAD elk {at(0, 1.0)}") == "OK 1"
    expect send("tool", "UPLOAD elk {at(60, 1.0)} {at(0, 2.0)}")
      == "ERR conflict two different places for 1970-01-01T00:00:00Z"
    expect send("tool", "UPLOAD elk {at(60, 1.0)} {at(60, 2.0)}").starts_with("ERR conflict ")
    expect send("tool", "UPLOAD elk {at(60, 1.0)} x").starts_with("ERR bad_reading reading 2 ")
    expect send("tool", "UPLOAD e/k {at(60, 1.0)}").starts_with("ERR bad_name ")
    expect send("tool", "UPLOAD elk").starts_with("ERR usage ")
    expect send("tool", "UPLOAD elk {at(60, 5.0)}") == "OK 1"
  })
}

test "a time is the same however it's written, and a place is rounded to 7 decimals" {
  with_server(() => {
    expect send("tool", "UPLOAD elk 2016-12-31T23:59:60Z,44.9,-110.2") == "OK 1"
    expect send("tool", "UPLOAD elk 2017-01-01T00:00:00Z,44.9,-110.2") == "OK 0"
    expect send("tool", "UPLOAD elk 2016-12-31T17:00:00-07:00,44.90000004,-110.2") == "OK 0"
    expect send("tool", "UPLOAD elk 2017-01-01T00:00:00Z,44.9000001,-110.2")
      == "ERR conflict two different places for 2017-01-01T00:00:00Z"
  })
}

test "longitudes 180 and -180 conflict in one track, and are one place to a search" {
  with_server(() => {
    expect send("tool", "UPLOAD tern 2026-05-01T00:00:00Z,0,180") == "OK 1"
    expect send("tool", "UPLOAD tern 2026-05-01T00:00:00Z,0,-180").starts_with("ERR conflict ")
    expect send("tool", "UPLOAD skua 2026-05-01T00:00:00Z,0,-180") == "OK 1"
    expect run_search("tool", "SEARCH s tern skua distance=0.001 min_duration=0 max_gap=1")
      == ["00:00:00 00:00:00"]
  })
}

test "of two tools that upload different places for one time at once, only one succeeds" {
  with_server(() => {
    for i in 0..2 { sign_in("tool-{i}") }
    simulate(only: [], () => {
      replies = tasks.map_index(2, i => send("tool-{i}", "UPLOAD elk {at(0, F64(i))}"))
      expect replies.sorted()
        == ["ERR conflict two different places for 1970-01-01T00:00:00Z", "OK 1"]
    })
  })
}

test "an upload to a full disk is refused, and works once there's room" {
  with_server(() => {
    set_disk_fault(:full)
    expect send("tool", "UPLOAD elk {at(0, 1.0)}") == "ERR unavailable try again later"
    set_disk_fault(:ok)
    expect send("tool", "UPLOAD elk {at(0, 1.0)}") == "OK 1"
  })
}

test "a change that can't be synced is unconfirmed, isn't shown, and is safe to send again" {
  with_server(() => {
    expect send("tool", "UPLOAD elk {at(0, 1.0)}") == "OK 1"
    (request, reply, tracks) = each(
      ("UPLOAD elk {at(60, 1.0)} {at(120, 1.0)}", "OK 2", "OK 1\nTRACK elk 3"),
      ("DELETE elk", "OK", "OK 0"),
    )

    set_disk_fault(:error)
    expect send("tool", request)
      == "ERR unconfirmed it may have been saved, and is safe to send again"
    expect send("tool", "TRACKS") == "OK 1\nTRACK elk 1"

    set_disk_fault(:ok)
    wait(10s)
    expect send("tool", request) == reply

    power_loss()
    start([])
    sign_in("after")
    expect send("after", "TRACKS") == tracks
  })
}

test "whatever fails, an upload is saved whole or not at all, and a confirmed one is kept" {
  with_server(() => {
    upload = "UPLOAD elk {at(0, 1.0)} {at(60, 2.0)}"
    reply = simulate(() => send("tool", upload))
    power_loss()
    start([])

    sign_in("after")
    again = send("after", upload)
    expect again == "OK 0" or (again == "OK 2" and reply != "OK 2")
  })
}

// ## Deleting

test "a deleted track's name can be used again, and the sweep leaves the new track alone" {
  with_server(() => {
    expect send("tool", "UPLOAD elk {at(0, 1.0)} {at(60, 1.0)}") == "OK 2"
    since = checkpoint()
    expect send("tool", "DELETE elk") == "OK"
    expect send("tool", "TRACKS") == "OK 0"
    expect send("tool", "UPLOAD elk {at(0, 2.0)}") == "OK 1"

    wait(1m)
    expect since.was_logged("the readings of deleted tracks have been removed")
    expect send("tool", "UPLOAD elk {at(0, 2.0)}") == "OK 0"
    expect send("tool", "TRACKS") == "OK 1\nTRACK elk 1"
  })
}
