// These tests run the real main on a simulated network, disk and clock.
import tasks
import server/scenarios { power_loss, set_disk_fault, start, wait, write_bytes }
import server/scenarios_disk { disk_store_rows }
import ./reading { format_time, Second }

with scenarios

const ann_token = "0123456789abcdef-ann"
const bo_token = "0123456789abcdef-bo"

// Starts the server, and signs in as Ann on the connection "tool".
fn with_server(scene: fn()) {
  tokens = "TOKENS=ann:{ann_token},bo:{bo_token}"
  scenarios.run(main, settings: ["--listen", "127.0.0.1:8090", tokens], () => {
    sign_in("tool")
    scene()
  })
}

// Sends a line on the named connection, which stays open, and returns all that comes back.
fn send(connection: Str, request: Str) -> Text {
  write_bytes(connection, "{request}\n", 10s).bytes().utf8_lossy().trim_end()
}

fn sign_in(connection: Str, token: Str = ann_token) {
  expect send(connection, "AUTH {token}") == "OK"
}

// A reading on the equator, where a thousandth of a degree is 111.3 meters.
fn at(time: Second, longitude: F64) -> Text { "{format_time(time)},0,{longitude}" }

// ## Customers

test "without a valid token, the connection is closed and nothing is run" {
  with_server(() => {
    first_line = each("AUTH wrong", "AUTH ", "AUTH", "TRACKS", "")
    reply = write_bytes("stranger", "{first_line}\nTRACKS\n", 1s)
    expect reply.bytes() == "ERR unauthorized begin with AUTH and a valid token\n"
    expect reply.is_closed()
  })
}

test "each customer has their own tracks, even under the same name" {
  with_server(() => {
    sign_in("bo", bo_token)
    expect send("tool", "UPLOAD wolf {at(0, 1.0)}") == "OK 1"
    expect send("tool", "UPLOAD elk {at(0, 1.0)} {at(60, 1.0)}") == "OK 2"
    expect send("bo", "TRACKS") == "OK 0"
    expect send("bo", "DELETE elk") == "ERR no_track there are no readings for elk"

    expect send("bo", "UPLOAD elk {at(0, 2.0)}") == "OK 1"
    expect send("bo", "TRACKS") == "OK 1\nTRACK elk 1"
    expect send("tool", "TRACKS") == "OK 2\nTRACK elk 2\nTRACK wolf 1"
  })
}

// ## Uploads

test "an upload counts the new readings, so it's safe to send again" {
  with_server(() => {
    expect send("tool", "UPLOAD elk {at(60, 1.0)} {at(0, 2.0)} {at(60, 1.0)}") == "OK 2"
    expect send("tool", "UPLOAD elk {at(0, 2.0)} {at(30, 3.0)}") == "OK 1"
    expect send("tool", "UPLOAD wolf {at(0, 4.0)}") == "OK 1"
  })
}

test "an upload with a bad or conflicting reading saves nothing" {
  with_server(() => {
    expect send("tool", "UPLOAD elk {at(0, 1.0)}") == "OK 1"
    expect send("tool", "UPLOAD elk {at(60, 1.0)} {at(0, 2.0)}")
      == "ERR conflict two different places for 1970-01-01T00:00:00Z"
    expect send("tool", "UPLOAD elk {at(60, 1.0)} {at(60, 2.0)}").starts_with("ERR conflict ")
    expect send("tool", "UPLOAD elk {at(60, 1.0)} x").starts_with("ERR bad_reading reading 2 ")
    expect send("tool", "UPLOAD e/k {at(60, 1.0)}").starts_with("ERR bad_name ")
    expect send("tool", "UPLOAD elk").starts_with("ERR usage ")
    expect send("tool", "UPLOAD elk {at(60, 5.0)}") == "OK 1"
  })
}

test "a line that isn't a command closes the connection, and the lines after it aren't run" {
  with_server(() => {
    sign_in("confused")
    reply = write_bytes("confused", "HELLO\nUPLOAD elk {at(0, 1.0)}\n", 1s)
    expect reply.bytes() == "ERR unknown_command that isn't a command\n"
    expect reply.is_closed()
    expect send("tool", "UPLOAD elk {at(0, 1.0)}") == "OK 1"
  })
}

test "of two tools that upload different places for one time at once, only one succeeds" {
  with_server(() => {
    for i in 0..2 { sign_in("tool-{i}") }
    simulate(only: [], () => {
      replies = tasks.map_index(2, i => send("tool-{i}", "UPLOAD elk {at(0, F64(i))}"))
      expect replies.sorted()
        == ["ERR conflict two different places for 1970-01-01T00:00:00Z", "OK 1"]
    })
  })
}

test "an upload to a full disk is refused, and works once there's room" {
  with_server(() => {
    set_disk_fault(:full)
    expect send("tool", "UPLOAD elk {at(0, 1.0)}") == "ERR unavailable try again later"
    set_disk_fault(:ok)
    expect send("tool", "UPLOAD elk {at(0, 1.0)}") == "OK 1"
  })
}

test "whatever fails, an upload is saved whole or not at all, and a confirmed one is kept" {
  with_server(() => {
    upload = "UPLOAD elk {at(0, 1.0)} {at(60, 2.0)}"
    reply = simulate(() => send("tool", upload))
    power_loss()
    start([])

    sign_in("after")
    again = send("after", upload)
    expect again == "OK 0" or (again == "OK 2" and reply != "OK 2")
  })
}

// ## Deleting

test "a deleted track's name can be used again, and the sweep leaves the new track alone" {
  with_server(() => {
    expect send("tool", "UPLOAD elk {at(0, 1.0)} {at(60, 1.0)}") == "OK 2"
    expect send("tool", "DELETE elk") == "OK"
    expect send("tool", "TRACKS") == "OK 0"
    expect send("tool", "UPLOAD elk {at(0, 2.0)}") == "OK 1"

    wait(1m)
    expect disk_store_rows("readings").size == 1
    expect send("tool", "UPLOAD elk {at(0, 2.0)}") == "OK 0"
    expect send("tool", "TRACKS") == "OK 1\nTRACK elk 1"
  })
}
