// These tests run the real main on a simulated network, disk and clock.
import tasks
import server/scenarios {
  checkpoint, power_loss, send_sigterm, set_disk_fault, start, wait, write_bytes_until, write_file,
}
import ./scenes/helpers/client { ann_token, bo_token, run_search, send, sign_in }
import ./scenes/helpers/output { encounters_in, last_marker, marker_and_roll }
import ./scenes/helpers/samples { at, upload_seconds }

with scenarios

pub const ann_and_bo = "ann:{ann_token},bo:{bo_token}"

fn settings(tokens: Str = ann_and_bo) -> List<Text> {
  ["--listen", "127.0.0.1:8090", "TOKENS={tokens}"]
}

// Starts the server, and signs in as Ann on the connection "tool".
pub fn with_server(scene: fn()) {
  scenarios.run(main, settings: settings(), () => {
    sign_in("tool")
    scene()
  })
}

// The test runs once with a power loss, and once with a shutdown.
pub fn restart_each_way() {
  if each(true, false) { power_loss() } else { send_sigterm() }
  start([])
}

// A marker has the time at which its tracks were begun. A simulated request may arrive a
// millisecond late, so these tests give the server a clock that only shows seconds.
data WholeSeconds {}

WholeSeconds is Clock {
  fn now(self) -> Moment { Moment.from_seconds(Clock.now().seconds()) }
  forward monotonic, monotonic_micros
}

fn main_in_whole_seconds() -> u8 {
  with Clock = WholeSeconds {} { main() }
}

pub fn with_ann_and_bo(scene: fn()) {
  scenarios.run(main_in_whole_seconds, settings: settings(), () => {
    sign_in("tool")
    sign_in("bo", bo_token)
    scene()
  })
}

// Room for 8 connections is what STET_MEMORY=256M gives the built server.
fn main_with_limits(room: Int = 8, quota: Quota = Quota {}) -> u8 {
  slots = room * talk.slots_per_place
  run(listener.Options { ..talk.options, max_connections: slots }, quota) catch _ { return 1 }
  0
}

pub fn with_room_for(room: Int, tokens: Str = ann_and_bo, scene: fn()) {
  scenarios.run(() => main_with_limits(room), settings: settings(tokens), scene)
}

// ## Deleted tracks and the limits

const clearing = "ERR clearing deleted tracks are still being removed, so try again later"

fn with_quota(quota: Quota, scene: fn()) {
  scenarios.run(() => main_with_limits(quota: quota), settings: settings(), () => {
    sign_in("tool")
    scene()
  })
}

// The first sweep comes 5 seconds after a start, and each request takes a tenth of a second.
test "a deleted track's readings count until it has been cleared away" {
  with_quota(Quota { readings: 10 }, () => {
    expect upload_seconds("tool", "elk", 8) == "OK 8"
    expect send("tool", "DELETE elk") == "OK"
    expect upload_seconds("tool", "wolf", 3) == clearing
    expect send("tool", "TRACKS") == "OK 0"
    expect upload_seconds("tool", "wolf", 2) == "OK 2"
    expect upload_seconds("tool", "wolf", 2) == "OK 0"
    expect upload_seconds("tool", "wolf", 9, from: 2) == "ERR quota the limit is 10 readings"
    expect send("tool", "UPLOAD wolf {at(5, 0.0)} {at(0, 1.0)}").starts_with("ERR conflict ")

    wait(10s)
    expect upload_seconds("tool", "wolf", 8, from: 2) == "OK 8"
  })
}

test "a deleted track still counts after a restart, and only for its own customer" {
  with_quota(Quota { readings: 10 }, () => {
    expect upload_seconds("tool", "elk", 8) == "OK 8"
    expect send("tool", "DELETE elk") == "OK"
    restart_each_way()

    sign_in("ann")
    sign_in("bo", bo_token)
    expect upload_seconds("ann", "elk", 3) == clearing
    expect upload_seconds("bo", "elk", 10) == "OK 10"
    expect upload_seconds("ann", "elk", 3) == clearing

    wait(10s)
    expect upload_seconds("ann", "elk", 3) == "OK 3"
  })
}

test "a deleted track counts as a track until it has been cleared away" {
  with_quota(Quota { tracks: 3 }, () => {
    for animal in ["elk", "wolf", "bear"] { expect upload_seconds("tool", animal, 1) == "OK 1" }
    expect send("tool", "DELETE elk") == "OK"
    expect upload_seconds("tool", "fox", 1) == clearing
    expect upload_seconds("tool", "wolf", 1, from: 1) == "OK 1"

    wait(10s)
    expect upload_seconds("tool", "fox", 1) == "OK 1"
    expect upload_seconds("tool", "lynx", 1) == "ERR quota the limit is 3 tracks"
  })
}

test "tools that upload and delete at once can't get past the limit together" {
  with_quota(Quota { readings: 10 }, () => {
    for i in 0..3 { sign_in("tool-{i}") }
    simulate(only: [], () => {
      replies = tasks.map_index(3, i => {
        requests = "UPLOAD elk-{i} {at(0, 0.0)} {at(1, 0.0)}\nDELETE elk-{i}\n".repeat(3)
        reply = write_bytes_until(
          "tool-{i}",
          requests,
          10s,
          so_far => so_far.bytes().count(byte => byte == '\n') == 6,
        )
        reply.bytes().utf8_lossy()
      })

      expect replies.sum(reply => reply.count("OK 2")) == 5
      expect replies.sum(reply => reply.count(clearing)) == 4
    })
  })
}

test "a customer's deleted track is cleared away without waiting for all of another's" {
  with_quota(Quota { tracks: 20 }, () => {
    sign_in("bo", bo_token)
    for (connection, deleted) in [("tool", 20), ("bo", 1)] {
      uploads = List.filled_by(20, i => "UPLOAD elk-{i} {at(0, 0.0)}")
      deletes = List.filled_by(deleted, i => "DELETE elk-{i}")
      expect send(connection, (uploads + deletes).join("\n")).count("OK") == 20 + deleted
    }

    expect upload_seconds("bo", "wolf", 1) == clearing
    since = checkpoint()
    set_disk_fault(:slow(1s))
    wait(15s)
    expect upload_seconds("bo", "wolf", 1) == "OK 1"
    expect not since.was_logged("the readings of deleted tracks have been removed")
  })
}

// The release before `clearing` saved 5 readings each for elk and wolf, gave out this marker beside
// the first of their two encounters, and was stopped just after it deleted a bear's 3 readings.
const earlier_data = embed "../test/earlier_data/"

const earlier_marker = "2020-01-01T00:01:29Z/hB5lToXpyiDNg5E10Trmdhg8GVDDAIJUMF7R4Bta4QtehMYNIRtlIt"
  + "hdHlf3Eg56ZAYBRHdvbGYeV_cSDnpkBoTGDSEbZSLYXR4p9BIOemQGAUNlbGseKfQSDnpkBg/f4115fd9"

test "an earlier release's marker works, and what it deleted is cleared away and counts for nobody" {
  scenarios.run(
    () => main_with_limits(quota: Quota { tracks: 3, readings: 11 }),
    autostart: false,
    settings: settings(),
    () => {
      for (name, contents) in earlier_data { write_file("data/{name}", contents) }
      since = checkpoint()
      start([])
      sign_in("tool")
      expect send("tool", "TRACKS") == "OK 2\nTRACK elk 5\nTRACK wolf 5"
      expect upload_seconds("tool", "bear", 1) == "OK 1"
      expect not since.was_logged("the readings of deleted tracks have been removed")

      wait(10s)
      expect since.was_logged("the readings of deleted tracks have been removed")
      expect run_search("tool", "CONTINUE s {earlier_marker}")
        == ["2020-01-01T00:02:58Z 2020-01-01T00:03:02Z"]
    },
  )
}

// The release before `max_parting` gave these out for `HERD h elk,wolf` on that data. The marker
// was beside the first encounter.
const earlier_herd_marker = "2020-01-01T00:01:02Z/guErRd0fQPrzN60dYU2D2MbpyiDNGz_hC14BAA/2c800fb8"

const earlier_roll =
  "gh5l8n-DkTXROuZ2GDwZUMMAogI1QeboAITGDSEbZSLYXR4p9BIOemQGAUNlbGseKfQSDnpkBgGExg"
    + "0hG2Ui2F0eV_cSDnpkBgFEd29sZh5X9xIOemQG"

test "an earlier release's roll works with its marker, and with the markers that follow" {
  scenarios.run(main, autostart: false, settings: settings(), () => {
    for (name, contents) in earlier_data { write_file("data/{name}", contents) }
    start([])
    sign_in("tool")
    output = send("tool", "CONTINUE h {earlier_herd_marker} {earlier_roll}")
    expect marker_and_roll(output) == (earlier_herd_marker, earlier_roll)
    expect encounters_in(output, "h") == ["2020-01-01T00:02:58Z 2020-01-01T00:03:02Z elk wolf"]
    expect run_search("tool", "CONTINUE h {last_marker(output)} {earlier_roll}") == []
  })
}
