// How deleted tracks count toward a customer's limits.
import tasks
import server/scenarios { checkpoint, set_disk_fault, wait, write_bytes_until }
import ../main { restart_each_way, with_quota }
import ../state { Quota }
import ./helpers/client { bo_token, send, sign_in }
import ./helpers/samples { at, upload_seconds }

with scenarios

const clearing = "ERR clearing deleted tracks are still being removed, so try again later"

// The first sweep comes 5 seconds after a start, and each request takes a tenth of a second.
test "a deleted track's readings count until it has been cleared away" {
  with_quota(Quota { readings: 10 }, () => {
    expect upload_seconds("tool", "elk", 8) == "OK 8"
    expect send("tool", "DELETE elk") == "OK"
    expect upload_seconds("tool", "wolf", 3) == clearing
    expect send("tool", "TRACKS") == "OK 0"
    expect upload_seconds("tool", "wolf", 2) == "OK 2"
    expect upload_seconds("tool", "wolf", 2) == "OK 0"
    expect upload_seconds("tool", "wolf", 9, from: 2) == "ERR quota the limit is 10 readings"
    expect send("tool", "UPLOAD wolf {at(5, 0.0)} {at(0, 1.0)}").starts_with("ERR conflict ")

    wait(10s)
    expect upload_seconds("tool", "wolf", 8, from: 2) == "OK 8"
  })
}

test "a deleted track still counts after a restart, and only for its own customer" {
  with_quota(Quota { readings: 10 }, () => {
    expect upload_seconds("tool", "elk", 8) == "OK 8"
    expect send("tool", "DELETE elk") == "OK"
    restart_each_way()

    sign_in("ann")
    sign_in("bo", bo_token)
    expect upload_seconds("ann", "elk", 3) == clearing
    expect upload_seconds("bo", "elk", 10) == "OK 10"
    expect upload_seconds("ann", "elk", 3) == clearing

    wait(10s)
    expect upload_seconds("ann", "elk", 3) == "OK 3"
  })
}

test "a deleted track counts as a track until it has been cleared away" {
  with_quota(Quota { tracks: 3 }, () => {
    for animal in ["elk", "wolf", "bear"] { expect upload_seconds("tool", animal, 1) == "OK 1" }
    expect send("tool", "DELETE elk") == "OK"
    expect upload_seconds("tool", "fox", 1) == clearing
    expect upload_seconds("tool", "wolf", 1, from: 1) == "OK 1"

    wait(10s)
    expect upload_seconds("tool", "fox", 1) == "OK 1"
    expect upload_seconds("tool", "lynx", 1) == "ERR quota the limit is 3 tracks"
  })
}

test "tools that upload and delete at once can't get past the limit together" {
  with_quota(Quota { readings: 10 }, () => {
    for i in 0..3 { sign_in("tool-{i}") }
    simulate(only: [], () => {
      replies = tasks.map_index(3, i => {
        requests = "UPLOAD elk-{i} {at(0, 0.0)} {at(1, 0.0)}\nDELETE elk-{i}\n".repeat(3)
        reply = write_bytes_until(
          "tool-{i}",
          requests,
          10s,
          so_far => so_far.bytes().count(byte => byte == '\n') == 6,
        )
        reply.bytes().utf8_lossy()
      })

      expect replies.sum(reply => reply.count("OK 2")) == 5
      expect replies.sum(reply => reply.count(clearing)) == 4
    })
  })
}

test "a customer's deleted track is cleared away without waiting for all of another's" {
  with_quota(Quota { tracks: 20 }, () => {
    sign_in("bo", bo_token)
    for (connection, deleted) in [("tool", 20), ("bo", 1)] {
      uploads = List.filled_by(20, i => "UPLOAD elk-{i} {at(0, 0.0)}")
      deletes = List.filled_by(deleted, i => "DELETE elk-{i}")
      expect send(connection, (uploads + deletes).join("\n")).count("OK") == 20 + deleted
    }

    expect upload_seconds("bo", "wolf", 1) == clearing
    since = checkpoint()
    set_disk_fault(:slow(1s))
    wait(15s)
    expect upload_seconds("bo", "wolf", 1) == "OK 1"
    expect not since.was_logged("the readings of deleted tracks have been removed")
  })
}
