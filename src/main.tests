// These tests run the real main on a simulated network, disk and clock.
import tasks
import server/scenarios {
  checkpoint, close, power_loss, send_sigterm, set_disk_fault, start, wait, write_bytes,
  write_bytes_until, write_file,
}
import ./scenes/helpers/client {
  ann_token, ask, bo_token, connect, connect_from, guesser, read_to_the_end, run_search, send,
  sign_in,
}
import ./scenes/helpers/output { encounters_in, last_marker, marker_and_roll }
import ./scenes/helpers/samples { at, criteria, upload_seconds, upload_visits }

with scenarios

const ann_and_bo = "ann:{ann_token},bo:{bo_token}"

fn settings(tokens: Str = ann_and_bo) -> List<Text> {
  ["--listen", "127.0.0.1:8090", "TOKENS={tokens}"]
}

// Starts the server, and signs in as Ann on the connection "tool".
pub fn with_server(scene: fn()) {
  scenarios.run(main, settings: settings(), () => {
    sign_in("tool")
    scene()
  })
}

// The test runs once with a power loss, and once with a shutdown.
pub fn restart_each_way() {
  if each(true, false) { power_loss() } else { send_sigterm() }
  start([])
}

// A marker has the time at which its tracks were begun. A simulated request may arrive a
// millisecond late, so these tests give the server a clock that only shows seconds.
data WholeSeconds {}

WholeSeconds is Clock {
  fn now(self) -> Moment { Moment.from_seconds(Clock.now().seconds()) }
  forward monotonic, monotonic_micros
}

fn main_in_whole_seconds() -> u8 {
  with Clock = WholeSeconds {} { main() }
}

pub fn with_ann_and_bo(scene: fn()) {
  scenarios.run(main_in_whole_seconds, settings: settings(), () => {
    sign_in("tool")
    sign_in("bo", bo_token)
    scene()
  })
}

// ## Sharing the connections

// Room for 8 connections is what STET_MEMORY=256M gives the built server.
fn main_with_limits(room: Int = 8, quota: Quota = Quota {}) -> u8 {
  slots = room * talk.slots_per_place
  run(listener.Options { ..talk.options, max_connections: slots }, quota) catch _ { return 1 }
  0
}

test "the only customer may have every connection, even with two tokens" {
  tokens = each("ann:{ann_token}", "ann:{ann_token},ann:{bo_token}")
  with_room_for(8, tokens, () => {
    for i in 0..8 { sign_in("ann-{i}") }
    expect send("ninth", "AUTH {ann_token}") == "BYE full"
  })
}

fn with_room_for(room: Int, tokens: Str = ann_and_bo, scene: fn()) {
  scenarios.run(() => main_with_limits(room), settings: settings(tokens), scene)
}

const over_4 = "ERR quota the limit is 4 connections"

test "a customer gets half of the connections, and the rest are left for the others" {
  (room, limit) = each((8, 4), (7, 3), (3, 1), (2, 1))
  with_room_for(room, () => {
    for i in 0..limit { sign_in("ann-{i}") }
    reply = write_bytes("extra", "AUTH {ann_token}\nUPLOAD elk {at(0, 1.0)}\n", 1s)
    expect reply.bytes() == "ERR quota the limit is {limit} connections\n" and reply.is_closed()

    close("extra")
    sign_in("bo", bo_token)
    for i in 0..limit { expect send("ann-{i}", "TRACKS") == "OK 0" }
  })
}

test "a customer may sign in on a server that has room for just one connection" {
  with_room_for(1, () => sign_in("tool"))
}

test "of 6 sign-ins at once, just 4 succeed" {
  with_room_for(8, () => simulate(only: [], () => {
    replies = tasks.map_index(6, i => send("ann-{i}", "AUTH {ann_token}"))
    expect replies.sorted() == [over_4, over_4, "OK", "OK", "OK", "OK"]
  }))
}

test "a customer's tokens share one limit, and passing it isn't a wrong try" {
  with_room_for(8, "ann:{ann_token},ann:short,bo:{bo_token}", () => {
    for i in 0..4 { sign_in("ann-{i}") }
    for _ in 0..40 { expect ask(connect_from(guesser), "AUTH short") == over_4 }
    expect ask(connect_from(guesser), "AUTH guess").starts_with("ERR unauthorized ")
  })
}

test "refused connections that are left open don't keep another customer out" {
  with_room_for(8, () => {
    for i in 0..4 { sign_in("ann-{i}") }
    for i in 4..32 { expect send("ann-{i}", "AUTH {ann_token}") == over_4 }
    for i in 0..4 { sign_in("bo-{i}", bo_token) }
    expect send("newcomer", "AUTH {bo_token}") == "BYE full"
  })
}

test "a newcomer to a full server is told so, even if it says nothing" {
  with_room_for(2, () => {
    sign_in("tool")
    sign_in("bo", bo_token)
    reply = write_bytes("newcomer", "", 1s)
    expect reply.bytes() == "BYE full\n" and reply.is_closed()
  })
}

test "sign-ins that wait at the limit are refused within a second, and don't keep Bo out" {
  with_room_for(8, () => {
    for i in 0..4 { sign_in("ann-{i}") }
    _ = tasks.map_index(40, i => {
      _ = tasks.sleep(10ms * i)
      (socket, began) = (connect(), Clock.monotonic())
      if i % 10 == 9 {
        expect ask(socket, "AUTH {bo_token}") == "OK"
      } else {
        expect ask(socket, "AUTH {ann_token}") == over_4
      }

      expect Clock.monotonic() - began < 1s
    })
  })
}

// A client can leave 64 KB unread, so these searches last until it reads them.
fn start_searches(socket: net.Conn) {
  requests = List.filled_by(8, i => "SEARCH s{i} elk wolf {criteria}")
  expect ask(socket, requests.join("\n")).starts_with("OK ")
}

type Ending = close | reset | not_a_command | too_long | close_in_a_search | reset_in_a_search

// Gives the server no time to see the connection end.
fn end(take socket: net.Conn, ending: Ending) {
  match ending {
    :close => {}
    :reset => Net.reset_on_close(socket)
    :not_a_command => expect ask(socket, "HELLO").starts_with("ERR unknown_command ")
    :too_long => expect ask(socket, "x".repeat((1 << 20) + 1)) == "BYE too_long"
    :close_in_a_search => start_searches(socket)
    :reset_in_a_search => {
      start_searches(socket)
      Net.reset_on_close(socket)
    }
  }

  Net.close(socket)
}

// Without an ending, the customer opens a connection. With one, they end their oldest.
data Move { is_anns: Bool, ending: Ending? }

type Room = Int where 2 <= it <= 5

test "a customer gets in just when they have under half of the room, whatever came before" (
  room: Room,
  moves: [Move; 16],
) {
  set_time_limit(120s)
  with_room_for(room, () => {
    tokens = [ann_token, bo_token]
    for token in tokens {
      sign_in("tool", token)
      upload_visits(80)
      close("tool")
      wait(100ms)
    }

    limit = room / 2
    var open = [List<net.Conn>(), List<net.Conn>()]
    for Move { is_anns, ending } in moves {
      who = if is_anns { 0 } else { 1 }
      if ending is some(how) and not open[who].is_empty() {
        end(open[who].remove(0), how)
        continue
      }

      expected: Text = if open[0].size + open[1].size == room {
        "BYE full"
      } else if open[who].size == limit {
        "ERR quota the limit is {limit} connections"
      } else {
        "OK"
      }

      socket = connect()
      expect ask(socket, "AUTH {tokens[who]}") == expected
      if expected == "OK" { open[who].push(socket) } else { end(socket, :close) }
    }

    for sockets in open {
      for socket in sockets { expect ask(socket, "TRACKS").starts_with("OK 2\n") }
    }
  })
}

test "a connection that ends 100 times over leaves its customer's limit as it was" {
  set_time_limit(120s)
  with_room_for(8, () => {
    for name in ["tool", "second", "third"] { sign_in(name) }
    upload_visits(80)
    for i in 0..100 {
      socket = connect()
      expect ask(socket, "AUTH {ann_token}") == "OK"
      end(socket, Ending.all[i % Ending.all.size])
    }

    sign_in("fourth")
    expect send("fifth", "AUTH {ann_token}") == over_4
  })
}

test "a customer who closes every connection in a search can open them all again at once" {
  with_room_for(8, () => {
    for i in 0..4 { sign_in("bo-{i}", bo_token) }
    sign_in("tool")
    upload_visits(80)
    close("tool")

    simulate(only: [], () => {
      _ = tasks.map_index(4, _ => {
        for _ in 0..2 {
          socket = connect()
          expect ask(socket, "AUTH {ann_token}") == "OK"
          end(socket, :close_in_a_search)
        }
      })
    })
  })
}

test "a connection that ends while its upload waits for the disk makes way for a new one" {
  (ending, delay): (Ending, Duration) = each((:close, 100ms), (:reset, 5s))
  (is_full, token) = each((false, ann_token), (true, ann_token), (true, bo_token))
  with_room_for(2, "{ann_and_bo},cy:cys-token", () => {
    if is_full { sign_in("cy", "cys-token") }
    socket = connect()
    expect ask(socket, "AUTH {ann_token}") == "OK"
    set_disk_fault(:slow(delay))
    expect Net.write(socket, "UPLOAD elk {at(0, 0.0)}\n") is :sent
    wait(10ms)
    end(socket, ending)
    expect ask(connect(), "AUTH {token}") == "OK"
  })
}

test "a connection that's half closed counts until its results have been sent" {
  with_room_for(8, () => {
    for name in ["tool", "second", "third"] { sign_in(name) }
    upload_visits(80)
    socket = connect()
    expect ask(socket, "AUTH {ann_token}") == "OK"
    start_searches(socket)
    Net.shutdown(socket)

    wait(30s)
    expect send("too-soon", "AUTH {ann_token}") == over_4
    expect read_to_the_end(socket).count("DONE ") == 8
    sign_in("fourth")
  })
}

test "a connection stops counting when it's dropped for its silence, or for not reading" {
  with_room_for(2, () => {
    sign_in("tool")
    upload_visits(80)
    close("tool")
    wait(100ms)

    socket = connect()
    expect ask(socket, "AUTH {ann_token}") == "OK"
    is_searching = each(false, true)
    if is_searching { start_searches(socket) }
    wait(50s)
    expect send("too-soon", "AUTH {ann_token}") == "ERR quota the limit is 1 connections"
    wait(if is_searching { 90s } else { 5m })
    sign_in("later")
  })
}

// ## Deleted tracks and the limits

const clearing = "ERR clearing deleted tracks are still being removed, so try again later"

fn with_quota(quota: Quota, scene: fn()) {
  scenarios.run(() => main_with_limits(quota: quota), settings: settings(), () => {
    sign_in("tool")
    scene()
  })
}

// The first sweep comes 5 seconds after a start, and each request takes a tenth of a second.
test "a deleted track's readings count until it has been cleared away" {
  with_quota(Quota { readings: 10 }, () => {
    expect upload_seconds("tool", "elk", 8) == "OK 8"
    expect send("tool", "DELETE elk") == "OK"
    expect upload_seconds("tool", "wolf", 3) == clearing
    expect send("tool", "TRACKS") == "OK 0"
    expect upload_seconds("tool", "wolf", 2) == "OK 2"
    expect upload_seconds("tool", "wolf", 2) == "OK 0"
    expect upload_seconds("tool", "wolf", 9, from: 2) == "ERR quota the limit is 10 readings"
    expect send("tool", "UPLOAD wolf {at(5, 0.0)} {at(0, 1.0)}").starts_with("ERR conflict ")

    wait(10s)
    expect upload_seconds("tool", "wolf", 8, from: 2) == "OK 8"
  })
}

test "a deleted track still counts after a restart, and only for its own customer" {
  with_quota(Quota { readings: 10 }, () => {
    expect upload_seconds("tool", "elk", 8) == "OK 8"
    expect send("tool", "DELETE elk") == "OK"
    restart_each_way()

    sign_in("ann")
    sign_in("bo", bo_token)
    expect upload_seconds("ann", "elk", 3) == clearing
    expect upload_seconds("bo", "elk", 10) == "OK 10"
    expect upload_seconds("ann", "elk", 3) == clearing

    wait(10s)
    expect upload_seconds("ann", "elk", 3) == "OK 3"
  })
}

test "a deleted track counts as a track until it has been cleared away" {
  with_quota(Quota { tracks: 3 }, () => {
    for animal in ["elk", "wolf", "bear"] { expect upload_seconds("tool", animal, 1) == "OK 1" }
    expect send("tool", "DELETE elk") == "OK"
    expect upload_seconds("tool", "fox", 1) == clearing
    expect upload_seconds("tool", "wolf", 1, from: 1) == "OK 1"

    wait(10s)
    expect upload_seconds("tool", "fox", 1) == "OK 1"
    expect upload_seconds("tool", "lynx", 1) == "ERR quota the limit is 3 tracks"
  })
}

test "tools that upload and delete at once can't get past the limit together" {
  with_quota(Quota { readings: 10 }, () => {
    for i in 0..3 { sign_in("tool-{i}") }
    simulate(only: [], () => {
      replies = tasks.map_index(3, i => {
        requests = "UPLOAD elk-{i} {at(0, 0.0)} {at(1, 0.0)}\nDELETE elk-{i}\n".repeat(3)
        reply = write_bytes_until(
          "tool-{i}",
          requests,
          10s,
          so_far => so_far.bytes().count(byte => byte == '\n') == 6,
        )
        reply.bytes().utf8_lossy()
      })

      expect replies.sum(reply => reply.count("OK 2")) == 5
      expect replies.sum(reply => reply.count(clearing)) == 4
    })
  })
}

test "a customer's deleted track is cleared away without waiting for all of another's" {
  with_quota(Quota { tracks: 20 }, () => {
    sign_in("bo", bo_token)
    for (connection, deleted) in [("tool", 20), ("bo", 1)] {
      uploads = List.filled_by(20, i => "UPLOAD elk-{i} {at(0, 0.0)}")
      deletes = List.filled_by(deleted, i => "DELETE elk-{i}")
      expect send(connection, (uploads + deletes).join("\n")).count("OK") == 20 + deleted
    }

    expect upload_seconds("bo", "wolf", 1) == clearing
    since = checkpoint()
    set_disk_fault(:slow(1s))
    wait(15s)
    expect upload_seconds("bo", "wolf", 1) == "OK 1"
    expect not since.was_logged("the readings of deleted tracks have been removed")
  })
}

// The release before `clearing` saved 5 readings each for elk and wolf, gave out this marker beside
// the first of their two encounters, and was stopped just after it deleted a bear's 3 readings.
const earlier_data = embed "../test/earlier_data/"

const earlier_marker = "2020-01-01T00:01:29Z/hB5lToXpyiDNg5E10Trmdhg8GVDDAIJUMF7R4Bta4QtehMYNIRtlIt"
  + "hdHlf3Eg56ZAYBRHdvbGYeV_cSDnpkBoTGDSEbZSLYXR4p9BIOemQGAUNlbGseKfQSDnpkBg/f4115fd9"

test "an earlier release's marker works, and what it deleted is cleared away and counts for nobody" {
  scenarios.run(
    () => main_with_limits(quota: Quota { tracks: 3, readings: 11 }),
    autostart: false,
    settings: settings(),
    () => {
      for (name, contents) in earlier_data { write_file("data/{name}", contents) }
      since = checkpoint()
      start([])
      sign_in("tool")
      expect send("tool", "TRACKS") == "OK 2\nTRACK elk 5\nTRACK wolf 5"
      expect upload_seconds("tool", "bear", 1) == "OK 1"
      expect not since.was_logged("the readings of deleted tracks have been removed")

      wait(10s)
      expect since.was_logged("the readings of deleted tracks have been removed")
      expect run_search("tool", "CONTINUE s {earlier_marker}")
        == ["2020-01-01T00:02:58Z 2020-01-01T00:03:02Z"]
    },
  )
}

// The release before `max_parting` gave these out for `HERD h elk,wolf` on that data. The marker
// was beside the first encounter.
const earlier_herd_marker = "2020-01-01T00:01:02Z/guErRd0fQPrzN60dYU2D2MbpyiDNGz_hC14BAA/2c800fb8"

const earlier_roll =
  "gh5l8n-DkTXROuZ2GDwZUMMAogI1QeboAITGDSEbZSLYXR4p9BIOemQGAUNlbGseKfQSDnpkBgGExg"
    + "0hG2Ui2F0eV_cSDnpkBgFEd29sZh5X9xIOemQG"

test "an earlier release's roll works with its marker, and with the markers that follow" {
  scenarios.run(main, autostart: false, settings: settings(), () => {
    for (name, contents) in earlier_data { write_file("data/{name}", contents) }
    start([])
    sign_in("tool")
    output = send("tool", "CONTINUE h {earlier_herd_marker} {earlier_roll}")
    expect marker_and_roll(output) == (earlier_herd_marker, earlier_roll)
    expect encounters_in(output, "h") == ["2020-01-01T00:02:58Z 2020-01-01T00:03:02Z elk wolf"]
    expect run_search("tool", "CONTINUE h {last_marker(output)} {earlier_roll}") == []
  })
}
