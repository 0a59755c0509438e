// How customers share the server's connections.
import net
import tasks
import server/scenarios { close, set_disk_fault, wait, write_bytes }
import ../main { ann_and_bo, with_room_for }
import ./helpers/client {
  ann_token, ask, bo_token, connect, connect_from, guesser, read_to_the_end, send, sign_in,
}
import ./helpers/samples { at, criteria, upload_visits }

with scenarios

const over_4 = "ERR quota the limit is 4 connections"

// ## Signing in at the limit

test "the only customer may have every connection, even with two tokens" {
  tokens = each("ann:{ann_token}", "ann:{ann_token},ann:{bo_token}")
  with_room_for(8, tokens, () => {
    for i in 0..8 { sign_in("ann-{i}") }
    expect send("ninth", "AUTH {ann_token}") == "BYE full"
  })
}

test "a customer gets half of the connections, and the rest are left for the others" {
  (room, limit) = each((8, 4), (7, 3), (3, 1), (2, 1))
  with_room_for(room, () => {
    for i in 0..limit { sign_in("ann-{i}") }
    reply = write_bytes("extra", "AUTH {ann_token}\nUPLOAD elk {at(0, 1.0)}\n", 1s)
    expect reply.bytes() == "ERR quota the limit is {limit} connections\n" and reply.is_closed()

    close("extra")
    sign_in("bo", bo_token)
    for i in 0..limit { expect send("ann-{i}", "TRACKS") == "OK 0" }
  })
}

test "a customer may sign in on a server that has room for just one connection" {
  with_room_for(1, () => sign_in("tool"))
}

test "of 6 sign-ins at once, just 4 succeed" {
  with_room_for(8, () => simulate(only: [], () => {
    replies = tasks.map_index(6, i => send("ann-{i}", "AUTH {ann_token}"))
    expect replies.sorted() == [over_4, over_4, "OK", "OK", "OK", "OK"]
  }))
}

test "a customer's tokens share one limit, and passing it isn't a wrong try" {
  with_room_for(8, "ann:{ann_token},ann:short,bo:{bo_token}", () => {
    for i in 0..4 { sign_in("ann-{i}") }
    for _ in 0..40 { expect ask(connect_from(guesser), "AUTH short") == over_4 }
    expect ask(connect_from(guesser), "AUTH guess").starts_with("ERR unauthorized ")
  })
}

test "refused connections that are left open don't keep another customer out" {
  with_room_for(8, () => {
    for i in 0..4 { sign_in("ann-{i}") }
    for i in 4..32 { expect send("ann-{i}", "AUTH {ann_token}") == over_4 }
    for i in 0..4 { sign_in("bo-{i}", bo_token) }
    expect send("newcomer", "AUTH {bo_token}") == "BYE full"
  })
}

test "a newcomer to a full server is told so, even if it says nothing" {
  with_room_for(2, () => {
    sign_in("tool")
    sign_in("bo", bo_token)
    reply = write_bytes("newcomer", "", 1s)
    expect reply.bytes() == "BYE full\n" and reply.is_closed()
  })
}

test "a full server still checks a newcomer's token, answers within a second and disturbs nobody" {
  with_room_for(8, () => {
    for i in 0..8 {
      sign_in("tool-{i}", if i < 4 { ann_token } else { bo_token })
    }

    for (token, expected) in [
      ("wrong", "ERR unauthorized begin with AUTH and a valid token\n"),
      (ann_token, "BYE full\n"),
    ] {
      reply = write_bytes("newcomer-{token}", "AUTH {token}\n", 1s)
      expect reply.bytes() == expected and reply.is_closed()
    }

    for i in 0..8 { expect send("tool-{i}", "TRACKS") == "OK 0" }
  })
}

test "sign-ins that wait at the limit are refused within a second, and don't keep Bo out" {
  with_room_for(8, () => {
    for i in 0..4 { sign_in("ann-{i}") }
    _ = tasks.map_index(40, i => {
      _ = tasks.sleep(10ms * i)
      (socket, began) = (connect(), Clock.monotonic())
      if i % 10 == 9 {
        expect ask(socket, "AUTH {bo_token}") == "OK"
      } else {
        expect ask(socket, "AUTH {ann_token}") == over_4
      }

      expect Clock.monotonic() - began < 1s
    })
  })
}

// ## Connections that end

// A client can leave 64 KB unread, so these searches last until it reads them.
fn start_searches(socket: net.Conn) {
  requests = List.filled_by(8, i => "SEARCH s{i} elk wolf {criteria}")
  expect ask(socket, requests.join("\n")).starts_with("OK ")
}

type Ending = close | reset | not_a_command | too_long | close_in_a_search | reset_in_a_search

// Gives the server no time to see the connection end.
fn end(take socket: net.Conn, ending: Ending) {
  match ending {
    :close => {}
    :reset => Net.reset_on_close(socket)
    :not_a_command => expect ask(socket, "HELLO").starts_with("ERR unknown_command ")
    :too_long => expect ask(socket, "x".repeat((1 << 20) + 1)) == "BYE too_long"
    :close_in_a_search => start_searches(socket)
    :reset_in_a_search => {
      start_searches(socket)
      Net.reset_on_close(socket)
    }
  }

  Net.close(socket)
}

// Without an ending, the customer opens a connection. With one, they end their oldest.
data Move { is_anns: Bool, ending: Ending? }

type Room = Int where 2 <= it <= 5

test "a customer gets in just when they have under half of the room, whatever came before" (
  room: Room,
  moves: [Move; 16],
) {
  set_time_limit(120s)
  with_room_for(room, () => {
    tokens = [ann_token, bo_token]
    for token in tokens {
      sign_in("tool", token)
      upload_visits(80)
      close("tool")
      wait(100ms)
    }

    limit = room / 2
    var open = [List<net.Conn>(), List<net.Conn>()]
    for Move { is_anns, ending } in moves {
      who = if is_anns { 0 } else { 1 }
      if ending is some(how) and not open[who].is_empty() {
        end(open[who].remove(0), how)
        continue
      }

      expected: Text = if open[0].size + open[1].size == room {
        "BYE full"
      } else if open[who].size == limit {
        "ERR quota the limit is {limit} connections"
      } else {
        "OK"
      }

      socket = connect()
      expect ask(socket, "AUTH {tokens[who]}") == expected
      if expected == "OK" { open[who].push(socket) } else { end(socket, :close) }
    }

    for sockets in open {
      for socket in sockets { expect ask(socket, "TRACKS").starts_with("OK 2\n") }
    }
  })
}

test "a connection that ends 100 times over leaves its customer's limit as it was" {
  set_time_limit(120s)
  with_room_for(8, () => {
    for name in ["tool", "second", "third"] { sign_in(name) }
    upload_visits(80)
    for i in 0..100 {
      socket = connect()
      expect ask(socket, "AUTH {ann_token}") == "OK"
      end(socket, Ending.all[i % Ending.all.size])
    }

    sign_in("fourth")
    expect send("fifth", "AUTH {ann_token}") == over_4
  })
}

test "a customer who closes every connection in a search can open them all again at once" {
  with_room_for(8, () => {
    for i in 0..4 { sign_in("bo-{i}", bo_token) }
    sign_in("tool")
    upload_visits(80)
    close("tool")

    simulate(only: [], () => {
      _ = tasks.map_index(4, _ => {
        for _ in 0..2 {
          socket = connect()
          expect ask(socket, "AUTH {ann_token}") == "OK"
          end(socket, :close_in_a_search)
        }
      })
    })
  })
}

test "a connection that ends while its upload waits for the disk makes way for a new one" {
  (ending, delay): (Ending, Duration) = each((:close, 100ms), (:reset, 5s))
  (is_full, token) = each((false, ann_token), (true, ann_token), (true, bo_token))
  with_room_for(2, "{ann_and_bo},cy:cys-token", () => {
    if is_full { sign_in("cy", "cys-token") }
    socket = connect()
    expect ask(socket, "AUTH {ann_token}") == "OK"
    set_disk_fault(:slow(delay))
    expect Net.write(socket, "UPLOAD elk {at(0, 0.0)}\n") is :sent
    wait(10ms)
    end(socket, ending)
    expect ask(connect(), "AUTH {token}") == "OK"
  })
}

test "a connection that's half closed counts until its results have been sent" {
  with_room_for(8, () => {
    for name in ["tool", "second", "third"] { sign_in(name) }
    upload_visits(80)
    socket = connect()
    expect ask(socket, "AUTH {ann_token}") == "OK"
    start_searches(socket)
    Net.shutdown(socket)

    wait(30s)
    expect send("too-soon", "AUTH {ann_token}") == over_4
    expect read_to_the_end(socket).count("DONE ") == 8
    sign_in("fourth")
  })
}

test "a connection stops counting when it's dropped for its silence, or for not reading" {
  with_room_for(2, () => {
    sign_in("tool")
    upload_visits(80)
    close("tool")
    wait(100ms)

    socket = connect()
    expect ask(socket, "AUTH {ann_token}") == "OK"
    is_searching = each(false, true)
    if is_searching { start_searches(socket) }
    wait(50s)
    expect send("too-soon", "AUTH {ann_token}") == "ERR quota the limit is 1 connections"
    wait(if is_searching { 90s } else { 5m })
    sign_in("later")
  })
}
