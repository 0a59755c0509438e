// How a connection begins, is read and ends.
import server/scenarios { checkpoint, send_sigterm, wait, write_bytes }
import ../main { with_server }
import ./helpers/client { ann_token, ask, bo_token, connect_from, guesser, receive, send, sign_in }
import ./helpers/samples { at, stays }

with scenarios

// ## Signing in

test "without a valid token, the connection is closed and nothing is run" {
  with_server(() => {
    first_line = each("AUTH wrong", "AUTH ", "AUTH", "TRACKS", "")
    reply = write_bytes("stranger", "{first_line}\nTRACKS\n", 1s)
    expect reply.bytes() == "ERR unauthorized begin with AUTH and a valid token\n"
    expect reply.is_closed()
  })
}

test "after 30 wrong tokens, an address has to wait to guess, but a long token still signs in" {
  with_server(() => {
    for _ in 0..30 {
      expect ask(connect_from(guesser), "AUTH guess").starts_with("ERR unauthorized ")
    }

    expect ask(connect_from(guesser), "AUTH guess")
      == "ERR throttled too many wrong tokens have come from this address"
    expect ask(connect_from(guesser), "AUTH {ann_token}") == "OK"
    expect ask(connect_from("93.184.216.35"), "AUTH guess").starts_with("ERR unauthorized ")

    wait(2s)
    expect ask(connect_from(guesser), "AUTH guess").starts_with("ERR unauthorized ")
  })
}

// ## Lines

test "a line may end in CR LF and have any blanks between its words, but a command is in capitals" {
  with_server(() => {
    for (request, reply) in [
      ("AUTH {ann_token}", "OK\n"),
      ("UPLOAD  elk\t{stays(44.9, "00:00:00")} ", "OK 1\n"),
      ("TRACKS", "OK 1\nTRACK elk 1\n"),
    ] {
      expect write_bytes("windows", "{request}\r\n", 1s).bytes() == reply
    }

    reply = write_bytes("windows", "tracks\r\n", 1s)
    expect reply.bytes() == "ERR unknown_command that isn't a command\n" and reply.is_closed()
  })
}

// ## Ending a connection

test "a line that isn't a command closes the connection, and the lines after it aren't run" {
  with_server(() => {
    sign_in("confused")
    line: List<u8> = each(concat(["HELLO"]), [], concat(["AUTH {bo_token}"]), [0xff])
    reply = write_bytes("confused", concat([line, "\nUPLOAD elk {at(0, 1.0)}\n"]), 1s)
    expect reply.bytes() == "ERR unknown_command that isn't a command\n"
    expect reply.is_closed()
    expect send("tool", "UPLOAD elk {at(0, 1.0)}") == "OK 1"
  })
}

test "a shutdown says goodbye to an idle client, and doesn't wait for it" {
  with_server(() => {
    since = checkpoint()
    send_sigterm()
    expect since.exit_codes() == [0]
    expect checkpoint().at - since.at < 1_000
    expect receive("tool") == "BYE shutdown\n"
  })
}

test "a client is told goodbye after 5 minutes of silence, and no sooner" {
  with_server(() => {
    wait(4m + 59s)
    expect send("tool", "TRACKS") == "OK 0"
    wait(5m + 1s)
    reply = write_bytes("tool", "", 1s)
    expect reply.bytes() == "BYE idle\n" and reply.is_closed()
  })
}

test "a line that's too long ends the connection, before or after signing in" {
  with_server(() => {
    (connection, size) = each(("stranger", 1_025), ("tool", (1 << 20) + 1))
    reply = write_bytes(connection, "{"x".repeat(size)}\n", 10s)
    expect reply.bytes() == "BYE too_long\n" and reply.is_closed()
  })
}

test "a request has 2 minutes to arrive, however steadily it trickles in" {
  with_server(() => {
    for _ in 0..4 { expect write_bytes("tool", "x", 29s).bytes() == "" }
    reply = write_bytes("tool", "x", 10s)
    expect reply.bytes() == "BYE idle\n" and reply.is_closed()
  })
}
