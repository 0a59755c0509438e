// Handles one connection: it reads each line, and sends the reply.
import error
import net
import tasks
import server/auth_throttle
import server/config
import server/listener
import server/rules
import ./protocol { max_line_size }
import ./refusal { Refusal }
import ./state { Customer, database }

const max_sign_in_size = 1_024

pub const options: listener.Options = listener.Options {
  idle_timeout: 5m,
  request_read_timeout: 2m,
  shutdown_timeout: 4s,
  files_per_connection: 0,
  memory_per_connection: 4 << 20,
  limits: tasks.Limits { cpu: :per_slice(10s), memory: 64 << 20 },
}

pub fn handle_connection(edit connection: listener.Connection, tokens: config.Tokens) {
  customer = sign_in(edit connection, tokens)
    else return connection.send("ERR {Refusal.unauthorized.describe()}\n")
  connection.send("OK\n")

  loop {
    connection.mark_idle()
    line = connection.read_line(max_line_size)
    reply = respond(customer, protocol.parse(line)) catch e {
      match e {
        // The client may be speaking another protocol, so its later lines mustn't run as commands.
        Refusal(:unknown_command) =>
          return connection.send("ERR {Refusal.unknown_command.describe()}\n")
        Refusal(reason) => "ERR {reason.describe()}\n"
        error.Error(failure) => "ERR {report_store_failure(failure)}\n"
      }
    }

    connection.send(reply)
  }
}

fn sign_in(edit connection: listener.Connection, tokens: config.Tokens) -> Customer? {
  connection.mark_idle()
  line = connection.read_line(max_sign_in_size)
  token = try protocol.parse_sign_in(line)
  match auth_throttle.verify_token_text(connection.socket, token, tokens) {
    :valid(customer) => customer
    :invalid | :try_later => none
  }
}

// Returns the lines of the reply.
fn respond(customer: Customer, request: protocol.Request) -> Text {
  match request {
    :upload(animal, readings) => {
      added = database.change(rules.no_caller(), (state, tx) => {
        state.upload(customer, animal, readings, tx.now)
      })

      "OK {added}\n"
    }
    :list_tracks => {
      lines = database.state()
        .reading_counts(customer)
        .map(((animal, count)) => "TRACK {animal} {count}\n")
      "OK {lines.size}\n{lines.join("")}"
    }
    :delete(animal) => {
      database.change(rules.no_caller(), (state, tx) => {
        tx.allow_when_full()
        state.delete(customer, animal)
      })

      "OK\n"
    }
  }
}

// Logs the failure, and returns what the client is told of it.
fn report_store_failure(failure: error.Error) -> Text {
  Log.line("the store failed: {failure}")
  if failure.had_no_effect() {
    "unavailable try again later"
  } else {
    "unconfirmed it may have been saved, and is safe to send again"
  }
}

pub fn send_goodbye(socket: net.Conn, reason: listener.EndReason) {
  match reason {
    :full => _ = Net.write(socket, "BYE full\n")
    :idle => _ = Net.write(socket, "BYE idle\n")
    :draining => _ = Net.write(socket, "BYE shutdown\n")
    :too_long => _ = Net.write(socket, "BYE too_long\n")
    :stopped(_) | :closed | :aborted => {}
  }
}
