// Handles one connection: it signs the client in, and then sends replies and results.
import net
import tasks
import server/auth_throttle
import server/config
import server/listener
import ./admission { Pass, slots_per_place }
import ./lines
import ./memory { memory_per_place }
import ./protocol { max_line_size }
import ./refusal { Refusal }
import ./session { Session }
import ./state { Quota }

const max_sign_in_size = 1_024

// How much a client may send ahead while it isn't reading its results.
const max_unread_size = 4 * max_line_size

const nothing_else = tasks.Notify.new()

pub const options: listener.Options = listener.Options {
  idle_timeout: 5m,
  request_read_timeout: 2m,
  shutdown_timeout: 4s,
  files_per_connection: 0,
  memory_per_connection: memory_per_place / slots_per_place,
  limits: tasks.Limits { cpu: :per_slice(10s), memory: 64 << 20 },
}

pub fn handle_connection(
  edit connection: listener.Connection,
  tokens: config.Tokens,
  quota: Quota,
) {
  pass = sign_in(edit connection, tokens) catch Refusal(reason) {
    return connection.send(lines.refused(reason))
  }

  connection.send(lines.ok)

  var session = Session(pass.customer, quota)
  converse(edit connection, edit session) catch :closed {
    // A client that has closed only its sending side is still waiting for its results.
    while session.has_searches() { send_turn(edit connection, edit session) }
  }
}

// Requests and turns alternate, so that neither can keep the other waiting.
fn converse(edit connection: listener.Connection, edit session: Session) {
  loop {
    connection.mark_idle()
    if not session.has_searches() or has_line(edit connection) {
      reply = session.respond(connection.read_line(max_line_size))
      connection.send_while_reading(reply.text, max_unread_size)
      if reply.is_last { return }
    }

    if session.has_searches() { send_turn(edit connection, edit session) }
  }
}

// Returns whether `read_line` would end without waiting.
fn has_line(edit connection: listener.Connection) -> Bool {
  if connection.buffered().has('\n') { return true }
  _ = connection.wait_for_more_input_or(nothing_else, 0s, () => false)
  connection.buffered().has('\n') or connection.buffered_size() > max_line_size + 1
}

// The send waits for a client that reads slowly, so results never pile up in memory.
fn send_turn(edit connection: listener.Connection, edit session: Session) {
  connection.send_while_reading(session.take_turn(), max_unread_size)
  connection.mark_idle()

  // A shutdown doesn't wait for searches, since they can be continued from their markers.
  if not tasks.yield_now() or listener.is_draining() { fail listener.EndReason.draining }
}

fn sign_in(edit connection: listener.Connection, tokens: config.Tokens) -> Pass {
  connection.mark_idle()
  admission.wait_for_newcomer(edit connection)

  line = connection.read_line(max_sign_in_size)
  token = protocol.parse_sign_in(line) else fail Refusal.unauthorized
  match auth_throttle.verify_token_text(connection.socket, token, tokens) {
    :valid(customer) => admission.admit(customer, connection.socket)
    :invalid => fail Refusal.unauthorized
    :try_later => fail Refusal.throttled
  }
}

pub fn send_goodbye(socket: net.Conn, reason: listener.EndReason) {
  if lines.goodbye(reason) is some(line) { _ = Net.write(socket, line) }
}
