// What a research tool does in a scene.
import fake_net
import net
import server/scenarios { write_bytes }
import ./output { encounters_in }

pub const ann_token = "0123456789abcdef-ann"
pub const bo_token = "0123456789abcdef-bo"

// ## Named connections

// Sends a line on the named connection, which stays open, and returns all that comes back.
pub fn send(connection: Str, request: Str) -> Text {
  write_bytes(connection, "{request}\n", 10s).bytes().utf8_lossy().trim_end()
}

// Returns what arrives on the named connection without a request.
pub fn receive(connection: Str) -> Text { write_bytes(connection, "", 10s).bytes().utf8_lossy() }

pub fn sign_in(connection: Str, token: Str = ann_token) {
  expect send(connection, "AUTH {token}") == "OK"
}

// Starts or continues a search, which has to finish, and returns its encounters.
pub fn run_search(connection: Str, request: Str) -> List<Text> {
  id = request.words().get(1) else panic("the id follows the command")
  output = send(connection, request)
  expect output.ends_with("\nDONE {id}")
  encounters_in(output, id)
}

// ## Sockets
// Unlike a named connection, a socket can be reset or half closed, or come from another address.

pub fn connect() -> net.Conn {
  :ok(socket) = Net.connect("127.0.0.1", 8090) else panic("the server is listening")
  socket
}

pub const guesser = "93.184.216.34"

// A scene's own connections come from a local address, and those aren't throttled.
pub fn connect_from(address: Str) -> net.Conn {
  fake_net.at(address)
  connect()
}

const most_read = 1_000

// Sends a line, and returns the first of what comes back, without its last line feed.
pub fn ask(socket: net.Conn, request: Str) -> Text {
  expect Net.write(socket, "{request}\n") is :sent

  var reply = List<u8>()
  expect Net.read(socket, edit reply, most_read) is :ok(_)
  expect reply.ends_with("\n") or reply.size == most_read
  reply.utf8_lossy().trim_suffix("\n")
}

pub fn read_to_the_end(socket: net.Conn) -> Text {
  var output = List<u8>()
  while Net.read(socket, edit output, 1 << 20) is :ok(_) {}
  output.utf8_lossy()
}
