// Parses a line into a request. README.md describes the protocol.
import ./reading { Reading }
import ./refusal { Refusal }

pub const max_line_size = 1 << 20
const max_readings_per_upload = 10_000

const name_characters =
  ascii_set_where(c => c is 'a'..='z' | 'A'..='Z' | '0'..='9' | '.' | '-' | '_')

pub type Name = Text where 1 <= it.size <= 64 and it.bytes.all(byte => name_characters.has(byte))

pub type Request =
  | upload(animal: Name, readings: List<Reading>)
  | list_tracks
  | delete(animal: Name)

// Returns the token, if the line is the one that a connection has to begin with.
pub fn parse_sign_in(line: [u8]) -> Str? { (try line.utf8()).strip_prefix("AUTH ") }

pub fn parse(line: [u8]) -> Request {
  words = (line.utf8() else fail Refusal.unknown_command).words().list()
  match words {
    ["UPLOAD", animal, _, ..] => :upload(parse_name(animal), parse_readings(words[2..]))
    ["UPLOAD", ..] => fail Refusal.usage("UPLOAD animal time,latitude,longitude ...")
    ["TRACKS"] => :list_tracks
    ["TRACKS", ..] => fail Refusal.usage("TRACKS")
    ["DELETE", animal] => :delete(parse_name(animal))
    ["DELETE", ..] => fail Refusal.usage("DELETE animal")
    else => fail Refusal.unknown_command
  }
}

fn parse_name(word: Str) -> Name { Name.of(word) else fail Refusal.bad_name }

fn parse_readings(words: [Str]) -> List<Reading> {
  if words.size > max_readings_per_upload { fail Refusal.too_many_readings }
  var readings = List<Reading>()
  for index, word in words {
    readings.push(reading.parse(word) else fail Refusal.bad_reading(index + 1))
  }

  readings
}
