// A herd search's marker and its roll together hold all that's needed to go on with it. The roll
// grows with the herd, so a marker has only a fingerprint of it.
import bytes { Bytes }
import codec
import xxh
import ./herd { Position }
import ./marker { contents_of, spell }
import ./reading { format_time }
import ./roll { Roll }

// Like a marker's checksum, it catches damage and mix-ups, but not forgery.
pub type Fingerprint = u64

pub data HerdMarker { roll: Fingerprint, position: Position }

HerdMarker is Bytes

pub fn HerdMarker.text(self) -> Text {
  claim result.starts_with("{format_time(@position.complete_before())}/")

  spell(@position.complete_before(), bytes.encode(self))
}

pub fn roll_text(roll: Roll) -> Text { codec.base64_url(bytes.encode(roll)) }

pub fn fingerprint(roll: Roll) -> Fingerprint { xxh.xxh64(bytes.encode(roll)) }

// Returns none unless both are whole, and the marker was given out with that roll.
pub fn parse(marker_word: Str, roll_word: Str) -> (Roll, Position)? {
  marker = try parse_marker(marker_word)
  contents = try codec.from_base64_exact(roll_word, codec.base64_url_safe)
  if xxh.xxh64(contents) != marker.roll { return none }
  (try bytes.try_decode<Roll>(contents), marker.position)
}

fn parse_marker(text: Str) -> HerdMarker? {
  contents = try contents_of(text)
  marker = try bytes.try_decode<HerdMarker>(contents)
  if spell(marker.position.complete_before(), contents) == text { marker } else { none }
}
