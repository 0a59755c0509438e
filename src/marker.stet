// A marker holds all that's needed to go on with a search, so the server keeps nothing for one that
// has stopped, and a marker still works on another connection or after a restart.
import bytes { Bytes }
import codec
import crc
import ./encounters { Criteria, Progress }
import ./reading { format_time, last_second, Second }
import ./state { Version }

pub data Marker { a: Version, b: Version, criteria: Criteria, progress: Progress = Progress {} }

Marker is Bytes

// Every encounter that ended before this time comes before the marker.
pub fn Marker.complete_before(self) -> Second { (@progress.undecided() - 1).clamp(0, last_second) }

pub fn Marker.text(self) -> Text {
  claim result.starts_with("{format_time(@complete_before())}/")

  spell(@complete_before(), bytes.encode(self))
}

// The time is for the client to read. The checksum catches damage, but not forgery, which could
// only spoil the forger's own search.
pub fn spell(time: Second, contents: [u8]) -> Text {
  "{format_time(time)}/{codec.base64_url(contents)}/{crc.crc32(0, contents).hex(8)}"
}

// An earlier release's marker has fewer fields, so it's checked against its own bytes.
pub fn parse(text: Str) -> Marker? {
  claim if result is some(marker) { text.starts_with("{format_time(marker.complete_before())}/") }

  contents = try contents_of(text)
  marker = try bytes.try_decode<Marker>(contents)
  if spell(marker.complete_before(), contents) == text { marker } else { none }
}

pub fn contents_of(text: Str) -> List<u8>? {
  claim if text.parts('/').get(1) is some(word) {
    result == codec.base64_decoded_strict(word, codec.base64_url_safe)
  }

  codec.from_base64_exact(try text.split('/').get(1), codec.base64_url_safe)
}

// That a time is written without a slash is only tested.
pub proof fn a_marker_reads_back(marker: Marker) {
  spec time = format_time(marker.complete_before())
  claim if not time.has('/') { parse(marker.text()) == marker }

  spec contents = bytes.encode(marker)
  contents_read_back(marker.complete_before(), contents)
  prove bytes.try_decode<Marker>(contents) == marker
  prove identical(bytes.try_decode<Marker>(contents), some(marker))
}

pub proof fn contents_read_back(second: Second, contents: [u8]) {
  require spell(second, contents) returns _

  spec time = format_time(second)
  claim if not time.has('/') { contents_of(spell(second, contents)) == contents }

  spec word = codec.base64_url(contents)
  prove not word.has('/')
  prove if not time.has('/') { spell(second, contents).parts('/').get(1) == word }
}
