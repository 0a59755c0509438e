// A herd search's marker and its roll together hold all that's needed to go on with it. The roll
// grows with the herd, so a marker has only a fingerprint of it.
import bytes { Bytes }
import codec
import xxh
import ./herd { Position }
import ./marker_form { contents_read_back, ShowsTime }
import ./reading { format_time, Second }
import ./roll { Roll }

// Like a marker's checksum, it catches damage and mix-ups, but not forgery.
pub type Fingerprint = u64

pub data HerdMarker { roll_fingerprint: Fingerprint, position: Position }

HerdMarker is Bytes { roll_fingerprint as "roll" }

pub HerdMarker is ShowsTime {
  fn complete_before(self) -> Second { @position.complete_before() }
}

pub fn HerdMarker.text(self) -> Text {
  claim result.starts_with("{format_time(@position.complete_before())}/")

  marker_form.write(self)
}

pub fn roll_text(roll: Roll) -> Text { codec.base64_url(bytes.encode(roll)) }

pub fn fingerprint(roll: Roll) -> Fingerprint { xxh.xxh64(bytes.encode(roll)) }

// Returns none unless both are whole, and the marker was given out with that roll. A roll from
// before saved/0007 would now be written with more fields, and so get another fingerprint. So a
// continued search keeps the one in its marker.
pub fn parse(marker_word: Str, roll_word: Str) -> (Roll, HerdMarker)? {
  claim if result is some((_, marker)) {
    marker_word.starts_with("{format_time(marker.position.complete_before())}/")
  }

  marker = try parse_marker(marker_word)
  contents = try codec.from_base64_exact(roll_word, codec.base64_url_safe)
  if xxh.xxh64(contents) != marker.roll_fingerprint { return none }
  (try bytes.try_decode<Roll>(contents), marker)
}

pub fn parse_marker(text: Str) -> HerdMarker? { marker_form.parse<HerdMarker>(text) }

// That a time is written without a slash is only tested.
pub proof fn a_marker_and_its_roll_read_back(roll: Roll, position: Position) {
  spec time = format_time(position.complete_before())
  spec marker = HerdMarker { roll_fingerprint: fingerprint(roll), position }
  claim if not time.has('/') { parse(marker.text(), roll_text(roll)) == (roll, marker) }

  a_marker_reads_back(marker)
  codec.base64_round_trip(bytes.encode(roll), codec.base64_url_safe)
  prove codec.from_base64_exact(roll_text(roll), codec.base64_url_safe) == bytes.encode(roll)
  prove identical(bytes.try_decode<Roll>(bytes.encode(roll)), some(roll))
}

// Whichever form a roll has, it goes with every marker of the search that's continued from it.
pub proof fn a_roll_goes_with_later_markers(marker_word: Str, roll_word: Str, position: Position) {
  spec time = format_time(position.complete_before())
  claim if not time.has('/') and parse(marker_word, roll_word) is some((roll, from)) {
    later = HerdMarker { ..from, position }
    parse(later.text(), roll_word) == (roll, later)
  }

  if parse(marker_word, roll_word) is some((_, from)) {
    a_marker_reads_back(HerdMarker { ..from, position })
  }
}

proof fn a_marker_reads_back(marker: HerdMarker) {
  require marker.text() returns _

  spec time = format_time(marker.position.complete_before())
  claim if not time.has('/') { parse_marker(marker.text()) == marker }

  spec contents = bytes.encode(marker)
  contents_read_back(marker.position.complete_before(), contents)
  prove identical(bytes.try_decode<HerdMarker>(contents), some(marker))
}
