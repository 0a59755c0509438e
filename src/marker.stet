// A pair's marker holds all that's needed to go on with its search, so the server keeps nothing for
// one that has stopped, and the marker still works on another connection or after a restart.
import bytes { Bytes }
import ./encounters { Criteria, Progress }
import ./marker_form { contents_read_back, ShowsTime }
import ./reading { format_time, last_second, Second }
import ./state { Version }

pub data Marker { a: Version, b: Version, criteria: Criteria, progress: Progress = Progress {} }

Marker is Bytes

pub Marker is ShowsTime {
  fn complete_before(self) -> Second { (@progress.undecided() - 1).clamp(0, last_second) }
}

pub fn Marker.text(self) -> Text {
  claim result.starts_with("{format_time(@complete_before())}/")

  marker_form.write(self)
}

pub fn parse(text: Str) -> Marker? {
  claim if result is some(marker) { text.starts_with("{format_time(marker.complete_before())}/") }

  marker_form.parse<Marker>(text)
}

// That a time is written without a slash is only tested.
pub proof fn a_marker_reads_back(marker: Marker) {
  spec time = format_time(marker.complete_before())
  claim if not time.has('/') { parse(marker.text()) == marker }

  spec contents = bytes.encode(marker)
  contents_read_back(marker.complete_before(), contents)
  prove bytes.try_decode<Marker>(contents) == marker
  prove identical(bytes.try_decode<Marker>(contents), some(marker))
}
