// A marker holds all that's needed to go on with a search, so the server keeps nothing for one that
// has stopped, and a marker still works on another connection or after a restart.
import bytes { Bytes }
import codec
import crc
import ./encounters { Criteria, Progress }
import ./reading { format_time, last_second, Second }
import ./state { Version }

pub data Marker { a: Version, b: Version, criteria: Criteria, progress: Progress = Progress {} }

Marker is Bytes

// Every encounter that ended before this time comes before the marker.
fn Marker.complete_before(self) -> Second { (@progress.next - 1).clamp(0, last_second) }

// The time is for the client to read. The checksum catches damage, but not forgery, which could
// only spoil the forger's own search.
pub fn Marker.text(self) -> Text {
  contents = bytes.encode(self)
  checksum = crc.crc32(0, contents).hex(8)
  "{format_time(@complete_before())}/{codec.base64_url(contents)}/{checksum}"
}

pub fn parse(text: Str) -> Marker? {
  contents = try codec.from_base64_exact(try text.split('/').get(1), codec.base64_url_safe)
  marker = try bytes.try_decode<Marker>(contents)
  if marker.text() == text { marker } else { none }
}
