// How both kinds of marker are written: `time/contents/checksum`. The time is for the client to
// read. The checksum catches damage, but not forgery, which could only spoil the forger's own
// search.
//
// Clients keep markers and rolls, so every form that they have had is still read. The files in
// saved/ record those forms, and a field that's missing gets its default:
//
//     a form before   lacks                                              in
//     saved/0003      `Version.stamp`                                    a pair's marker
//     saved/0006      `Criteria.max_parting` and `Progress.apart_since`  a pair's marker or a roll
//     saved/0007      `Version.ends_by`                                  a pair's marker or a roll
//
// Rolls and herds' markers began with saved/0005, and a herd's marker has had only one form.
import bytes { Anywhere, Bytes }
import codec
import crc
import ./reading { format_time, Second }

pub trait ShowsTime {
  // Every encounter that ended before this time comes before the marker.
  complete_before(self) -> Second
}

pub fn write<T: ShowsTime + Bytes<Anywhere>>(marker: T) -> Text {
  spell(marker.complete_before(), bytes.encode(marker))
}

// Any form before saved/0007 would be written back with more fields. So the text is checked against
// its own contents, and not against what `write` would give.
pub fn parse<T: ShowsTime + Bytes<Anywhere> + Owned>(text: Str) -> T? {
  contents = try contents_of(text)
  marker = try bytes.try_decode<T>(contents)
  if spell(marker.complete_before(), contents) == text { marker } else { none }
}

pub fn spell(time: Second, contents: [u8]) -> Text {
  "{format_time(time)}/{codec.base64_url(contents)}/{crc.crc32(0, contents).hex(8)}"
}

pub fn contents_of(text: Str) -> List<u8>? {
  claim if text.parts('/').get(1) is some(word) {
    result == codec.base64_decoded_strict(word, codec.base64_url_safe)
  }

  codec.from_base64_exact(try text.split('/').get(1), codec.base64_url_safe)
}

pub proof fn contents_read_back(second: Second, contents: [u8]) {
  require spell(second, contents) returns _

  spec time = format_time(second)
  claim if not time.has('/') { contents_of(spell(second, contents)) == contents }

  spec word = codec.base64_url(contents)
  prove not word.has('/')

  // So the contents are the second of the marker's parts.
  prove if not time.has('/') { spell(second, contents).parts('/').get(1) == word }
}
