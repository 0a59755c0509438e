import ./encounters { Criteria }
import ./helpers { damaged_forms }
import ./state { Version }
import ./marker

const elk = Version { animal: "elk", serial: 7, uploads: 1, stamp: 70 }
const fox = Version { animal: "fox", serial: 8, uploads: 2, stamp: 80 }
const wolf = Version { animal: "wolf", serial: 9, uploads: 3 }
const criteria = Criteria { distance: 50_000, min_duration: 60, max_gap: 3_600 }
const sample = Roll([elk, fox, wolf], [], criteria)
const position = Position { time: 91, a: 1, b: 2 }

fn marker_of(roll: Roll, at: Position = position) -> Text {
  HerdMarker { roll_fingerprint: fingerprint(roll), position: at }.text()
}

expect marker_of(sample).starts_with("1970-01-01T00:01:30Z/")

test "a marker and a roll are a word each, and read back as they were written" (
  roll: Roll,
  at: Position,
) {
  (marker_word, roll_word) = (marker_of(roll, at), roll_text(roll))
  expect marker_word.words().count() == 1 and roll_word.words().count() == 1
  expect parse(marker_word, roll_word)
    == (roll, HerdMarker { roll_fingerprint: fingerprint(roll), position: at })
}

test "the longest marker is under 200 characters" {
  last = Position { time: reading.last_second + 1, a: 98, b: 99 }
  expect HerdMarker { roll_fingerprint: u64.max_value(), position: last }.text().size < 200
}

test "a marker or a roll that's cut short or has a wrong character is refused" {
  (marker_word, roll_word) = (marker_of(sample), roll_text(sample))
  for damaged in damaged_forms(marker_word) { expect parse(damaged, roll_word) is none }
  for damaged in damaged_forms(roll_word) { expect parse(marker_word, damaged) is none }
}

test "a marker is refused with the roll of other tracks, pairs or criteria" {
  other = each(
    Roll([elk, fox], [], criteria),
    Roll([elk, fox], [wolf], criteria),
    Roll([elk, fox, Version { ..wolf, uploads: 4 }], [], criteria),
    Roll([elk, Version { ..fox, stamp: 81 }, wolf], [], criteria),
    Roll([Version { ..elk, ends_by: 99 }, fox, wolf], [], criteria),
    Roll([elk, fox, wolf], [], Criteria { ..criteria, max_gap: 3_599 }),
    Roll([elk, fox, wolf], [], Criteria { ..criteria, max_parting: 1 }),
  )
  expect parse(marker_of(sample), roll_text(other)) is none
}

test "neither kind of marker passes for the other" {
  expect marker.parse(marker_of(sample)) is none
  expect parse(marker.Marker { a: elk, b: fox, criteria }.text(), roll_text(sample)) is none
}

// Clients keep these, so a change to the types inside them mustn't stop this from being read.
test "a marker and a roll in their first form, from saved/0005, still work" {
  marker_word = "1970-01-01T00:01:30Z/guErRd0fIqaCJZr_7KyD2MbpyiDNGFsCAQ/00e94f84"
  roll_word = "gh5l8n-DkTXROuZ2GRAOGVDDGDyjAjVB5ugAhMYNIRtlIthdGEYBQ2VsawcBhMYNIRtlIthdGFACQ2ZveA"
    + "gChMYNIRtlIthd4ANEd29sZgk"
  (roll, from) = parse(marker_word, roll_word) else panic("they were refused")
  expect roll == sample and from.position == position and from.text() == marker_word
}
