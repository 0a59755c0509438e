import ./helpers { damaged_forms }

const sample = Marker {
  a: Version { animal: "elk", serial: 7, uploads: 1 },
  b: Version { animal: "wolf", serial: 8, uploads: 2 },
  criteria: Criteria { distance: 50_000, min_duration: 60, max_gap: 3_600 },
  progress: Progress { next: 91, close_since: 30 },
}

expect sample.text().starts_with("1970-01-01T00:01:30Z/")

test "a marker is one word, and reads back as it was written" (marker: Marker) {
  expect marker.text().words().count() == 1
  expect parse(marker.text()) == marker
}

test "a marker that's cut short or has a wrong character is refused" {
  for damaged in damaged_forms(sample.text()) { expect parse(damaged) is none }
}

// Clients keep markers, so a change to the types inside one mustn't stop this from being read.
test "a marker in its first form, from saved/0001, still works" {
  contents = "hB5lToXpyiDNg5E10TrmdhkQDhlQwxg8glQwXtEYHhhbgyEbZSLYXQJEd29sZgiDIRtlIthdAUNlbGsH"
  expect parse("1970-01-01T00:01:30Z/{contents}/ff01f1e2") == sample
}
