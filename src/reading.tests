expect parse("1970-01-01T01:01:00+01:00,61.25,-149.90000006")
  == Reading { time: 60, place: Place { latitude: 612_500_000, longitude: -1_499_000_001 } }

expect parse("9999-12-31T23:59:59.000Z,-90,180")?.time == last_second
expect format_time(60) == "1970-01-01T00:01:00Z"

test "a place that isn't on Earth is refused" {
  place = each("90.0000001,0", "0,-180.0000001", "NaN,0", "0,inf", "1e300,0", "0", "0,0,0", ",")
  expect parse("2026-05-01T06:00:00Z,{place}") is none
}

test "a time is a whole second since 1970, and says its zone" {
  when = each("2026-05-01T06:00:00.5Z", "2026-05-01T06:00:00", "1969-12-31T23:59:59Z", "60", "")
  expect parse("{when},0,0") is none
}

test "a time reads back as it was written" (second: Second) {
  expect parse_time(format_time(second)) == second
}
