// What a collar records, and how it's written in the protocol.
import time

// The last second of the year 9999, after which RFC 3339 can't write a time.
pub const last_second = 253_402_300_799

// A time in whole seconds since the start of 1970, in UTC.
pub type Second = Int where 0 <= it <= last_second

// Angles are in ten-millionths of a degree, which is about a centimeter on the ground.
pub const units_per_degree = 10_000_000

pub type Latitude = Int where -90 * units_per_degree <= it <= 90 * units_per_degree
pub type Longitude = Int where -180 * units_per_degree <= it <= 180 * units_per_degree

pub data Place { latitude: Latitude, longitude: Longitude }
pub data Reading { time: Second, place: Place }

// Reads text such as "2026-05-01T06:00:00Z,61.25,-149.9".
pub fn parse(text: Str) -> Reading? {
  [when, north, east] = text.split(',').list() else return none
  latitude = try Latitude.of(try parse_angle(north))
  longitude = try Longitude.of(try parse_angle(east))
  Reading { time: try parse_time(when), place: Place { latitude, longitude } }
}

fn parse_angle(text: Str) -> Int? {
  degrees = try text.to_float()
  (degrees * F64(units_per_degree)).round().to_int()
}

fn parse_time(text: Str) -> Second? {
  stamp = time.Timestamp.parse(text) catch _ { return none }
  (seconds, nanoseconds) = stamp.to_parts()
  if nanoseconds == 0 { Second.of(seconds) } else { none }
}

pub fn format_time(second: Second) -> Text { time.Timestamp.of(Moment.from_seconds(second)).text() }
