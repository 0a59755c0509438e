// Readings and tracks that several scenes share. The tracks are uploaded on the connection "tool".
import ../../main { with_server }
import ../../reading { format_time, Second }
import ./client { send }

// ## Readings

// A reading on the equator, where a thousandth of a degree is 111.3 meters.
pub fn at(time: Second, longitude: F64) -> Text { "{format_time(time)},0,{longitude}" }

// Readings at one latitude, on the meridian 110.2 W, at these times of 2026-05-01.
pub fn stays(latitude: F64, times: Str) -> Text {
  times.words().map(time => "2026-05-01T{time}Z,{latitude},-110.2").join(" ")
}

// Uploads a reading for each of `count` seconds.
pub fn upload_seconds(connection: Str, animal: Str, count: Int, from: Second = 0) -> Text {
  readings = List.filled_by(count, i => at(from + i, 0.0))
  send(connection, "UPLOAD {animal} {readings.join(" ")}")
}

// ## Many visits

pub const criteria = "distance=50 min_duration=0 max_gap=60"

// The elk stays put. The wolf has a reading every minute, and visits it for every other one, so
// it's within 50 meters for 2 seconds on each side of those.
pub fn upload_visits(visits: Int) {
  minutes = List.filled_by(2 * visits + 1, minute => minute)
  elk = minutes.map(minute => at(minute * 60, 0.0))
  wolf = minutes.map(minute => at(minute * 60, if minute % 2 == 1 { 0.0 } else { 0.01 }))
  expect send("tool", "UPLOAD elk {elk.join(" ")}") == "OK {minutes.size}"
  expect send("tool", "UPLOAD wolf {wolf.join(" ")}") == "OK {minutes.size}"
}

// Returns the encounters that `criteria` finds in those visits.
pub fn visit_times(visits: Int) -> List<Text> {
  List.filled_by(visits, i => "{format_time(i * 120 + 58)} {format_time(i * 120 + 62)}")
}

// A calf never leaves the elk that the wolf visits, and a fox's collar stops after one visit.
pub fn upload_visited_herd(visits: Int) {
  upload_visits(visits)
  calf = List.filled_by(2 * visits + 1, minute => at(minute * 60, 0.0))
  expect send("tool", "UPLOAD calf {calf.join(" ")}") == "OK {calf.size}"
  expect send("tool", "UPLOAD fox {calf[..3].join(" ")}") == "OK 3"
}

pub const visited_herd = "HERD h wolf,elk,fox,calf {criteria}"

// ## Long flights

// A tern and a skua fly far together. Each kilometer is a step, so a search takes many turns.
pub fn upload_flights() {
  flights = List.filled_by(3, i => at(i * 100_000, F64(i % 2) * 170.0)).join(" ")
  for animal in ["tern", "skua"] { expect send("tool", "UPLOAD {animal} {flights}") == "OK 3" }
}

pub const flight_search = "tern skua distance=1 min_duration=0 max_gap=100000"

// ## Two animals

// They stay together for the first hour of the day.
pub fn with_a_and_b(scene: fn()) {
  with_server(() => {
    readings = stays(44.9, "00:00:00 01:00:00")
    for animal in ["a", "b"] { expect send("tool", "UPLOAD {animal} {readings}") == "OK 2" }
    scene()
  })
}

// ## Five animals

pub const usual = "distance=100 min_duration=300 max_gap=3600"
pub const all_five = "wolf,fox,elk,calf,bear"

pub const elks_readings = stays(44.9, "06:00:00 07:00:00")
pub const bears_readings = stays(45.9, "06:00:00 07:00:00")
const wolfs_readings = "{stays(44.896, "06:10:00")} {stays(44.904, "06:50:00")}"

// The elk and its calf stay together, a fox joins them, a wolf walks past, and a bear is far away.
pub fn with_five_animals(scene: fn()) {
  with_server(() => {
    expect send("tool", "UPLOAD elk {elks_readings}") == "OK 2"
    expect send("tool", "UPLOAD calf {elks_readings}") == "OK 2"
    expect send("tool", "UPLOAD fox {stays(44.9, "06:20:00 06:30:00")}") == "OK 2"
    expect send("tool", "UPLOAD wolf {wolfs_readings}") == "OK 2"
    expect send("tool", "UPLOAD bear {bears_readings}") == "OK 2"
    scene()
  })
}

// These are the encounters that `usual` finds among them.
pub const five_meetings: List<Text> = [
  "06:20:00 06:30:00 calf fox",
  "06:20:00 06:30:00 elk fox",
  "06:25:31 06:34:29 calf wolf",
  "06:25:31 06:34:29 elk wolf",
  "06:00:00 07:00:00 calf elk",
]
