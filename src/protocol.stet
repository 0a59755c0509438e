// Parses a line into a request. README.md describes the protocol.
import ./encounters { Criteria, longest_parting, Millimeters, Parting, Seconds }
import ./estimate { Gap }
import ./herd_marker { HerdMarker }
import ./marker { Marker }
import ./reading { Reading }
import ./refusal { Refusal }
import ./roll { max_animals, Roll }

pub const max_line_size = 1 << 20
const max_readings_per_upload = 5_000  // An upload is one change, and other writers wait for it.

const required_criteria = 3  // Only `max_parting` may be left out.
const criteria_usage = "distance=METERS min_duration=SECONDS max_gap=SECONDS [max_parting=SECONDS]"
const herd_usage = "HERD id animal,animal,... [animal,...] " + criteria_usage

const name_characters =
  ascii_set_where(c => c is 'a'..='z' | 'A'..='Z' | '0'..='9' | '.' | '-' | '_')

pub type Name = Text where 1 <= it.size <= 64 and it.bytes.all(byte => name_characters.has(byte))

pub type Request =
  | upload(animal: Name, readings: List<Reading>)
  | list_tracks
  | delete(animal: Name)
  | search(id: Name, a: Name, b: Name, criteria: Criteria)
  | herd(id: Name, first: List<Name>, second: List<Name>, criteria: Criteria)
  | cancel(id: Name)
  | resume(id: Name, from: Marker)
  | resume_herd(id: Name, roll: Roll, roll_word: Text, from: HerdMarker)

// Returns the token, if the line is the one that a connection has to begin with.
pub fn parse_sign_in(line: [u8]) -> Str? { (try line.utf8()).strip_prefix("AUTH ") }

pub fn parse(line: [u8]) -> Request {
  words = (line.utf8() else fail Refusal.unknown_command).words().list()
  match words {
    ["UPLOAD", animal, _, ..] => :upload(parse_name(animal), parse_readings(words[2..]))
    ["UPLOAD", ..] => fail Refusal.usage("UPLOAD animal time,latitude,longitude ...")
    ["TRACKS"] => :list_tracks
    ["TRACKS", ..] => fail Refusal.usage("TRACKS")
    ["DELETE", animal] => :delete(parse_name(animal))
    ["DELETE", ..] => fail Refusal.usage("DELETE animal")
    ["SEARCH", id, a, b, ..] if could_be_criteria(words[4..]) => {
      if a == b { fail Refusal.same_animal }
      :search(parse_name(id), parse_name(a), parse_name(b), parse_criteria(words[4..]))
    }
    ["SEARCH", ..] => fail Refusal.usage("SEARCH id animal animal {criteria_usage}")
    ["HERD", id, _, ..] => parse_herd(id, words[2..])
    ["HERD", ..] => fail Refusal.usage(herd_usage)
    ["CANCEL", id] => :cancel(parse_name(id))
    ["CANCEL", ..] => fail Refusal.usage("CANCEL id")
    ["CONTINUE", id, from] =>
      :resume(parse_name(id), marker.parse(from) else fail why_not_continued(from))
    ["CONTINUE", id, marker_word, roll_word] => {
      name = parse_name(id)
      (roll, from) =
        herd_marker.parse(marker_word, roll_word) else fail why_not_continued(marker_word)
      :resume_herd(name, roll, roll_word, from)
    }
    ["CONTINUE", ..] => fail Refusal.usage("CONTINUE id marker [roll]")
    else => fail Refusal.unknown_command
  }
}

// If the marker is whole, the fault is in what followed it.
fn why_not_continued(marker_word: Str) -> Refusal {
  if herd_marker.parse_marker(marker_word) is not none { return :bad_roll }
  if marker.parse(marker_word) is not none { :needless_roll } else { :bad_marker }
}

fn parse_name(word: Str) -> Name { Name.of(word) else fail Refusal.bad_name }

// `words` has one list of animals or two, and then the criteria.
fn parse_herd(id: Str, words: [Str]) -> Request {
  list_count = if begins_with_a_list(words[1..]) { 2 } else { 1 }
  (lists, criteria) = (words[..list_count], words[list_count..])
  if not could_be_criteria(criteria) { fail Refusal.usage(herd_usage) }

  name = parse_name(id)
  check_lists(lists)
  second = if lists.get(1) is some(list) { parse_names(list) } else { List<Name>() }
  :herd(name, parse_names(lists[0]), second, parse_criteria(criteria))
}

// If there are only enough words for the criteria, that's what they are. So a misspelled one is
// refused as a criterion, and isn't taken for a list.
fn begins_with_a_list(words: [Str]) -> Bool {
  words.size > required_criteria and not is_criterion(words[0])
}

// A line can have half a million names, so none is kept until their number has been checked.
fn check_lists(lists: [Str]) {
  var names = Set<Str>(), has_repeat = false
  for list in lists {
    for word in list.split(',') {
      _ = parse_name(word)
      if not names.add(word) { has_repeat = true }
    }
  }

  if has_repeat { fail Refusal.same_animal }
  if names.size < 2 { fail Refusal.usage(herd_usage) }
  if names.size > max_animals { fail Refusal.quota("{max_animals} animals") }
}

fn parse_names(list: Str) -> List<Name> { list.split(',').list().map(word => parse_name(word)) }

fn parse_readings(words: [Str]) -> List<Reading> {
  if words.size > max_readings_per_upload {
    fail Refusal.too_many_readings(max_readings_per_upload)
  }

  var readings = List<Reading>()
  for index, word in words {
    readings.push(reading.parse(word) else fail Refusal.bad_reading(index + 1))
  }

  readings
}

fn is_criterion(word: Str) -> Bool {
  ["distance=", "min_duration=", "max_gap=", "max_parting="].any(name => word.starts_with(name))
}

// There's just one word for each criterion, so an unknown or repeated one leaves another missing.
fn could_be_criteria(words: [Str]) -> Bool {
  words.size == required_criteria
    or words.size == required_criteria + 1 and value_of(words, "max_parting=") is not none
}

// The words may come in any order.
fn parse_criteria(words: [Str]) -> Criteria {
  Criteria {
    distance: parse_distance(words)
      else fail Refusal.bad_criterion("distance", "0 to 1000000 meters, with up to 3 decimals"),
    min_duration: parse_min_duration(words)
      else fail Refusal.bad_criterion("min_duration", "0 to {reading.last_second} whole seconds"),
    max_gap: parse_max_gap(words)
      else fail Refusal.bad_criterion("max_gap", "1 to {reading.last_second} whole seconds"),
    max_parting: parse_max_parting(words)
      else fail Refusal.bad_criterion("max_parting", "0 to {longest_parting} whole seconds"),
  }
}

type Meters = Decimal(3)

fn parse_distance(words: [Str]) -> Millimeters? {
  Millimeters.of((try Meters.read(try value_of(words, "distance="))).units)
}

fn parse_min_duration(words: [Str]) -> Seconds? {
  Seconds.of(try value_of(words, "min_duration=")?.to_int())
}

fn parse_max_gap(words: [Str]) -> Gap? { Gap.of(try value_of(words, "max_gap=")?.to_int()) }

fn parse_max_parting(words: [Str]) -> Parting? {
  value = value_of(words, "max_parting=") else return 0
  Parting.of(try value.to_int())
}

fn value_of(words: [Str], prefix: Str) -> Str? {
  (try words.first_where(word => word.starts_with(prefix))).strip_prefix(prefix)
}
