import ./herd { Position }

test "a command with any words after it is parsed or refused, in one line" (words: [Text]) {
  command = each("UPLOAD", "TRACKS", "DELETE", "SEARCH s a b", "HERD s a,b", "CANCEL", "CONTINUE s")
  _ = parse("{command} {words.join(" ")}") catch reason {
    expect reason is not :unknown_command and not reason.describe().has('\n')
  }
}

test "the criteria can have their largest values" {
  longest = reading.last_second
  criteria = Criteria { distance: 1_000_000_000, min_duration: longest, max_gap: longest }
  expect parse("SEARCH s a b distance=1000000 min_duration={longest} max_gap={longest}")
    == :search("s", "a", "b", criteria)
}

test "the four criteria may come in any order, after one list or two" {
  var words = ["distance=1", "min_duration=2", "max_gap=3", "max_parting=86400"]
  for i in 0..3 { words.swap(i, each(i..4)) }
  text = words.join(" ")
  criteria = Criteria { distance: 1_000, min_duration: 2, max_gap: 3, max_parting: 86_400 }
  expect parse("SEARCH s a b {text}") == :search("s", "a", "b", criteria)
  expect parse("HERD s a,b {text}") == :herd("s", ["a", "b"], [], criteria)
  expect parse("HERD s a b {text}") == :herd("s", ["a"], ["b"], criteria)
}

test "criteria are accepted just when each is known and given once, and the first three are there" {
  words = ["distance=1", "min_duration=2", "max_gap=3", "max_parting=4", "max_partng=4"]
  choices = List.filled_by(each(3, 4), _ => each(0..5))
  text = choices.map(choice => words[choice]).join(" ")
  is_valid = choices.sorted() == [0, 1, 2] or choices.sorted() == [0, 1, 2, 3]
  _ = parse("{each("SEARCH s a b", "HERD s a,b", "HERD s a b")} {text}") catch _ {
    expect not is_valid
    return
  }

  expect is_valid
}

test "a bad second list isn't taken for a criterion" {
  expect parse("HERD s a b=c distance=1 min_duration=2 max_gap=3") fails Refusal.bad_name
}

test "a misspelled criterion isn't taken for a second list" {
  expect parse("HERD s a,b distanse=1 min_duration=2 max_gap=3") fails Refusal.bad_criterion(
    "distance",
    _,
  )
}

test "a name has at most 64 characters" {
  expect parse("DELETE {"x".repeat(64)}") is :delete(_)
  expect parse("DELETE {"x".repeat(65)}") fails Refusal.bad_name
}

// Returns what a client is told of a CONTINUE.
fn reply_to(marker_word: Str, roll_word: Str) -> Text {
  _ = parse("CONTINUE s {marker_word} {roll_word}") catch reason { return reason.describe() }
  "OK"
}

// Leaves at least one character, and takes off at least one.
fn cut_short(word: Str, size: Size) -> Str { word[..1 + size % (word.size - 1)] }

test "a CONTINUE is told that its marker is damaged just when it is, whatever comes with it" (
  pair: Marker,
  roll: Roll,
  other: Roll,
  position: Position,
  size: Size,
) {
  pair_word = pair.text()
  herd_word = HerdMarker { roll_fingerprint: herd_marker.fingerprint(roll), position }.text()
  own = herd_marker.roll_text(roll)
  for given in ["", own[..], cut_short(own, size), herd_marker.roll_text(other), herd_word[..]] {
    expect reply_to(herd_word, given)
      == if given == own { "OK" } else { "bad_marker a herd's marker needs its own roll, whole" }
    expect reply_to(pair_word, given)
      == if given == "" { "OK" } else { "bad_marker a pair's marker takes no roll" }
    for word in [herd_word, pair_word] {
      expect reply_to(cut_short(word, size), given) == "bad_marker that isn't a whole marker"
    }
  }
}
