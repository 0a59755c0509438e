test "a command with any words after it is parsed or refused, in one line" (words: [Text]) {
  command = each("UPLOAD", "TRACKS", "DELETE", "SEARCH s a b", "HERD s a,b", "CANCEL", "CONTINUE s")
  _ = parse("{command} {words.join(" ")}") catch reason {
    expect reason is not :unknown_command and not reason.describe().has('\n')
  }
}

test "the criteria can have their largest values" {
  longest = reading.last_second
  criteria = Criteria { distance: 1_000_000_000, min_duration: longest, max_gap: longest }
  expect parse("SEARCH s a b distance=1000000 min_duration={longest} max_gap={longest}")
    == :search("s", "a", "b", criteria)
}

test "the four criteria may come in any order, after one list or two" {
  var words = ["distance=1", "min_duration=2", "max_gap=3", "max_parting=86400"]
  for i in 0..3 { words.swap(i, each(i..4)) }
  text = words.join(" ")
  criteria = Criteria { distance: 1_000, min_duration: 2, max_gap: 3, max_parting: 86_400 }
  expect parse("SEARCH s a b {text}") == :search("s", "a", "b", criteria)
  expect parse("HERD s a,b {text}") == :herd("s", ["a", "b"], [], criteria)
  expect parse("HERD s a b {text}") == :herd("s", ["a"], ["b"], criteria)
}

test "criteria are accepted just when each is known and given once, and the first three are there" {
  words = ["distance=1", "min_duration=2", "max_gap=3", "max_parting=4", "max_partng=4"]
  choices = List.filled_by(each(3, 4), _ => each(0..5))
  text = choices.map(choice => words[choice]).join(" ")
  is_valid = choices.sorted() == [0, 1, 2] or choices.sorted() == [0, 1, 2, 3]
  _ = parse("{each("SEARCH s a b", "HERD s a,b", "HERD s a b")} {text}") catch _ {
    expect not is_valid
    return
  }

  expect is_valid
}

test "a bad second list isn't taken for a criterion" {
  expect parse("HERD s a b=c distance=1 min_duration=2 max_gap=3") fails Refusal.bad_name
}

test "a name has at most 64 characters" {
  expect parse("DELETE {"x".repeat(64)}") is :delete(_)
  expect parse("DELETE {"x".repeat(65)}") fails Refusal.bad_name
}
