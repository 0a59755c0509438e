test "a command with any words after it is parsed or refused, in one line" (words: [Text]) {
  command = each("UPLOAD", "TRACKS", "DELETE", "SEARCH s a b", "HERD s a,b", "CANCEL", "CONTINUE s")
  _ = parse("{command} {words.join(" ")}") catch reason {
    expect reason is not :unknown_command and not reason.describe().has('\n')
  }
}

test "the criteria can have their largest values" {
  longest = reading.last_second
  criteria = Criteria { distance: 1_000_000_000, min_duration: longest, max_gap: longest }
  expect parse("SEARCH s a b distance=1000000 min_duration={longest} max_gap={longest}")
    == :search("s", "a", "b", criteria)
}

test "a name has at most 64 characters" {
  expect parse("DELETE {"x".repeat(64)}") is :delete(_)
  expect parse("DELETE {"x".repeat(65)}") fails Refusal.bad_name
}
