// Picks the parts out of what the server has sent.

// Returns the lines that begin with these words.
pub fn lines_of(output: Str, words: Str) -> List<Text> {
  output.lines().filter(line => line.starts_with("{words} ")).map(line => copy line)
}

// Returns the two times of each encounter that one search has sent, and in a herd search the two
// names. A time on 2026-05-01 is shortened to the form that `stays` takes.
pub fn encounters_in(output: Str, id: Str) -> List<Text> {
  lines_of(output, "ENCOUNTER {id}").map(line => {
    words = line.split(' ').list()
    words[2..words.size - 1].map(word => shortened(word)).join(" ")
  })
}

fn shortened(word: Str) -> Str {
  word.strip_prefix("2026-05-01T")?.strip_suffix("Z") else word
}

// Returns the marker in the reply that begins a pair search's output.
pub fn first_marker(output: Str) -> Text {
  ["OK", marker] = output.lines()[0].words().list() else panic("it was refused")
  marker
}

// Returns the first marker and the roll, from the reply that begins the output.
pub fn marker_and_roll(output: Str) -> (Text, Text) {
  ["OK", marker, roll] = output.lines()[0].words().list() else panic("it was refused")
  (marker, roll)
}

// Returns the marker on the last line that has one.
pub fn last_marker(output: Str) -> Text {
  line = output.lines().last_where(each => each.has('/')) else panic("there's no marker")
  line.cut_last(' ').1 else panic("a marker follows a space")
}
