// What several modules' tests share. The scenes have their own, in scenes/helpers/.
import ./model { fix }
import ./reading { Reading, Second }

// Returns a reading, far from where the model's animals go, for each second that the track lacks
// from `from` up to `until`. A search that wrongly sees those gives other encounters.
pub fn fill_between(track: [Reading], from: Second, until: Second) -> List<Reading> {
  taken = Set.of(track.map(each => each.time))
  List.filled_by(until - from, i => fix(from + i, 9)).filter(each => not taken.has(each.time))
}

// Does that for the whole track, and a little past its end.
pub fn fill_in(track: [Reading]) -> List<Reading> {
  fill_between(track, 0, (track.last()?.time else 0) + 3)
}

// Returns the word cut short at every length, with each character changed, and with one added.
pub fn damaged_forms(word: Str) -> List<Text> {
  var forms: List<Text> = [word + "A"]
  for at in 0..word.size {
    forms.push(word[..at])
    for wrong in ["0", "1", "A", "/"] { forms.push(word[..at] + wrong + word[at + 1..]) }
  }

  forms.filter(form => form != word)
}
