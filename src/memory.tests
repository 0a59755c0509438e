import bytes
import ./encounters { Criteria }
import ./follower { size_of_known }
import ./herd { Position, size_of_pair }
import ./model { fix }
import ./state { Version }

// `memory_size` adds a little for a value that's on its own, so these aren't the charges. If one
// changes, work out its charge again.
test "the types that searches are charged for are the size that they were" {
  expect size_of_pair() == 64
  expect size_of_known() == 96
  expect bytes.memory_size(fix(0, 0)) == 32
}

fn largest_herd(max_parting: Int) -> Herd {
  versions = List.filled_by(100, i => Version { animal: "a{i}", serial: i, uploads: 1 })
  criteria = Criteria { distance: 0, min_duration: 0, max_gap: 1, max_parting }
  Herd(Roll(versions, [], criteria), Position {}, 1_000)
}

test "the largest herds' pages shrink with partings and with other searches, but never to nothing" {
  (herds, pairs, max_parting, rows) =
    each((1, 0, 0, 1_236), (1, 0, 1, 274), (4, 60, 0, 103), (4, 60, 1, 22))
  var budget = Budget()
  for _ in 0..herds { budget.add_herd(largest_herd(max_parting)) }
  for _ in 0..pairs { budget.add_pair_search(1_000) }
  expect budget.herd_page_size() == rows
}
