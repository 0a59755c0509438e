// How the server's memory is shared out, from the whole of STET_MEMORY down to a search's pages.
//
// The listener fills half of the memory with connections, at `memory_per_place` each. So the server
// has 32 MB for each place, and 32 places for each GB. Of those 32 MB, the store's caches take up
// to 40%, and tasks are stopped once about 70% is in use. That leaves a connection 30%, or a little
// over 9 MB. Its searches share `memory_for_searches` of that, and the rest is for its lines.
// test/real_load.py measures that a connection stays under 9 MB.
import ./herd { Herd }
import ./roll { Roll }

pub const memory_per_place = 16 << 20

const memory_for_searches = 4 << 20

// ## What a search is charged
// These are in bytes, and a number takes 8. memory.tests fails if one of their types changes size.

// A `Pair`, in herd.stet, has five numbers, and flags that say whether two of those are there.
const per_herd_pair = 5 * 8 + 8

// A `Known`, in follower.stet, has two times, a motion's seven numbers, and a flag for the motion.
const per_stretch = (2 + 7) * 8 + 8

// A `Reading` has three numbers, so it takes about half as much again as this, and so may searches
// as a whole. That still fits in the 9 MB. Charging it in full would shrink large herds' pages, and
// slow them.
const per_reading = 16

// What each row of its pages costs a herd. track_cache.stet says what an animal holds.
fn per_row(roll: Roll) -> Size {
  per_animal = if roll.criteria.max_parting == 0 {
    // There's just the lead's page, which is allowed as much again to spare.
    2 * per_reading
  } else {
    // The lead has a page and its stretches, the scout has a page, and two more may be kept.
    4 * per_reading + per_stretch
  }

  roll.members.size * per_animal
}

// ## One connection's searches

// Adds up what they're charged. Only a herd's pages can be made smaller.
pub type Budget { fixed: Size = 0, per_herd_row: Size = 0 }

pub fn Budget.new() -> Budget { Budget {} }

// It holds a page of each of its two tracks.
pub fn Budget.add_pair_search(edit self, page_size: Size) { @fixed += 2 * page_size * per_reading }

pub fn Budget.add_herd(edit self, search: Herd) {
  @fixed += search.pair_count() * per_herd_pair
  @per_herd_row += per_row(search.roll)
}

// Returns the most rows that every herd's pages can have.
pub fn Budget.herd_page_size(self) -> Size {
  require @per_herd_row > 0

  (memory_for_searches - @fixed) / @per_herd_row
}
