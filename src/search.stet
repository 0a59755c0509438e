// Runs a search a turn at a time. It holds only a page of each track, however long they are.
import ./encounters { Encounter }
import ./estimate { Gap, Leg, Stretch }
import ./marker { Marker }
import ./reading { Reading, Second }
import ./state { Page, Version }

// The part of one track that has been read. `behind` is the latest reading that the search has
// reached, and `ahead` has those that follow it, up to the time `unread_from`.
type Reader { behind: Reading? = none, ahead: Deque<Reading> = Deque(), unread_from: Second? = 0 }

// Returns none if it takes another page to know.
fn Reader.stretch_at(edit self, time: Int, max_gap: Gap) -> Stretch? {
  while @ahead.first() is some(first) and first.time <= time { @behind = @ahead.pop_front() }
  if @ahead.is_empty() and @unread_from is not none { return none }
  Leg { from: @behind, to: @ahead.first() }.stretch_at(time, max_gap)
}

// Returns where to read from, if the last page has been used up. A reading that's more than
// `max_gap` old says nothing about `time` or later, so the search can start anywhere in a track.
fn Reader.page_wanted(self, time: Int, max_gap: Gap) -> Second? {
  if @ahead.is_empty() { max(try @unread_from, time - max_gap) } else { none }
}

fn Reader.add(edit self, page: Page) {
  for each in page.readings { @ahead.push_back(each) }
  @unread_from = page.next
}

// The readers are only a cache. A search that's made from another's marker goes on in the same way.
pub type Search { pub readonly marker: Marker, a: Reader = Reader {}, b: Reader = Reader {} }

pub fn Search.new(marker: Marker) -> Search { Search { marker } }

pub fn Search.is_finished(self) -> Bool { @marker.progress.is_finished() }

// An encounter, and the marker from which the search would go on just after it.
pub data Found { encounter: Encounter, marker: Marker }

// Reads at most one page of each track, and takes at most `max_steps` steps.
pub fn Search.take_turn<E>(
  edit self,
  max_steps: Size,
  read_page: fn(Version, Second) -> Page fails E,
) -> List<Found> fails E {
  if @is_finished() { return [] }

  (start, max_gap) = (@marker.progress.next, @marker.criteria.max_gap)
  if @a.page_wanted(start, max_gap) is some(from) { @a.add(read_page(@marker.a, from)) }
  if @b.page_wanted(start, max_gap) is some(from) { @b.add(read_page(@marker.b, from)) }

  var found = List<Found>()
  for _ in 0..max_steps {
    if @is_finished() { break }
    time = @marker.progress.next
    (some(a), some(b)) = (@a.stretch_at(time, max_gap), @b.stretch_at(time, max_gap)) else break

    step = @marker.progress.step(a, b, @marker.criteria)
    @marker.progress = step.progress
    if step.encounter is some(encounter) { found.push(Found { encounter, marker: @marker }) }
  }

  found
}
