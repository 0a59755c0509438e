// Runs a search a turn at a time. It holds only a page of each track, however long they are.
part search_proof

import ./encounters { Encounter, Progress, Step }
import ./estimate { end_of_time, Gap, Leg, Stretch }
import ./guarantees { Places }
import ./marker { Marker }
import ./reader { fetch, Reader }
import ./reading { last_second, Reading, Second }
import ./state { Page, Version }

// The readers are only a cache. A search that's made from another's marker goes on in the same way.
pub type Search { pub readonly marker: Marker, a: Reader = Reader(), b: Reader = Reader() }

pub fn Search.new(marker: Marker) -> Search {
  claim result.marker == marker
  claim every tracks: Tracks { result.is_true_to(tracks) == is_true_marker(marker, tracks) }

  Search { marker }
}

pub fn Search.is_finished(self) -> Bool { @marker.progress.is_finished() }

// An encounter, and the marker from which the search would go on just after it.
pub data Found { encounter: Encounter, marker: Marker }

// Reads at most one page of each track, and takes at most `max_steps` steps.
pub fn Search.take_turn<E>(
  edit self,
  max_steps: Size,
  read_page: fn(Version, Second) -> Page fails E,
) -> List<Found> fails E {
  // Given true pages, a turn finds just the encounters that have ended, each with a marker that
  // comes after it and before the next. And it gets further, unless the search is finished.
  claim every tracks: Tracks {
    if succeeds and (old self).is_true_to(tracks) and pages_are_from(old @marker, tracks) {
      @is_true_to(tracks)
        and is_exact(old @marker, result, @marker, tracks)
        and (max_steps == 0 or (old self).is_finished() or @work_done() > (old self).work_done())
    }
  }

  if @is_finished() { return [] }

  (start, max_gap) = (@marker.progress.next, @marker.criteria.max_gap)
  if @a.page_wanted(start, max_gap) is some(from) { @a.add(fetch(@marker.a, from, read_page)) }
  if @b.page_wanted(start, max_gap) is some(from) { @b.add(fetch(@marker.b, from, read_page)) }
  @take_steps(max_steps)
}

fn Search.take_steps(edit self, max_steps: Size) -> List<Found> {
  spec is_stuck =
    max_steps == 0 or (old self).is_finished() or (old @a).is_used_up() or (old @b).is_used_up()
  claim every tracks: Tracks {
    if (old self).is_true_to(tracks) {
      @is_true_to(tracks)
        and is_exact(old @marker, result, @marker, tracks)
        and @work_done() >= (old self).work_done() + if is_stuck { 0 } else { 1 }
    }
  }

  max_gap = @marker.criteria.max_gap
  var found = List<Found>()
  for steps in 0..max_steps {
    invariant steps > 0 or identical(self, old self)
    invariant every tracks: Tracks {
      if (old self).is_true_to(tracks) {
        @is_true_to(tracks)
          and is_exact(old @marker, found, @marker, tracks)
          and @work_done() >= (old self).work_done() + steps
      }
    }

    if @is_finished() { break }
    time = @marker.progress.next
    (some(a), some(b)) = (@a.stretch_at(time, max_gap), @b.stretch_at(time, max_gap)) else break

    spec (earlier, found_earlier) = (@marker, found)
    step = @marker.progress.step(a, b, @marker.criteria)
    @marker.progress = step.progress
    if step.encounter is some(encounter) { found.push(Found { encounter, marker: @marker }) }

    prove every tracks: Tracks {
      if (old self).is_true_to(tracks) {
        @is_true_to(tracks) and is_exact(old @marker, found, @marker, tracks)
      }
    } by {
      spec added = found[found_earlier.size..]
      a_step_leads_on(earlier, a, b, step, @marker, added, tracks)
      stays_exact(old @marker, found_earlier, earlier, added, @marker, tracks)
      prove found_earlier + added == found
    }
  }

  found
}
