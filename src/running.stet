// The searches that are running on one connection. They take turns, and read from the store.
import error
import server/store
import ./herd { Herd }
import ./herd_marker { Fingerprint, HerdMarker }
import ./lines
import ./marker { Marker }
import ./memory { Budget }
import ./protocol { Name }
import ./reading { Second }
import ./refusal { Refusal }
import ./roll { Roll }
import ./search { Search }
import ./state { Customer, database, LastReading, Page, Version }

const max_searches = 64
const max_herd_searches = 4

// These keep a turn to about a millisecond.
const page_size = 1_000
const steps_per_turn = 2_000

type AnySearch = pair(Search) | herd(search: Herd, roll_fingerprint: Fingerprint)

fn AnySearch.is_finished(self) -> Bool {
  match self {
    :pair(search) => search.is_finished()
    :herd(search, _) => search.is_finished()
  }
}

fn AnySearch.marker_text(self) -> Text {
  match self {
    :pair(search) => search.marker.text()
    :herd(search, roll_fingerprint) =>
      HerdMarker { roll_fingerprint, position: search.position }.text()
  }
}

type Running { id: Name, search: AnySearch }

// The search that's first in the queue has the next turn.
pub type RunningSearches { customer: Customer, queue: List<Running> = [] }

pub fn RunningSearches.new(customer: Customer) -> RunningSearches { RunningSearches { customer } }

pub fn RunningSearches.is_empty(self) -> Bool { @queue.is_empty() }

// ## Starting and stopping

pub fn RunningSearches.start_pair(edit self, id: Name, from: Marker) {
  @check_can_start(id)
  @add(Running { id, search: :pair(Search(from)) })
}

pub fn RunningSearches.start_herd(edit self, id: Name, roll: Roll, from: HerdMarker) {
  @check_can_start(id)
  if @queue.count(running => running.search is :herd(_, _)) >= max_herd_searches {
    fail Refusal.quota("{max_herd_searches} herd searches at once")
  }

  @add(Running { id, search: :herd(Herd(roll, from.position, page_size), from.roll_fingerprint) })
}

// The herds get pages as large as the memory that's left over allows. Those never grow again, or
// searches that kept coming and going could keep a herd from getting anywhere.
fn RunningSearches.add(edit self, take running: Running) {
  @queue.push(running)

  var budget = Budget()
  for each in @queue {
    match each.search {
      :pair(_) => budget.add_pair_search(page_size)
      :herd(search, _) => budget.add_herd(search)
    }
  }

  for edit each in @queue {
    if edit each.search is :herd(search, _) { search.limit_page_size(budget.herd_page_size()) }
  }
}

fn RunningSearches.check_can_start(self, id: Name) {
  if @queue.any(running => running.id == id) { fail Refusal.id_in_use }
  if @queue.size >= max_searches { fail Refusal.quota("{max_searches} searches at once") }
}

// Returns the marker that the search had got to.
pub fn RunningSearches.cancel(edit self, id: Name) -> Text {
  position = @queue.find_where(running => running.id == id) else fail Refusal.no_search
  @queue.remove(position).search.marker_text()
}

// ## Turns

// Gives the next search a turn, and returns its lines.
pub fn RunningSearches.take_turn(edit self) -> Text {
  require not @is_empty()

  var running = @queue.remove(0)
  text = running.take_turn(@customer) catch e {
    return match e {
      Refusal(reason) => lines.search_refused(running.id, reason)
      error.Error(failure) => {
        Log.line("can't read a track: {failure}")
        lines.search_unreadable(running.id)
      }
    }
  }

  if not running.search.is_finished() { @queue.push(running) }
  text
}

fn Running.take_turn(edit self, customer: Customer) -> Text {
  var text = match edit @search {
    :pair(search) => take_pair_turn(edit search, @id, customer)
    :herd(search, roll_fingerprint) => take_herd_turn(edit search, roll_fingerprint, @id, customer)
  }

  text.add(
    if @search.is_finished() { lines.done(@id) } else { lines.progress(@id, @search.marker_text()) }
  )
  text
}

fn take_pair_turn(edit search: Search, id: Name, customer: Customer) -> Text {
  turn = search.take_turn(steps_per_turn, (version, from) => {
    read_page(customer, version, from, page_size)
  })

  var text = ""
  for found in turn {
    text.add(lines.pair_encounter(id, found.encounter, found.marker.text()))
  }

  text
}

fn take_herd_turn(
  edit search: Herd,
  roll_fingerprint: Fingerprint,
  id: Name,
  customer: Customer,
) -> Text {
  size = search.page_size()
  turn = search.take_turn(
    steps_per_turn,
    (version, from) => read_page(customer, version, from, size),
    (version, time) => read_last(customer, version, time, size),
  )

  var text = ""
  for found in turn {
    (a, b) = (search.roll.name(found.position.a), search.roll.name(found.position.b))
    after = HerdMarker { roll_fingerprint, position: found.position }
    text.add(lines.herd_encounter(id, found.encounter, a, b, after.text()))
  }

  text
}

fn read_page(customer: Customer, version: Version, from: Second, size: Size) -> Page {
  store.read_state(database.state(), saved => saved.page(customer, version, from, size))
}

fn read_last(customer: Customer, version: Version, time: Second, size: Size) -> LastReading {
  store.read_state(database.state(), saved => saved.last_reading(customer, version, time, size))
}
