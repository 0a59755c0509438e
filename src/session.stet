// A signed-in client's requests and running searches, as lines in and lines out.
import error
import server/store
import ./herd { Herd, Position }
import ./herd_marker { Fingerprint, HerdMarker }
import ./lines
import ./marker { Marker }
import ./protocol { Name, Request }
import ./reading { Second }
import ./refusal { Refusal }
import ./roll { Roll }
import ./search { Search }
import ./state { Customer, database, LastReading, Page, Quota, Version }

const max_searches = 64
const max_herd_searches = 4

// These keep a turn to about a millisecond.
const page_size = 1_000
const steps_per_turn = 2_000

// All of a connection's searches share this. The store takes up to 40% of the server's memory, and
// tasks are stopped from about 70%. That leaves each connection 9 MB, for these and for its lines.
const memory_for_searches = 4 << 20

// About how many bytes each of these takes.
const memory_per_pair_search = 2 * 16 * page_size
const memory_per_herd_pair = 48

// For each row of its pages, an animal holds a reading. With partings, it also holds a stretch, and
// what scouts have read.
fn memory_per_row(roll: Roll) -> Size {
  roll.members.size * if roll.criteria.max_parting == 0 { 32 } else { 144 }
}

type AnySearch = pair(Search) | herd(Herd, Fingerprint)

type Running { id: Name, search: AnySearch }

// The search that's first in line has the next turn.
pub type Session { customer: Customer, quota: Quota, searches: List<Running> = [] }

pub fn Session.new(customer: Customer, quota: Quota) -> Session { Session { customer, quota } }

// ## Requests

// If `is_last` is set, the connection is closed after this reply.
pub data Reply { text: Text, is_last: Bool = false }

pub fn Session.respond(edit self, line: [u8]) -> Reply {
  text = @carry_out(protocol.parse(line)) catch e {
    return match e {
      // The client may be speaking another protocol, so its later lines mustn't run as commands.
      Refusal(reason) => Reply { text: lines.refused(reason), is_last: reason is :unknown_command }
      error.Error(failure) => {
        Log.line("the store failed: {failure}")
        Reply { text: lines.store_failed(failure) }
      }
    }
  }

  Reply { text }
}

fn Session.carry_out(edit self, request: Request) -> Text {
  match request {
    :upload(animal, readings) => {
      // While the clock is set back, `tx.now` is the time of the last change by any customer.
      now = Clock.now()
      added = state.change((saved, _) => saved.upload(@customer, animal, readings, now, @quota))
      lines.added(added)
    }
    :list_tracks => lines.tracks(database.state().reading_counts(@customer))
    :delete(animal) => {
      state.change((saved, tx) => {
        tx.allow_when_full()
        saved.delete(@customer, animal)
      })

      lines.ok
    }
    :search(id, a, b, criteria) => {
      from = store.read_state(database.state(), saved => Marker {
        a: saved.latest_version(@customer, a),
        b: saved.latest_version(@customer, b),
        criteria,
      })

      @start(id, from)
    }
    :herd(id, first, second, criteria) => {
      roll = store.read_state(
        database.state(),
        saved => Roll(
          first.map(animal => saved.latest_version(@customer, animal)),
          second.map(animal => saved.latest_version(@customer, animal)),
          criteria,
        ),
      )

      from = HerdMarker { roll_fingerprint: herd_marker.fingerprint(roll), position: Position {} }
      @start_herd(id, roll, herd_marker.roll_text(roll), from)
    }
    :cancel(id) => {
      position = @searches.find_where(running => running.id == id) else fail Refusal.no_search
      lines.at_marker(@searches.remove(position).search.marker_text())
    }
    :resume(id, from) => {
      store.read_state(database.state(), saved => {
        for version in [from.a, from.b] { saved.check_version(@customer, version) }
      })

      @start(id, from)
    }
    :resume_herd(id, roll, roll_word, from) => {
      store.read_state(database.state(), saved => {
        for member in roll.members { saved.check_version(@customer, member.version) }
      })

      @start_herd(id, roll, roll_word, from)
    }
  }
}

// ## Searches

fn Session.start(edit self, id: Name, from: Marker) -> Text {
  @check_room_for(id)
  @add(Running { id, search: :pair(Search(from)) })
  lines.at_marker(from.text())
}

fn Session.start_herd(edit self, id: Name, roll: Roll, roll_word: Str, from: HerdMarker) -> Text {
  @check_room_for(id)
  if @searches.count(running => running.search is :herd(_, _)) >= max_herd_searches {
    fail Refusal.quota("{max_herd_searches} herd searches at once")
  }

  @add(Running { id, search: :herd(Herd(roll, from.position, page_size), from.roll_fingerprint) })
  lines.at_marker_with_roll(from.text(), roll_word)
}

// The herds get pages as large as the memory that's left over allows. Those never grow again, or
// searches that kept coming and going could keep a herd from getting anywhere.
fn Session.add(edit self, take running: Running) {
  @searches.push(running)

  var memory = memory_for_searches, per_row = 0
  for each in @searches {
    match each.search {
      :pair(_) => memory -= memory_per_pair_search
      :herd(search, _) => {
        memory -= search.pair_count() * memory_per_herd_pair
        per_row += memory_per_row(search.roll)
      }
    }
  }

  for edit each in @searches {
    if edit each.search is :herd(search, _) { search.limit_page_size(memory / per_row) }
  }
}

fn Session.check_room_for(self, id: Name) {
  if @searches.any(running => running.id == id) { fail Refusal.id_in_use }
  if @searches.size >= max_searches { fail Refusal.quota("{max_searches} searches at once") }
}

pub fn Session.has_searches(self) -> Bool { not @searches.is_empty() }

// Gives the next search a turn, and returns its lines.
pub fn Session.take_turn(edit self) -> Text {
  require @has_searches()

  var running = @searches.remove(0)
  text = running.take_turn(@customer) catch e {
    return match e {
      Refusal(reason) => lines.search_refused(running.id, reason)
      error.Error(failure) => {
        Log.line("can't read a track: {failure}")
        lines.search_unreadable(running.id)
      }
    }
  }

  if not running.search.is_finished() { @searches.push(running) }
  text
}

fn Running.take_turn(edit self, customer: Customer) -> Text {
  var text = match edit @search {
    :pair(search) => take_pair_turn(edit search, @id, customer)
    :herd(search, roll_fingerprint) => take_herd_turn(edit search, roll_fingerprint, @id, customer)
  }

  text.add(
    if @search.is_finished() { lines.done(@id) } else { lines.progress(@id, @search.marker_text()) }
  )
  text
}

fn take_pair_turn(edit search: Search, id: Name, customer: Customer) -> Text {
  turn = search.take_turn(steps_per_turn, (version, from) => {
    read_page(customer, version, from, page_size)
  })

  var text = ""
  for found in turn {
    text.add(lines.pair_encounter(id, found.encounter, found.marker.text()))
  }

  text
}

fn take_herd_turn(
  edit search: Herd,
  roll_fingerprint: Fingerprint,
  id: Name,
  customer: Customer,
) -> Text {
  size = search.page_size()
  turn = search.take_turn(
    steps_per_turn,
    (version, from) => read_page(customer, version, from, size),
    (version, time) => read_last(customer, version, time, size),
  )

  var text = ""
  for found in turn {
    (a, b) = (search.roll.name(found.position.a), search.roll.name(found.position.b))
    after = HerdMarker { roll_fingerprint, position: found.position }
    text.add(lines.herd_encounter(id, found.encounter, a, b, after.text()))
  }

  text
}

fn read_page(customer: Customer, version: Version, from: Second, size: Size) -> Page {
  store.read_state(database.state(), saved => saved.page(customer, version, from, size))
}

fn read_last(customer: Customer, version: Version, time: Second, size: Size) -> LastReading {
  store.read_state(database.state(), saved => saved.last_reading(customer, version, time, size))
}

fn AnySearch.is_finished(self) -> Bool {
  match self {
    :pair(search) => search.is_finished()
    :herd(search, _) => search.is_finished()
  }
}

fn AnySearch.marker_text(self) -> Text {
  match self {
    :pair(search) => search.marker.text()
    :herd(search, roll_fingerprint) =>
      HerdMarker { roll_fingerprint, position: search.position }.text()
  }
}
