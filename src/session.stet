// A signed-in client's requests and running searches, as lines in and lines out.
import error
import server/store
import ./herd { Herd, Position }
import ./herd_marker { Fingerprint, HerdMarker }
import ./marker { Marker }
import ./protocol { Name, Request }
import ./reading { format_time, Second }
import ./refusal { Refusal }
import ./roll { Roll }
import ./search { Search }
import ./state { Customer, database, LastReading, Page, Quota, Version }

const max_searches = 64
const max_herd_searches = 4

// These keep a turn to about a millisecond.
const page_size = 1_000
const steps_per_turn = 2_000

// All of a connection's searches share this. The store takes up to 40% of the server's memory, and
// tasks are stopped from about 70%. That leaves each connection 9 MB, for these and for its lines.
const memory_for_searches = 4 << 20

// About how many bytes each of these takes.
const memory_per_pair_search = 2 * 16 * page_size
const memory_per_herd_pair = 48

// For each row of its pages, an animal holds a reading. With partings, it also holds a stretch, and
// what scouts have read.
fn memory_per_row(roll: Roll) -> Size {
  roll.members.size * if roll.criteria.max_parting == 0 { 32 } else { 144 }
}

type AnySearch = pair(Search) | herd(Herd, Fingerprint)

type Running { id: Name, search: AnySearch }

// The search that's first in line has the next turn.
pub type Session { customer: Customer, quota: Quota, searches: List<Running> = [] }

pub fn Session.new(customer: Customer, quota: Quota) -> Session { Session { customer, quota } }

// ## Requests

// If `is_last` is set, the connection is closed after this reply.
pub data Reply { lines: Text, is_last: Bool = false }

pub fn Session.respond(edit self, line: [u8]) -> Reply {
  lines = @carry_out(protocol.parse(line)) catch e {
    return match e {
      // The client may be speaking another protocol, so its later lines mustn't run as commands.
      Refusal(reason) => Reply {
        lines: "ERR {reason.describe()}\n",
        is_last: reason is :unknown_command,
      }
      error.Error(failure) => Reply { lines: "ERR {report_store_failure(failure)}\n" }
    }
  }

  Reply { lines }
}

fn Session.carry_out(edit self, request: Request) -> Text {
  match request {
    :upload(animal, readings) => {
      // While the clock is set back, `tx.now` is the time of the last change by any customer.
      now = Clock.now()
      added = state.change((saved, _) => saved.upload(@customer, animal, readings, now, @quota))
      "OK {added}\n"
    }
    :list_tracks => {
      counts = database.state().reading_counts(@customer)
      lines = counts.map(((animal, count)) => "TRACK {animal} {count}\n")
      "OK {lines.size}\n{lines.join("")}"
    }
    :delete(animal) => {
      state.change((saved, tx) => {
        tx.allow_when_full()
        saved.delete(@customer, animal)
      })

      "OK\n"
    }
    :search(id, a, b, criteria) => {
      from = store.read_state(database.state(), saved => Marker {
        a: saved.latest_version(@customer, a),
        b: saved.latest_version(@customer, b),
        criteria,
      })

      @start(id, from)
    }
    :herd(id, first, second, criteria) => {
      roll = store.read_state(
        database.state(),
        saved => Roll(
          first.map(animal => saved.latest_version(@customer, animal)),
          second.map(animal => saved.latest_version(@customer, animal)),
          criteria,
        ),
      )

      from = HerdMarker { roll_fingerprint: herd_marker.fingerprint(roll), position: Position {} }
      @start_herd(id, roll, herd_marker.roll_text(roll), from)
    }
    :cancel(id) => {
      position = @searches.find_where(running => running.id == id) else fail Refusal.no_search
      "OK {@searches.remove(position).search.marker_text()}\n"
    }
    :resume(id, from) => {
      store.read_state(database.state(), saved => {
        for version in [from.a, from.b] { saved.check_version(@customer, version) }
      })

      @start(id, from)
    }
    :resume_herd(id, roll, roll_word, from) => {
      store.read_state(database.state(), saved => {
        for member in roll.members { saved.check_version(@customer, member.version) }
      })

      @start_herd(id, roll, roll_word, from)
    }
  }
}

// Logs the failure, and returns what the client is told of it.
fn report_store_failure(failure: error.Error) -> Text {
  Log.line("the store failed: {failure}")
  if failure.had_no_effect() {
    "unavailable try again later"
  } else {
    "unconfirmed it may have been saved, and is safe to send again"
  }
}

// ## Searches

fn Session.start(edit self, id: Name, from: Marker) -> Text {
  @check_room_for(id)
  @add(Running { id, search: :pair(Search(from)) })
  "OK {from.text()}\n"
}

fn Session.start_herd(edit self, id: Name, roll: Roll, roll_word: Str, from: HerdMarker) -> Text {
  @check_room_for(id)
  if @searches.count(running => running.search is :herd(_, _)) >= max_herd_searches {
    fail Refusal.quota("{max_herd_searches} herd searches at once")
  }

  @add(Running { id, search: :herd(Herd(roll, from.position, page_size), from.roll_fingerprint) })
  "OK {from.text()} {roll_word}\n"
}

// The herds get pages as large as the memory that's left over allows. Those never grow again, or
// searches that kept coming and going could keep a herd from getting anywhere.
fn Session.add(edit self, take running: Running) {
  @searches.push(running)

  var memory = memory_for_searches, per_row = 0
  for each in @searches {
    match each.search {
      :pair(_) => memory -= memory_per_pair_search
      :herd(search, _) => {
        memory -= search.pair_count() * memory_per_herd_pair
        per_row += memory_per_row(search.roll)
      }
    }
  }

  for edit each in @searches {
    if edit each.search is :herd(search, _) { search.limit_room(memory / per_row) }
  }
}

fn Session.check_room_for(self, id: Name) {
  if @searches.any(running => running.id == id) { fail Refusal.id_in_use }
  if @searches.size >= max_searches { fail Refusal.quota("{max_searches} searches at once") }
}

pub fn Session.has_searches(self) -> Bool { not @searches.is_empty() }

// Gives the next search a turn, and returns its lines.
pub fn Session.take_turn(edit self) -> Text {
  require @has_searches()

  var running = @searches.remove(0)
  lines = running.take_turn(@customer) catch e {
    reason: Text = match e {
      Refusal(refusal) => refusal.describe()
      error.Error(failure) => {
        Log.line("can't read a track: {failure}")
        "unavailable continue from the last marker later"
      }
    }

    return "FAILED {running.id} {reason}\n"
  }

  if not running.search.is_finished() { @searches.push(running) }
  lines
}

// Each encounter has a marker on its own line, so that a connection can't be lost between the two.
fn Running.take_turn(edit self, customer: Customer) -> Text {
  var lines = ""
  match edit @search {
    :pair(search) => {
      turn = search.take_turn(steps_per_turn, (version, from) => {
        read_page(customer, version, from, page_size)
      })

      for found in turn {
        (first, last) = (format_time(found.encounter.first), format_time(found.encounter.last))
        lines.add("ENCOUNTER {@id} {first} {last} {found.marker.text()}\n")
      }
    }
    :herd(search, roll_fingerprint) => {
      size = search.room
      turn = search.take_turn(
        steps_per_turn,
        (version, from) => read_page(customer, version, from, size),
        (version, time) => read_last(customer, version, time, size),
      )

      for found in turn {
        (first, last) = (format_time(found.encounter.first), format_time(found.encounter.last))
        (a, b) = (search.roll.name(found.position.a), search.roll.name(found.position.b))
        after = HerdMarker { roll_fingerprint, position: found.position }
        lines.add("ENCOUNTER {@id} {first} {last} {a} {b} {after.text()}\n")
      }
    }
  }

  lines
    + if @search.is_finished() {
      "DONE {@id}\n"
    } else {
      "PROGRESS {@id} {@search.marker_text()}\n"
    }
}

fn read_page(customer: Customer, version: Version, from: Second, size: Size) -> Page {
  store.read_state(database.state(), saved => saved.page(customer, version, from, size))
}

fn read_last(customer: Customer, version: Version, time: Second, size: Size) -> LastReading {
  store.read_state(database.state(), saved => saved.last_reading(customer, version, time, size))
}

fn AnySearch.is_finished(self) -> Bool {
  match self {
    :pair(search) => search.is_finished()
    :herd(search, _) => search.is_finished()
  }
}

fn AnySearch.marker_text(self) -> Text {
  match self {
    :pair(search) => search.marker.text()
    :herd(search, roll_fingerprint) =>
      HerdMarker { roll_fingerprint, position: search.position }.text()
  }
}
