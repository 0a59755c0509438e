// The lines that the server sends, each with its line feed. README.md describes the protocol.
import error
import server/listener
import ./encounters { Encounter }
import ./protocol { Name }
import ./reading { format_time }
import ./refusal { Refusal }

// ## Replies

pub const ok = "OK\n"

pub fn added(count: Size) -> Text { "OK {count}\n" }

pub fn tracks(counts: [(Name, Size)]) -> Text {
  listed = counts.map(((animal, count)) => "TRACK {animal} {count}\n")
  "OK {listed.size}\n{listed.join("")}"
}

pub fn at_marker(marker: Str) -> Text { "OK {marker}\n" }

pub fn at_marker_with_roll(marker: Str, roll: Str) -> Text { "OK {marker} {roll}\n" }

pub fn refused(reason: Refusal) -> Text { "ERR {reason.describe()}\n" }

pub fn store_failed(failure: error.Error) -> Text {
  if failure.had_no_effect() {
    "ERR unavailable try again later\n"
  } else {
    "ERR unconfirmed it may have been saved, and is safe to send again\n"
  }
}

// ## What a search sends
// Each encounter has a marker on its own line, so that a connection can't be lost between the two.

pub fn pair_encounter(id: Name, encounter: Encounter, marker: Str) -> Text {
  "ENCOUNTER {id} {format_time(encounter.first)} {format_time(encounter.last)} {marker}\n"
}

pub fn herd_encounter(id: Name, encounter: Encounter, a: Str, b: Str, marker: Str) -> Text {
  "ENCOUNTER {id} {format_time(encounter.first)} {format_time(encounter.last)} {a} {b} {marker}\n"
}

pub fn progress(id: Name, marker: Str) -> Text { "PROGRESS {id} {marker}\n" }

pub fn done(id: Name) -> Text { "DONE {id}\n" }

pub fn search_refused(id: Name, reason: Refusal) -> Text { "FAILED {id} {reason.describe()}\n" }

pub fn search_unreadable(id: Name) -> Text {
  "FAILED {id} unavailable continue from the last marker later\n"
}

// ## Closing a connection

// Returns none if the client has gone, or may be partway through another line.
pub fn goodbye(reason: listener.EndReason) -> Str? {
  match reason {
    :full => "BYE full\n"
    :idle => "BYE idle\n"
    :draining => "BYE shutdown\n"
    :too_long => "BYE too_long\n"
    :stopped(_) | :closed | :aborted => none
  }
}
