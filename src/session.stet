// Carries out a signed-in client's requests.
import error
import server/store
import ./herd { Position }
import ./herd_marker { HerdMarker }
import ./lines
import ./marker { Marker }
import ./protocol { Request }
import ./refusal { Refusal }
import ./roll { Roll }
import ./running { RunningSearches }
import ./state { Customer, database, Quota }

pub type Session { customer: Customer, quota: Quota, searches: RunningSearches }

pub fn Session.new(customer: Customer, quota: Quota) -> Session {
  Session { customer, quota, searches: RunningSearches(customer) }
}

pub fn Session.has_searches(self) -> Bool { not @searches.is_empty() }

// Gives the next search a turn, and returns its lines.
pub fn Session.take_turn(edit self) -> Text { @searches.take_turn() }

// If `is_last` is set, the connection is closed after this reply.
pub data Reply { text: Text, is_last: Bool = false }

pub fn Session.respond(edit self, line: [u8]) -> Reply {
  text = @carry_out(protocol.parse(line)) catch e {
    return match e {
      // The client may be speaking another protocol, so its later lines mustn't run as commands.
      Refusal(reason) => Reply { text: lines.refused(reason), is_last: reason is :unknown_command }
      error.Error(failure) => {
        Log.line("the store failed: {failure}")
        Reply { text: lines.store_failed(failure) }
      }
    }
  }

  Reply { text }
}

fn Session.carry_out(edit self, request: Request) -> Text {
  match request {
    :upload(animal, readings) => {
      // While the clock is set back, `tx.now` is the time of the last change by any customer.
      now = Clock.now()
      added = state.change((saved, _) => saved.upload(@customer, animal, readings, now, @quota))
      lines.added(added)
    }
    :list_tracks => lines.tracks(database.state().reading_counts(@customer))
    :delete(animal) => {
      state.change((saved, tx) => {
        tx.allow_when_full()
        saved.delete(@customer, animal)
      })

      lines.ok
    }
    :search(id, a, b, criteria) => {
      from = store.read_state(database.state(), saved => Marker {
        a: saved.latest_version(@customer, a),
        b: saved.latest_version(@customer, b),
        criteria,
      })

      @searches.start_pair(id, from)
      lines.at_marker(from.text())
    }
    :herd(id, first, second, criteria) => {
      roll = store.read_state(
        database.state(),
        saved => Roll(
          first.map(animal => saved.latest_version(@customer, animal)),
          second.map(animal => saved.latest_version(@customer, animal)),
          criteria,
        ),
      )

      from = HerdMarker { roll_fingerprint: herd_marker.fingerprint(roll), position: Position {} }
      @searches.start_herd(id, roll, from)
      lines.at_marker_with_roll(from.text(), herd_marker.roll_text(roll))
    }
    :cancel(id) => lines.at_marker(@searches.cancel(id))
    :resume(id, from) => {
      store.read_state(database.state(), saved => {
        for version in [from.a, from.b] { saved.check_version(@customer, version) }
      })

      @searches.start_pair(id, from)
      lines.at_marker(from.text())
    }
    :resume_herd(id, roll, roll_word, from) => {
      store.read_state(database.state(), saved => {
        for member in roll.members { saved.check_version(@customer, member.version) }
      })

      @searches.start_herd(id, roll, from)
      lines.at_marker_with_roll(from.text(), roll_word)
    }
  }
}
