// Proves that what a customer reads doesn't depend on anyone else's tracks. `upload`, `delete` and
// `sweep` each claim that the state then looks the same to everyone else, and this shows that
// states which look the same give the same answers. Nothing here is built into the server.
part of state

// The customer has the same tracks and readings in both. The ids may differ, since other customers'
// uploads move that counter.
pub spec fn look_the_same(one: State, other: State, customer: Customer) -> Bool {
  one.highest_deleted.row(customer) == other.highest_deleted.row(customer) and every animal: Name {
    match (one.tracks.row((customer, animal)), other.tracks.row((customer, animal))) {
      (some(a), some(b)) => a == Track { ..b, id: a.id }
        and (every time: Second {
          one.readings.row((a.id, time)) == other.readings.row((b.id, time))
        })
        and every upload: Size {
          one.stamps.row((a.id, upload)) == other.stamps.row((b.id, upload))
        }
      (none, none) => true
      else => false
    }
  }
}

pub spec fn State.are_counts_of(self, customer: Customer, counts: [(Name, Size)]) -> Bool {
  counts.strictly_sorted((a, b) => a.0 < b.0)
    and (every (animal, count) in counts {
      @tracks.row((customer, animal))?.reading_count == count
    })
    and every animal: Name {
      if @tracks.row((customer, animal)) is some(track) {
        counts.has((animal, track.reading_count))
      }
    }
}

type Outcome<T> = replied(T) | refused(Refusal)

fn outcome<T>(request: fn() -> T fails Refusal) -> Outcome<T> {
  :replied(request() catch reason { return :refused(reason) })
}

// TRACKS
pub proof fn the_list_is_private(one: State, other: State, customer: Customer) {
  require look_the_same(one, other, customer)
  claim one.reading_counts(customer) == other.reading_counts(customer)

  same_members_sorted(
    one.reading_counts(customer),
    other.reading_counts(customer),
    (a, b) => a.0 < b.0,
  )
}

// SEARCH and CONTINUE are refused in the same way, or start from the same marker.
pub fn starting_is_private(
  one: State,
  other: State,
  customer: Customer,
  version: Version,
) -> ProofOnly<Bool> fails nothing {
  claim if look_the_same(one, other, customer) { result }

  searches = [
    outcome(() => one.latest_version(customer, version.animal)),
    outcome(() => other.latest_version(customer, version.animal)),
  ]

  continues = [
    outcome(() => one.check_version(customer, version)),
    outcome(() => other.check_version(customer, version)),
  ]

  proof_only(searches[0] == searches[1] and continues[0] == continues[1])
}

// They then search the same readings.
pub proof fn a_search_is_private(
  one: State,
  other: State,
  customer: Customer,
  version: Version,
  track: Places,
) {
  require look_the_same(one, other, customer)
  claim one.stands_for(customer, version, track) == other.stands_for(customer, version, track)
}

// DELETE
pub fn deleting_is_private(
  edit one: State,
  edit other: State,
  customer: Customer,
  animal: Name,
) -> ProofOnly<Bool> fails nothing {
  claim if look_the_same(old one, old other, customer) {
    result and look_the_same(one, other, customer)
  }

  first = outcome(() => one.delete(customer, animal))
  second = outcome(() => other.delete(customer, animal))
  proof_only(first == second)
}

// A new track's serial goes into its markers.
pub fn a_serial_is_private(
  edit one: State,
  edit other: State,
  customer: Customer,
  now: Moment,
) -> Bool {
  claim if look_the_same(old one, old other, customer) { result }

  one.new_track(customer, now).serial == other.new_track(customer, now).serial
}
