// What the claims about stored tracks mean. Nothing here is built into the server.
part of state

// ## Versions

// The customer can still search this version.
pub spec fn State.has_version(self, customer: Customer, version: Version) -> Bool {
  @tracks.row((customer, version.animal)) is some(track)
    and track.serial == version.serial
    and version.uploads <= track.uploads
    and @stamps.row((track.id, version.uploads)) == version.stamp
}

// Where the version has the animal in that second, if it has a reading for it.
pub spec fn State.place_at(self, customer: Customer, version: Version, time: Second) -> Place? {
  track = try @tracks.row((customer, version.animal))
  row = try @readings.row((track.id, time))
  if row.upload <= version.uploads and time <= version.ends_by { row.place } else { none }
}

pub spec fn State.stands_for(self, customer: Customer, version: Version, track: Places) -> Bool {
  every time: Second { track.get(time) == @place_at(customer, version, time) }
}

pub spec fn State.latest_place(self, customer: Customer, animal: Name, time: Second) -> Place? {
  track = try @tracks.row((customer, animal))
  @place_at(customer, Version { animal, serial: track.serial, uploads: track.uploads }, time)
}

// The version's track has been deleted, and no later one can be taken for it.
spec fn State.has_deleted(self, customer: Customer, version: Version) -> Bool {
  @tracks.row((customer, version.animal))?.serial != version.serial
    and @highest_deleted.row(customer) is some(highest)
    and version.serial <= highest
}

// A version has the same readings until its track is deleted, and is then gone for good.
pub spec fn keeps_versions(before: State, after: State) -> Bool {
  every customer: Customer {
    every version: Version {
      (if before.has_deleted(customer, version) { after.has_deleted(customer, version) })
        and if before.has_version(customer, version) and not after.has_deleted(customer, version) {
          after.has_version(customer, version) and every time: Second {
            after.place_at(customer, version, time) == before.place_at(customer, version, time)
          }
        }
    }
  }
}

// ## What counts toward a quota

// A track that's deleted goes on counting in full, for its own customer, until it has no readings.
pub spec fn keeps_counting(before: State, after: State) -> Bool {
  (every key: (Customer, Name) {
    if before.tracks.row(key) is some(track) and after.tracks.row(key)?.id != track.id {
      after.leftovers.row(track.id)
        == Leftover { from: 0, owner: key.0, reading_count: track.reading_count }
    }
  })
    and every id: TrackId {
      if before.leftovers.row(id) is some(was) {
        match after.leftovers.row(id) {
          some(now) => now == Leftover { ..was, from: now.from }
          none => every time: Second { after.readings.row((id, time)) is none }
        }
      }
    }
}

// A deleted track only begins to count for a customer whose track it was.
pub spec fn counts_only_own(before: State, after: State) -> Bool {
  every id: TrackId {
    if after.leftovers.row(id) is some(leftover) and before.leftovers.row(id) is none {
      any animal: Name { before.tracks.row((leftover.owner, animal))?.id == id }
    }
  }
}

// ## What's true of every saved state

pub spec fn State.is_valid(self) -> Bool {
  @tracks_are_apart()
    and @ids_are_used_once()
    and @rows_are_in_the_latest_version()
    and @sweeps_skip_nothing()
}

// No two tracks share their readings, and no track's are being swept.
spec fn State.tracks_are_apart(self) -> Bool {
  every key: (Customer, Name) {
    if @tracks.row(key) is some(track) {
      @leftovers.row(track.id) is none
        and every other: (Customer, Name) { other == key or @tracks.row(other)?.id != track.id }
    }
  }
}

spec fn State.ids_are_used_once(self) -> Bool {
  (every key: (Customer, Name) {
    if @tracks.row(key) is some(track) { track.id <= @last_track_id }
  })
    and (every key: (TrackId, Second) { @readings.row(key) is none or key.0 <= @last_track_id })
    and every id: TrackId { @leftovers.row(id) is none or id <= @last_track_id }
}

spec fn State.rows_are_in_the_latest_version(self) -> Bool {
  every key: (Customer, Name) {
    every time: Second {
      if @tracks.row(key) is some(track) and @readings.row((track.id, time)) is some(row) {
        row.upload <= track.uploads
      }
    }
  }
}

spec fn State.sweeps_skip_nothing(self) -> Bool {
  every key: (TrackId, Second) {
    if @leftovers.row(key.0) is some(leftover) and key.1 < leftover.from {
      @readings.row(key) is none
    }
  }
}

pub proof fn a_new_state_is_valid() { claim State {}.is_valid() }
