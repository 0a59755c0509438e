// What the claims about stored tracks mean. Nothing here is built into the server.
part of state

// ## Versions

// The customer can still search this version.
pub spec fn State.has_version(self, customer: Customer, version: Version) -> Bool {
  @tracks.row((customer, version.animal)) is some(track)
    and track.serial == version.serial
    and version.uploads <= track.uploads
}

// Where the version has the animal in that second, if it has a reading for it.
pub spec fn State.place_at(self, customer: Customer, version: Version, time: Second) -> Place? {
  track = try @tracks.row((customer, version.animal))
  row = try @readings.row((track.id, time))
  if row.upload <= version.uploads { row.place } else { none }
}

pub spec fn State.stands_for(self, customer: Customer, version: Version, track: Places) -> Bool {
  every time: Second { track.get(time) == @place_at(customer, version, time) }
}
