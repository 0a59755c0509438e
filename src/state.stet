// The stored tracks. The tables are private, and a track can only be reached by its customer's
// name.
part privacy, state_proof

import bytes { Bytes }
import error
import tasks
import server/rules
import server/saved_state
import server/store
import ./guarantees { Places }
import ./protocol { Name }
import ./reading { last_second, Place, Reading, Second }
import ./refusal { Refusal }

// What one customer may store, including deleted tracks that haven't been cleared away.
pub data Quota { tracks: Size = 10_000, readings: Size = 100_000_000 }

pub type Customer = Text

// Says where a track's readings are. All customers share the counter, so an id is never shown.
type TrackId = Int

// Tells a track from those that its customer has deleted. It depends on no other customer.
pub type Serial = Int

// When an upload was made, in microseconds. It tells the upload from one with the same number that
// was lost when a backup was restored.
pub type Stamp = Int

data Track { id: TrackId, serial: Serial, uploads: Size = 0, reading_count: Size = 0 }

Track is store.Row {
  version = 2

  // A track from before saved/0002 has no serial. The markers that were given out for it have its
  // id there.
  fn upgrade(take old: TrackV1) -> Track {
    Track { id: old.id, serial: old.id, uploads: old.uploads, reading_count: old.reading_count }
  }
}

data TrackV1 { id: TrackId, uploads: Size = 0, reading_count: Size = 0 }

// `upload` is the number of the track's upload that first had this reading, counting from 1.
data Row { place: Place, upload: Size }

// Owns the leftovers from before saved/0004, which had no `owner`. No customer's name is empty.
const nobody = ""

// A deleted track whose readings are still on the disk, from this time on. All that it had count
// toward its owner's quota until the last has gone.
data Leftover { from: Second, owner: Customer = nobody, reading_count: Size = 0 }

data LeftoverIndexes { owner: store.Index<Customer> }

LeftoverIndexes is store.Indexes<TrackId, Leftover> {
  fn add_keys(edit self, _id: TrackId, leftover: Leftover) {
    @owner.add_amount(leftover.owner, leftover.reading_count)
  }
}

pub type State {
  tracks: store.Table<(Customer, Name), Track> = store.Table(),
  readings: store.Table<(TrackId, Second), Row, store.OnDisk> = store.Table(),
  stamps: store.Table<(TrackId, Size), Stamp, store.OnDisk> = store.Table(),  // by upload number
  leftovers: store.Table<TrackId, Leftover, store.InMemory, LeftoverIndexes> = store.Table(),
  last_track_id: TrackId = 0,
  highest_deleted: store.Table<Customer, Serial> = store.Table(),
}

pub State is store.Tables

pub const database = saved_state.Database<State>.new()

// Saves a change. One that can't read the disk stops its whole task, so it's given one of its own.
pub fn change<T: Copy + Owned, E: Copy + Owned>(edit_state: saved_state.Edit<State, T, E>) -> T
    fails E | error.Error {
  tasks.isolated(
    count_frozen: false,
    () => database.change(rules.no_caller(), edit_state),
  ) catch tasks.StopReport(stop) {
    fail if stop.had_side_effect {
      error.outcome_unknown("the change was stopped", :stopped, :store)
    } else {
      error.unavailable("the change was stopped")
    }
  }
}

pub fn State.new() -> State { State {} }

pub State is saved_state.Stored {
  fn rules(before: State, after: State, edit tx: saved_state.Tx) {
    are_fixed = after.readings.all_changes(before.readings, (key, old_row, new_row) => {
      old_row is none or (new_row is none and before.leftovers.has(key.0))
    })

    tx.guard_rule("a reading never changes, and is kept until its track is deleted", are_fixed)

    // These are proved for every change that the server makes.
    if not tx.skips_proof {
      proved require if before.is_valid() { after.is_valid() }
      proved require if before.is_valid() { keeps_versions(before, after) }
      proved require if before.is_valid() { keeps_counting(before, after) }
      proved require if before.is_valid() { counts_only_own(before, after) }
    }
  }
}

// Lists the customer's animals in order of name.
pub fn State.reading_counts(self, customer: Customer) -> List<(Name, Size)> {
  claim @are_counts_of(customer, result)

  rows = @tracks.all().under(customer).to_list()
  counts = rows.map(((key, track)) => (key.1, track.reading_count))

  prove every i in 0..rows.size {
    rows[i].0.0 == customer and counts[i] == (rows[i].0.1, rows[i].1.reading_count)
  }

  prove every animal: Name {
    if @tracks.row((customer, animal)) is not none {
      any i in 0..rows.size { rows[i].0 == (customer, animal) }
    }
  }

  counts
}

// Adds readings in any order, and returns how many were new. Those that the track already has are
// ignored, so that an upload is safe to send again. If this fails, discard the State.
pub fn State.upload(
  edit self,
  customer: Customer,
  animal: Name,
  readings: [Reading],
  now: Moment,
  quota: Quota = Quota {},
) -> Size {
  claim if succeeds and (old self).is_valid() { @is_valid() and keeps_versions(old self, self) }
  claim every other: Customer {
    if succeeds and (old self).is_valid() and other != customer {
      look_the_same(old self, self, other)
    }
  }

  // Nothing is deleted, and the track gains just these readings.
  claim every version: Version {
    if succeeds and (old self).is_valid() and (old self).has_version(customer, version) {
      @has_version(customer, version)
    }
  }

  // A version that was refused, as one that a restore lost is, stays refused. The exceptions are
  // one that was stamped in this very microsecond, and one with no uploads, which nobody is given.
  claim every version: Version {
    if succeeds
        and @has_version(customer, version)
        and not (old self).has_version(customer, version) {
      version.stamp == now.micros() or version.uploads == 0
    }
  }

  claim if succeeds and (old self).is_valid() {
    every time: Second {
      (@latest_place(customer, animal, time) is not none)
        == ((old self).latest_place(customer, animal, time) is not none
          or any each in readings { each.time == time })
    }
  }

  claim if succeeds and (old self).is_valid() {
    every each in readings { @latest_place(customer, animal, each.time) == each.place }
  }

  var track = @tracks.get((customer, animal)) else @new_track(customer, now)
  number = track.uploads + 1

  var added: Size = 0
  for done, each in readings {
    invariant every key: (TrackId, Second) {
      @readings.row(key) == (old @readings).row(key)
        or ((old @readings).row(key) is none
          and added > 0
          and key.0 == track.id
          and @readings.row(key)?.upload == number
          and any i in 0..done { readings[i].time == key.1 })
    }

    invariant every i in 0..done {
      @readings.row((track.id, readings[i].time))?.place == readings[i].place
    }

    if @readings.get((track.id, each.time)) is some(row) {
      if row.place != each.place { fail Refusal.conflict(each.time) }
    } else {
      @readings.insert((track.id, each.time), Row { place: each.place, upload: number })
      added += 1
    }
  }

  // Only an upload that adds a reading makes a version, so the quota limits the stamps too.
  if added > 0 {
    track.uploads = number
    track.reading_count += added
    @stamps.put((track.id, number), now.micros())
  }

  @tracks.put((customer, animal), track)
  @check_quota(customer, quota)
  added
}

// Serials follow the clock, so that none is used again even after a restore from a backup.
fn State.new_track(edit self, customer: Customer, now: Moment) -> Track {
  @last_track_id += 1
  Track {
    id: @last_track_id,
    serial: max((@highest_deleted.get(customer) else 0) + 1, now.micros()),
  }
}

fn State.check_quota(self, customer: Customer, quota: Quota) {
  counts = @tracks.all().under(customer).map(row => row.value().reading_count)
  if counts.size > quota.tracks { fail Refusal.quota("{quota.tracks} tracks") }
  if counts.sum() > quota.readings { fail Refusal.quota("{quota.readings} readings") }

  deleted_tracks = @leftovers.count_by(it => it.owner, customer)
  deleted_readings = @leftovers.sum_by(it => it.owner, customer)
  if counts.size + deleted_tracks > quota.tracks
      or counts.sum() + deleted_readings > quota.readings {
    fail Refusal.clearing
  }
}

// ## Reading a track as it was

// A track as it stood after some upload. Readings are only ever added, so that never changes.
// An upload from before saved/0003 has no `stamp`, and a marker or a roll from before saved/0007
// has no `ends_by`.
pub data Version {
  animal: Name,
  serial: Serial,
  uploads: Size,
  stamp: Stamp? = none,
  ends_by: Second = last_second,  // so that newer readings needn't be looked at
}

pub Version is Bytes { serial as "id" }

// Some readings in order of time, and where the next page starts, if there may be one.
pub data Page { readings: List<Reading>, next: Second? }

pub fn State.latest_version(self, customer: Customer, animal: Name) -> Version {
  claim fails == (@tracks.row((customer, animal)) is none)
  claim if succeeds {
    @has_version(customer, result) and every time: Second {
      @place_at(customer, result, time) == @latest_place(customer, animal, time)
    }
  }

  track = @tracks.get((customer, animal)) else fail Refusal.no_track(animal)
  stamp = @stamps.get((track.id, track.uploads))
  Version {
    animal,
    serial: track.serial,
    uploads: track.uploads,
    stamp,
    ends_by: @end_of(track.id),
  }
}

// Returns the time of the track's last reading.
fn State.end_of(self, id: TrackId) -> Second {
  claim every time: Second { time <= result or @readings.row((id, time)) is none }
  claim result == 0 or @readings.row((id, result)) is not none

  for row in @readings.all().under(id).reversed() { return row.key().1 }
  0
}

// A version comes back from the client in a marker, so it may be old, lost, or someone else's.
pub fn State.check_version(self, customer: Customer, version: Version) {
  claim fails == not @has_version(customer, version)

  _ = @track_id(customer, version)
}

fn State.track_id(self, customer: Customer, version: Version) -> TrackId {
  track = @tracks.get((customer, version.animal)) else fail Refusal.stale_marker(version.animal)
  if track.serial != version.serial
      or track.uploads < version.uploads
      or @stamps.get((track.id, version.uploads)) != version.stamp {
    fail Refusal.stale_marker(version.animal)
  }

  track.id
}

// Looks at up to `size` rows. Those that are newer than the version are left out, so even an empty
// page may not be the last.
pub fn State.page(self, customer: Customer, version: Version, from: Second, size: Size) -> Page {
  require size > 0
  claim fails == not @has_version(customer, version)
  claim every track: Places {
    if succeeds and @stands_for(customer, version, track) {
      guarantees.is_page_of(result, track, from)
    }
  }

  id = @track_id(customer, version)
  var readings = List<Reading>(), seen = 0
  spec var done_until: Int = from
  for row in @readings.all().under(id).from((id, from)) {
    invariant 0 <= seen <= size
    invariant every time: Second {
      _rest.rows_left().has((id, time))
        == (done_until <= time and @readings.row((id, time)) is not none)
    }

    invariant from <= done_until <= last_second + 1 and (seen == 0 or from < done_until)
    invariant every track: Places {
      if @stands_for(customer, version, track) {
        guarantees.are_readings_of(readings, track, from, done_until)
          and guarantees.has_every_reading(readings, track, from, done_until)
      }
    }

    time = row.key().1
    if time > version.ends_by { break }
    if seen == size { return Page { readings, next: time } }
    seen += 1
    spec done_until = time + 1

    Row { place, upload } = row.value()
    if upload <= version.uploads { readings.push(Reading { time, place }) }
  }

  Page { readings, next: none }
}

// `none_since` says how far back it had got when it stopped looking.
pub type LastReading = found(Reading) | none_since(Second)

// Looks through up to `size` rows for the version's last reading at or before `time`.
pub fn State.last_reading(
  self,
  customer: Customer,
  version: Version,
  time: Second,
  size: Size,
) -> LastReading {
  claim fails == not @has_version(customer, version)
  claim every track: Places {
    if succeeds and @stands_for(customer, version, track) {
      guarantees.is_looked_back_from(result, track, time)
    }
  }

  id = @track_id(customer, version)
  latest = min(time, version.ends_by)
  var earliest: Second = 0
  for row in @readings.all().under(id).through((id, latest)).reversed().limit(size) {
    earliest = row.key().1
    Row { place, upload } = row.value()
    if upload <= version.uploads { return :found(Reading { time: earliest, place }) }
  }

  :none_since(earliest)
}

// ## Deleting

// The track is gone at once. It may have too many readings for one change, so `sweep` removes them.
pub fn State.delete(edit self, customer: Customer, animal: Name) {
  claim fails == ((old @tracks).row((customer, animal)) is none)
  claim every version: Version {
    if succeeds {
      @has_version(customer, version)
        == ((old self).has_version(customer, version) and version.animal != animal)
    }
  }

  claim if succeeds and (old self).is_valid() { @is_valid() and keeps_versions(old self, self) }
  claim every other: Customer {
    if succeeds and (old self).is_valid() and other != customer {
      look_the_same(old self, self, other)
    }
  }

  track = @tracks.get((customer, animal)) else fail Refusal.no_track(animal)
  @tracks.remove((customer, animal))
  @leftovers.insert(track.id, Leftover {
    from: 0,
    owner: customer,
    reading_count: track.reading_count,
  })

  @highest_deleted.put(customer, max(@highest_deleted.get(customer) else 0, track.serial))
}

pub fn State.has_leftovers(self) -> Bool { @leftovers.size() > 0 }

// Owners take turns, so that nobody's quota waits for all of another's readings to be removed.
pub fn State.next_to_sweep(self, last: Customer?) -> Customer? {
  @owner_after(last) else @owner_after(none)
}

fn State.owner_after(self, last: Customer?) -> Customer? {
  [leftover] = @leftovers.all_by(it => it.owner).after(last).limit(1).values() else return none
  leftover.owner
}

// Removes up to `limit` readings of a track that `owner` deleted, and the stamps of their uploads.
pub fn State.sweep(edit self, owner: Customer, limit: Size) {
  require limit > 0
  claim if (old self).is_valid() { keeps_counting(old self, self) }
  claim if (old self).is_valid() { @is_valid() and keeps_versions(old self, self) }
  claim every customer: Customer {
    if (old self).is_valid() { look_the_same(old self, self, customer) }
  }

  [(id, leftover)] = @leftovers.all_with_key(it => it.owner, owner).limit(1).to_list() else return

  // Starting where the last batch ended saves stepping over all that has been removed.
  rows = @readings.all().under(id).from((id, leftover.from)).limit(limit).to_list()
  prove every time: Second {
    if leftover.from <= time and @readings.row((id, time)) is not none {
      rows.size > 0
        and (time >= rows[rows.size - 1].0.1 or any i in 0..rows.size { rows[i].0 == (id, time) })
    }
  }

  for done, (key, row) in rows {
    invariant every i in 0..done { @readings.row(rows[i].0) is none }
    invariant every other: (TrackId, Second) {
      @readings.row(other) == (old @readings).row(other)
        or (other.0 == id and @readings.row(other) is none)
    }

    invariant every other: (TrackId, Size) {
      other.0 == id or @stamps.row(other) == (old @stamps).row(other)
    }

    @readings.remove(key)
    @stamps.remove((id, row.upload))
  }

  if rows.last() is some(((_, time), _)) {
    @leftovers.put(id, Leftover { ..leftover, from: time })
  } else {
    @leftovers.remove(id)
  }
}
