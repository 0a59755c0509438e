fn readings_at(times: [Second]) -> List<Reading> {
  times.map(time => Reading { time, place: Place { latitude: 0, longitude: 0 } })
}

fn State.add(edit self, customer: Customer, animal: Name, times: [Second]) -> Size {
  @upload(customer, animal, readings_at(times), Moment.epoch(), Quota { tracks: 2, readings: 4 })
}

test "a customer can fill their quota, but can't go past it" {
  var state = State {}
  expect state.add("ann", "elk", [1, 2, 3]) == 3
  expect state.add("ann", "wolf", [1]) == 1
  expect state.add("ann", "elk", [3]) == 0
  expect state.add("bo", "elk", [1, 2, 3, 4]) == 4

  (animal, limit): (Name, Text) = each(("wolf", "4 readings"), ("bear", "2 tracks"))
  expect state.add("ann", animal, [2]) fails Refusal.quota(limit)
}

// Returns whether the rules allow this edit to the first track, which has a reading at second 1.
fn is_allowed(make_edit: fn(edit State) fails Refusal) -> Bool {
  var before = State {}
  _ = before.add("ann", "elk", [1])

  var after = copy before, tx = saved_state.fake_tx("", Moment.epoch())
  make_edit(edit after)
  saved_state.run_rules(before, after, edit tx)
  tx.broken_rule is none
}

test "the store refuses to change a reading" {
  expect is_allowed(state => _ = state.add("ann", "elk", [2]))
  expect not is_allowed(state => _ = state.readings.update((1, 1), row => row.place.latitude = 5))
  expect not is_allowed(state => state.readings.remove((1, 1)))
}

test "the store lets only a deleted track's readings be removed" {
  var before = State {}
  for animal in ["elk", "wolf"] { _ = before.add("ann", animal, [1]) }
  before.delete("ann", "elk")

  id = each(1, 2)
  var after = copy before, tx = saved_state.fake_tx("", Moment.epoch())
  after.readings.remove((id, 1))
  saved_state.run_rules(before, after, edit tx)
  expect (tx.broken_rule is none) == (id == 1)
}

test "sweeping removes all of a deleted track's readings, and no others" {
  var state = State {}
  _ = state.add("ann", "elk", [0, 5, reading.last_second])
  for _ in 0..2 { _ = state.add("ann", "elk", [3]) }
  _ = state.add("bo", "elk", [0])
  state.delete("ann", "elk")
  expect state.upload("ann", "elk", readings_at([0, 1, 2, 3]), Moment.epoch()) == 4

  batch_size = each(1, 2, 3, 4)
  while state.has_leftovers() { state.sweep("ann", batch_size) }
  expect state.readings.all().keys() == [(2, 0), (3, 0), (3, 1), (3, 2), (3, 3)]
  expect state.stamps.all().keys() == [(2, 1), (3, 1)]
}

test "customers take turns to be swept, however much the first has deleted" {
  var state = State {}
  for (customer, count) in [("bo", 4), ("cy", 1), ("ann", 2)] {
    for time in 0..count { _ = state.add(customer, "elk", [time]) }
    state.delete(customer, "elk")
  }

  // A track's last turn finds no more readings.
  var turns = List<Customer>()
  while state.next_to_sweep(turns.last()) is some(owner) {
    state.sweep(owner, 1)
    turns.push(owner)
  }

  expect turns == ["ann", "bo", "cy", "ann", "bo", "cy", "ann", "bo", "bo", "bo"]
  expect not state.has_leftovers()
}

test "a version's pages leave out later uploads" {
  var state = State {}
  _ = state.add("ann", "elk", [30, 10])
  earlier = state.latest_version("ann", "elk")
  _ = state.add("ann", "elk", [10, 20, 40])

  expect state.page("ann", earlier, 0, 2) == Page { readings: readings_at([10]), next: 30 }
  expect state.page("ann", earlier, 30, 2) == Page { readings: readings_at([30]), next: none }
  expect state.page("ann", state.latest_version("ann", "elk"), 11, 9)
    == Page { readings: readings_at([20, 30, 40]), next: none }
}

test "a version can't be read by another customer, or once its track has been deleted" {
  var state = State {}
  _ = state.add("ann", "elk", [10])
  _ = state.upload("bo", "elk", readings_at([10]), Moment.epoch() + 2us)
  version = state.latest_version("ann", "elk")
  expect state.page("bo", version, 0, 9) fails Refusal.stale_marker("elk")
  expect state.page("ann", Version { ..version, uploads: 2 }, 0, 9) fails Refusal.stale_marker(
    "elk"
  )

  state.delete("ann", "elk")
  expect state.page("ann", version, 0, 9) fails Refusal.stale_marker("elk")
  _ = state.add("ann", "elk", [10])
  expect state.page("ann", version, 0, 9) fails Refusal.stale_marker("elk")
}

test "if two customers' tracks have the same serial, each still reads only their own" {
  var state = State {}
  _ = state.add("ann", "elk", [10, 30])
  _ = state.add("bo", "elk", [20, 30])
  version = state.latest_version("ann", "elk")
  expect version == state.latest_version("bo", "elk")
  expect state.page("bo", version, 0, 9).readings == readings_at([20, 30])
}

// ## Other customers

type Animal = elk | wolf | bear
type Few = Int where 0 <= it <= 3
type Change = upload(Animal, times: [Few; 2], latitude: Few) | delete(Animal) | sweep

data Step { is_anns: Bool, change: Change, clock: Few }

// Returns the reply. The quota is tiny, since one that counted others' tracks would only show
// there.
fn State.apply(
  edit self,
  customer: Customer,
  step: Step,
  late_by: Duration = 0s,
  quota: Quota = Quota { tracks: 2, readings: 4 },
) -> Outcome<Size> {
  var draft = copy self
  reply = outcome(() => match step.change {
    :upload(animal, times, latitude) => {
      readings = times.map(time => Reading { time, place: Place { latitude, longitude: 0 } })
      now = Moment.from_seconds(step.clock) + late_by
      draft.upload(customer, animal.name, readings, now, quota)
    }
    :delete(animal) => {
      draft.delete(customer, animal.name)
      0
    }
    :sweep => {
      draft.sweep(customer, 1)
      0
    }
  })

  if reply is :replied(_) { self = draft }
  reply
}

fn State.first_pages(self, customer: Customer, size: Size) -> List<(Version, Page)> {
  @reading_counts(customer).map(((animal, _)) => {
    version = @latest_version(customer, animal)
    (version, @page(customer, version, 0, size))
  })
}

test "no upload's reply, and no page, depends on another customer" (steps: [Step; 24]) {
  // One name begins with the other, so their keys are side by side.
  var together = State {}, alone = State {}
  for step in steps {
    if step.is_anns {
      _ = together.apply("ann", step)
    } else {
      expect together.apply("an", step) == alone.apply("an", step)
    }

    for size in 1..=3 {
      expect together.first_pages("an", size) == alone.first_pages("an", size)
    }
  }
}

// ## The limits, against a plain model

// A track that was uploaded and hasn't been cleared away. A deleted one has no animal.
data Kept { id: TrackId, customer: Customer, animal: Animal?, latitudes: Map<Int, Int> = Map() }

fn is_over(limit: Str, tracks: [Kept]) -> Bool {
  if limit == "2 tracks" { tracks.size > 2 } else { tracks.sum(track => track.latitudes.size) > 4 }
}

// Returns the reply that an upload should get, and keeps its readings if it's accepted.
fn model_upload(edit kept: List<Kept>, upload: Kept, times: [Few], latitude: Few) -> Text {
  var after = copy kept
  position =
    after.find_where(each => each.customer == upload.customer and each.animal == upload.animal)
  if position is none { after.push(upload) }
  edit latitudes = after[position else after.size - 1].latitudes
  before = latitudes.size
  for time in times {
    if latitudes.get_or_insert(time, latitude) != latitude {
      return Refusal.conflict(time).describe()
    }
  }

  added = latitudes.size - before
  own = after.filter(track => track.customer == upload.customer)
  for limit in ["2 tracks", "4 readings"] {
    if is_over(limit, own.filter(track => track.animal is not none)) {
      return "quota the limit is {limit}"
    }
  }

  if added > 0 and (is_over("2 tracks", own) or is_over("4 readings", own)) {
    return "clearing deleted tracks are still being removed, so try again later"
  }

  kept = after
  "{added}"
}

test "whatever customers do, each has no more on the disk than their limits, and may use them all" (
  steps: [Step; 40],
) {
  var state = State {}, kept = List<Kept>()
  for step in steps {
    customer: Customer = if step.is_anns { "ann" } else { "an" }
    id = state.last_track_id + 1
    reply: Text = match state.apply(customer, step) {
      :replied(added) => "{added}"
      :refused(reason) => reason.describe()
    }

    match step.change {
      :upload(animal, times, latitude) => {
        expect reply == model_upload(edit kept, Kept { id, customer, animal }, times, latitude)
      }
      :delete(animal) => {
        position = kept.find_where(each => each.customer == customer and each.animal == animal)
        expect (reply == "0") == (position is not none)
        if position is some(at) { kept[at].animal = none }
      }
      :sweep => kept.retain(track => track.animal is not none or state.leftovers.has(track.id))
    }

    // Every reading on the disk is some customer's.
    on_disk = state.readings.all().keys()
    expect on_disk.all(key => kept.any(track => track.id == key.0))
    own = kept.filter(track => track.customer == customer)
    expect own.size <= 2 and on_disk.count(key => own.any(track => track.id == key.0)) <= 4
  }
}

// ## Restoring a backup

// Returns the readings that Ann's marker for this version would search, unless it's refused.
fn State.readings_of(self, version: Version) -> List<Reading>? {
  page = @page("ann", version, 0, 9) catch _ { return none }
  page.readings
}

test "across a restore, a version keeps its readings, or is refused if it was lost or deleted" (
  kept: [Step; 4],
  lost: [Step; 4],
  later: [Step; 8],
) {
  var state = State {}, backup = State {}
  var given = List<(Version, Page)>(), still_there = List<Version>(), in_backup = List<Version>()
  for count, step in kept[..] + lost[..] + later[..] {
    if count == kept.size { (backup, in_backup) = (copy state, copy still_there) }
    if count == kept.size + lost.size { (state, still_there) = (copy backup, copy in_backup) }

    // The clock may go back, but no two steps have the same microsecond.
    _ = state.apply("ann", step, late_by: 1us * count, quota: Quota {})
    if step.change is :delete(animal) { still_there.retain(each => each.animal != animal.name) }
    for (version, page) in state.first_pages("ann", 9) {
      given.push((version, page))
      still_there.push(version)
    }

    for (version, page) in given {
      found = state.readings_of(version)
      expect found == page.readings or (found is none and not still_there.has(version))
    }
  }
}
