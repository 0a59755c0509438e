// The stored tracks.
import server/saved_state
import server/store
import ./protocol { Name }
import ./reading { Place, Reading, Second }
import ./refusal { Refusal }

data Row { place: Place }

pub type State { readings: store.Table<(Name, Second), Row, store.OnDisk> = store.Table() }

pub State is store.Tables

pub const database = saved_state.Database<State>.new()

pub State is saved_state.Stored {
  fn rules(before: State, after: State, edit tx: saved_state.Tx) {
    are_fixed = after.readings.all_old_rows(before.readings, _ => false)
    tx.guard_rule("a saved reading never changes", are_fixed)
  }
}

// Adds readings in any order, and returns how many were new. Those that the track already has are
// ignored, so that an upload is safe to send again.
pub fn State.upload(edit self, animal: Name, readings: [Reading]) -> Size {
  var added: Size = 0
  for each in readings {
    if @readings.get((animal, each.time)) is some(row) {
      if row.place != each.place { fail Refusal.conflict(each.time) }
    } else {
      @readings.insert((animal, each.time), Row { place: each.place })
      added += 1
    }
  }

  added
}
