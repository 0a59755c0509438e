// Removes the readings of deleted tracks in the background.
import tasks
import server/listener
import ./state { Customer, database }

const batch_size = 5_000

pub fn run() {
  // A turn that fails is passed on too, so a track that can't be read doesn't stop the others.
  var last: Customer? = none
  while tasks.sleep(5s) is :woke {
    sweep_all(edit last) catch failure {
      Log.line("can't remove a deleted track's readings yet: {failure}")
    }
  }
}

fn sweep_all(edit last: Customer?) {
  while database.state().next_to_sweep(last) is some(owner) and not listener.is_stopping() {
    last = owner
    state.change((saved, tx) => {
      tx.allow_when_full()
      saved.sweep(owner, batch_size)
      if not saved.has_leftovers() {
        tx.log_after_commit("the readings of deleted tracks have been removed")
      }
    })
  }
}
