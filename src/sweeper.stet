// Removes the readings of deleted tracks in the background.
import tasks
import server/listener
import ./state { database }

const batch_size = 5_000

pub fn run() {
  while tasks.sleep(5s) is :woke {
    sweep_all() catch failure {
      Log.line("can't remove a deleted track's readings yet: {failure}")
    }
  }
}

fn sweep_all() {
  while database.state().has_leftovers() and not listener.is_stopping() {
    state.change((saved, tx) => {
      tx.allow_when_full()
      saved.sweep(batch_size)
      if not saved.has_leftovers() {
        tx.log_after_commit("the readings of deleted tracks have been removed")
      }
    })
  }
}
