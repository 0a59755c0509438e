import sim
import tasks

test "a pass is given back when its task panics" with SignedIn = Roster(room: 2, customers: 2) {
  sim.allow_panics(1)
  tasks.isolated(() => {
    _pass = SignedIn.enter("ann")
    panic("a bug in a request")
  }) catch tasks.StopReport(_) {}

  _pass = SignedIn.enter("ann")
  expect SignedIn.enter("ann") fails Refusal.quota("1 connections")
}
