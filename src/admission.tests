import fake_net
import sim
import tasks

with fake_net

test "a pass is given back when its task panics" with SignedIn = Roster(places: 2, customers: 2) {
  :ok(_listening) = Net.listen("127.0.0.1", 8090) else panic("the port is free")
  :ok(socket) = Net.connect("127.0.0.1", 8090) else panic("it's listening")

  sim.allow_panics(1)
  tasks.isolated(() => {
    _pass = SignedIn.enter("ann", socket.id())
    panic("a bug in a request")
  }) catch tasks.StopReport(_) {}

  _pass = SignedIn.enter("ann", socket.id())
  expect SignedIn.enter("ann", socket.id()) fails Refusal.quota("1 connections")
}
