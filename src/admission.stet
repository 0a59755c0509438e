// Counts each customer's connections, so that no one customer can take those that the others need.
must only panic explicitly

import net
import tasks
import server/listener
import ./refusal { Refusal }
import ./state { Customer }

// A search only finds that its client has gone once it has written to it, and been sent a reset. So
// a sign-in waits this long for a place before it's refused.
pub const patience = 700ms

pub const roster_changed = tasks.Notify.new()

// The connections that are signed in, by the ids of their passes.
pub type Roster {
  room: Size,
  limit: Size?,
  holders: Map<Int, Customer> = Map(),
  sockets: Map<Int, net.ConnId> = Map(),
  last_id: Int = 0,
  waits: Map<Customer, Size> = Map(),  // how many of each customer's sign-ins have ever had to wait
}
  claim @holders.size <= @room
  claim every customer: Customer {
    if @limit is some(most) { @held_by(customer) <= most }
  }
  claim every id, _ in @holders { id <= @last_id }

pub shared port SignedIn = Roster {
  enter,
  leave,
  is_full,
  has_place_for,
  add_socket,
  sockets_in_the_way,
  join_line,
  is_out_of_line,
}

// A connection counts for as long as its task owns this, however that task ends.
pub unique type Pass { id: Int, pub readonly customer: Customer } cleanup SignedIn.leave(id)

// Gets a pass, once any connection that's in the way has had time to be seen to have ended.
pub fn admit(customer: Customer, socket: net.ConnId) -> Pass {
  if not SignedIn.has_place_for(customer) { wait_for_place(customer) }
  pass = SignedIn.enter(customer)
  SignedIn.add_socket(pass.id, socket)
  pass
}

fn wait_for_place(customer: Customer) {
  ticket = SignedIn.join_line(customer)
  while not roster_changed.wait_until(
    patience,
    () => SignedIn.is_out_of_line(customer, ticket) or SignedIn.has_place_for(customer),
  ) {
    // One that has been reset is sure to leave, though it may be waiting for the disk or its turn.
    is_one_leaving = SignedIn.sockets_in_the_way(customer).any(each => Net.peek(each) is :broken)
    if not is_one_leaving or tasks.is_canceled() { return }
  }
}

// `room` is how many connections the server can have. Its only customer may have them all.
pub fn Roster.new(room: Size, customers: Size) -> Roster {
  claim result.room == room and result.holders.is_empty()
  claim (result.limit is none) == (customers == 1)
  claim if result.limit is some(most) {
    if room < 2 { most == 1 } else { 2 * most <= room < 2 * (most + 1) }
  }

  Roster { room, limit: if customers == 1 { none } else { max(room / 2, 1) } }
}

spec fn Roster.held_by(self, customer: Customer) -> Int {
  @holders.values().count(holder => holder == customer)
}

pub fn Roster.is_full(self) -> Bool { @holders.size >= @room }

// Returns the customer's limit, if they have all that it allows.
fn Roster.limit_reached(self, customer: Customer) -> Size? {
  most = try @limit
  if @holders.values().count(holder => holder == customer) >= most { most } else { none }
}

pub fn Roster.has_place_for(self, customer: Customer) -> Bool {
  claim result == (@holders.size != @room and @limit != some(@held_by(customer)))

  not @is_full() and @limit_reached(customer) is none
}

pub fn Roster.enter(edit self, customer: Customer) -> Pass fails Refusal | listener.EndReason {
  claim fails
    == ((old @holders).size == old @room or old @limit == some((old self).held_by(customer)))
  claim if fails { identical(self, old self) }
  claim if succeeds {
    result.customer == customer
      and @holders.get(result.id) == customer
      and not (old @holders).has(result.id)
  }

  claim every other: Customer {
    @held_by(other)
      == (old self).held_by(other) + if succeeds and other == customer { 1 } else { 0 }
  }

  if @is_full() { fail listener.EndReason.full }
  if @limit_reached(customer) is some(most) { fail Refusal.quota("{most} connections") }

  @last_id += 1
  @holders[@last_id] = customer
  Pass { id: @last_id, customer }
}

// This goes by the pass's id, since a cleanup that's interrupted runs again.
pub fn Roster.leave(edit self, id: Int) {
  claim not @holders.has(id)
  claim every customer: Customer {
    @held_by(customer)
      == (old self).held_by(customer) - if (old @holders).get(id) == customer { 1 } else { 0 }
  }

  @holders.swap_remove(id)
  @sockets.swap_remove(id)
  roster_changed.wake_all()
}

// ## Waiting for a place

pub fn Roster.add_socket(edit self, id: Int, socket: net.ConnId) { @sockets[id] = socket }

// Returns those whose ending would give the customer a place.
pub fn Roster.sockets_in_the_way(self, customer: Customer) -> List<net.ConnId> {
  is_at_limit = @limit_reached(customer) is not none
  @sockets.filter_map((id, socket) => {
    if is_at_limit and @holders.get(id) != customer { none } else { socket }
  })
}

pub fn Roster.join_line(edit self, customer: Customer) -> Int {
  edit ticket = @waits.get_or_insert(customer, 0)
  ticket += 1
  roster_changed.wake_all()
  ticket
}

// No more of a customer's sign-ins may wait than could get in, or they would fill the listener. The
// one that has waited longest gives way.
pub fn Roster.is_out_of_line(self, customer: Customer, ticket: Int) -> Bool {
  latest = @waits.get(customer) else panic("the customer has joined the line")
  ticket <= latest - (@limit else @room)
}
