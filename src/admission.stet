// Decides who may sign in, so that no one customer can take the connections that the others need.
//
// The server has a fixed number of places, which README.md calls its room for connections. A
// connection holds a place from when it signs in until it ends. One that finds no place waits a
// little before it's refused, since a connection that's in its way may have ended unnoticed.
//
// A slot is the listener's word for any open connection, whether or not it has a place. The
// listener has as many as fit, and memory.stet says how much memory that leaves for each place.
must only panic explicitly

import net
import tasks
import server/listener
import ./refusal { Refusal }
import ./state { Customer }

// There's a slot for each place's holder, and another for a sign-in that's waiting for that place.
pub const slots_per_place = 2

// A search only finds that its client has gone once it has written to it, and been sent a reset. So
// a sign-in waits this long for a place before it's refused.
const patience = 700ms

const roster_changed = tasks.Notify.new()

// Each customer's sign-ins that have to wait are numbered in turn, from 1.
pub type Ticket = Size

data Holder { customer: Customer, socket: net.ConnId }

// Who has the places, and who's waiting for one.
pub type Roster {
  places: Size,
  limit: Size?,                       // how many of them one customer may hold
  holders: Map<Int, Holder> = Map(),  // by the ids of their passes
  last_id: Int = 0,
  last_tickets: Map<Customer, Ticket> = Map(),
}
  claim @holders.size <= @places
  claim every customer: Customer {
    if @limit is some(most) { @held_by(customer) <= most }
  }
  claim every id, _ in @holders { id <= @last_id }

pub shared port SignedIn = Roster {
  enter,
  leave,
  is_full,
  has_place_for,
  sockets_in_the_way,
  take_ticket,
  is_out_of_line,
}

// A connection counts for as long as its task owns this, however that task ends.
pub unique type Pass { id: Int, pub readonly customer: Customer } cleanup SignedIn.leave(id)

pub fn count_places(listening: listener.Options) -> Size {
  max(listening.effective_max_connections() / slots_per_place, 1)
}

// ## Holding a place

// A customer may hold half of the places, and the server's only customer may hold them all.
pub fn Roster.new(places: Size, customers: Size) -> Roster {
  claim result.places == places and result.holders.is_empty()
  claim (result.limit is none) == (customers == 1)
  claim if result.limit is some(most) {
    if places < 2 { most == 1 } else { 2 * most <= places < 2 * (most + 1) }
  }

  Roster { places, limit: if customers == 1 { none } else { max(places / 2, 1) } }
}

spec fn Roster.held_by(self, customer: Customer) -> Int {
  @holders.values().count(holder => holder.customer == customer)
}

pub fn Roster.is_full(self) -> Bool { @holders.size >= @places }

// Returns the customer's limit, if they have all that it allows.
fn Roster.limit_reached(self, customer: Customer) -> Size? {
  most = try @limit
  if @holders.values().count(holder => holder.customer == customer) >= most { most } else { none }
}

pub fn Roster.has_place_for(self, customer: Customer) -> Bool {
  claim result == (@holders.size != @places and @limit != some(@held_by(customer)))

  not @is_full() and @limit_reached(customer) is none
}

pub fn Roster.enter(edit self, customer: Customer, socket: net.ConnId) -> Pass
    fails Refusal | listener.EndReason {
  claim fails
    == ((old @holders).size == old @places or old @limit == some((old self).held_by(customer)))
  claim if fails { identical(self, old self) }
  claim if succeeds {
    result.customer == customer
      and @holders.get(result.id)?.customer == customer
      and not (old @holders).has(result.id)
  }

  claim every other: Customer {
    @held_by(other)
      == (old self).held_by(other) + if succeeds and other == customer { 1 } else { 0 }
  }

  if @is_full() { fail listener.EndReason.full }
  if @limit_reached(customer) is some(most) { fail Refusal.quota("{most} connections") }

  @last_id += 1
  @holders[@last_id] = Holder { customer, socket }
  Pass { id: @last_id, customer }
}

// This goes by the pass's id, since a cleanup that's interrupted runs again.
pub fn Roster.leave(edit self, id: Int) {
  claim not @holders.has(id)
  claim every customer: Customer {
    @held_by(customer)
      == (old self).held_by(customer)
        - if (old @holders).get(id)?.customer == customer { 1 } else { 0 }
  }

  @holders.swap_remove(id)
  roster_changed.wake_all()
}

// ## Waiting for a place

// Waits until a newcomer says something, or the server isn't full. If neither happens soon, it's
// turned away, so that it's told that the server is full even if it says nothing.
pub fn wait_for_newcomer(edit connection: listener.Connection) {
  heard = connection.wait_for_input_or(roster_changed, patience, () => not SignedIn.is_full())
  if heard is :timed_out { fail listener.EndReason.full }
}

// Gets a pass, once any connection that's in the way has had time to be seen to have ended.
pub fn admit(customer: Customer, socket: net.ConnId) -> Pass {
  if not SignedIn.has_place_for(customer) { wait_for_place(customer) }
  SignedIn.enter(customer, socket)
}

fn wait_for_place(customer: Customer) {
  ticket = SignedIn.take_ticket(customer)
  while not roster_changed.wait_until(
    patience,
    () => SignedIn.is_out_of_line(customer, ticket) or SignedIn.has_place_for(customer),
  ) {
    // One that has been reset is sure to leave, though it may be waiting for the disk or its turn.
    is_one_leaving = SignedIn.sockets_in_the_way(customer).any(each => Net.peek(each) is :broken)
    if not is_one_leaving or tasks.is_canceled() { return }
  }
}

// Returns those whose ending would give the customer a place.
pub fn Roster.sockets_in_the_way(self, customer: Customer) -> List<net.ConnId> {
  is_at_limit = @limit_reached(customer) is not none
  @holders.filter_map((_, holder) => {
    if is_at_limit and holder.customer != customer { none } else { holder.socket }
  })
}

pub fn Roster.take_ticket(edit self, customer: Customer) -> Ticket {
  edit ticket = @last_tickets.get_or_insert(customer, 0)
  ticket += 1
  roster_changed.wake_all()
  ticket
}

// No more of a customer's sign-ins may wait than could get in, or they would take every slot. The
// one that has waited longest gives way.
pub fn Roster.is_out_of_line(self, customer: Customer, ticket: Ticket) -> Bool {
  latest = @last_tickets.get(customer) else panic("the customer has taken a ticket")
  ticket <= latest - (@limit else @places)
}
