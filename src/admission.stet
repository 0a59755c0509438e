// Counts each customer's connections, so that no one customer can take those that the others need.
must only panic explicitly

import ./refusal { Refusal }
import ./state { Customer }

// The connections that are signed in, by the ids of their passes.
pub type Roster { limit: Size?, holders: Map<Int, Customer> = Map(), last_id: Int = 0 }
  claim every customer: Customer {
    if @limit is some(most) { @held_by(customer) <= most }
  }
  claim every id, _ in @holders { id <= @last_id }

pub shared port SignedIn = Roster { enter, leave }

// A connection counts for as long as its task owns this, however that task ends.
pub unique type Pass { id: Int, pub readonly customer: Customer } cleanup SignedIn.leave(id)

// `room` is how many connections the server can have. Its only customer may have them all.
pub fn Roster.new(room: Size, customers: Size) -> Roster {
  claim result.holders.is_empty()
  claim (result.limit is none) == (customers == 1)
  claim if result.limit is some(most) {
    if room < 2 { most == 1 } else { 2 * most <= room < 2 * (most + 1) }
  }

  Roster { limit: if customers == 1 { none } else { max(room / 2, 1) } }
}

spec fn Roster.held_by(self, customer: Customer) -> Int {
  @holders.values().count(holder => holder == customer)
}

pub fn Roster.enter(edit self, customer: Customer) -> Pass fails Refusal {
  claim fails == (old @limit == some((old self).held_by(customer)))
  claim if fails { identical(self, old self) }
  claim if succeeds {
    result.customer == customer
      and @holders.get(result.id) == customer
      and not (old @holders).has(result.id)
  }

  claim every other: Customer {
    @held_by(other)
      == (old self).held_by(other) + if succeeds and other == customer { 1 } else { 0 }
  }

  if @limit is some(most) and @holders.values().count(holder => holder == customer) >= most {
    fail Refusal.quota("{most} connections")
  }

  @last_id += 1
  @holders[@last_id] = customer
  Pass { id: @last_id, customer }
}

// This goes by the pass's id, since a cleanup that's interrupted runs again.
pub fn Roster.leave(edit self, id: Int) {
  claim not @holders.has(id)
  claim every customer: Customer {
    @held_by(customer)
      == (old self).held_by(customer) - if (old @holders).get(id) == customer { 1 } else { 0 }
  }

  @holders.swap_remove(id)
}
