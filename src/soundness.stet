// What must never happen to anyone's mail, and why each kind of change keeps it from happening.
// Nothing here runs. `State.rules` asks for `is_sound` after every change.
part of routing

pub spec fn is_sound(orders: Orders) -> Bool { has_no_circle(orders) and has_no_fork(orders) }

// On no day does any letter come back to the address where it began.
spec fn has_no_circle(orders: Orders) -> Bool {
  every day: Date, letter: Label, ids: [Text] {
    if leads(orders, day, letter, ids, letter.address) { ids.size == 0 }
  }
}

// On no day do two orders take the same letter, or one order take it for two people.
spec fn has_no_fork(orders: Orders) -> Bool {
  every day: Date, letter: Label, one: Text, other: Text {
    if diverts(orders, one, day, letter) and diverts(orders, other, day, letter) {
      one == other and orders.row(one) is some(order) and has_one_owner(order, letter.name)
    }
  }
}

// ## What that means for a letter

// A letter has just one whole chain, so a lookup has just one right answer.
pub proof fn whole_chain_is_unique(
  orders: Orders,
  addressee: Person,
  start: Place,
  day: Date,
  one: Chain,
  other: Chain,
) {
  require is_sound(orders)
  require is_whole_chain(orders, addressee, start, day, one)
  require is_whole_chain(orders, addressee, start, day, other)
  claim one == other

  letter = Label { name: addressee.key, address: start.key }
  ways_agree(orders, day, letter, one.order_ids, other.order_ids)
}

// Whether the orders in `ids` take the letter as far as it goes.
spec fn is_whole_way(orders: Orders, day: Date, letter: Label, ids: [Text]) -> Bool {
  carried(orders, day, letter, ids) is some(end)
    and every id: Text { not diverts(orders, id, day, end) }
}

proof fn ways_agree(orders: Orders, day: Date, letter: Label, one: [Text], other: [Text]) {
  require has_no_fork(orders)
  require is_whole_way(orders, day, letter, one), is_whole_way(orders, day, letter, other)
  claim one == other

  if one.first() is some(id) and other.size > 0 and sent_by(orders, id, day, letter) is some(next) {
    ways_agree(orders, day, next, one[1..], other[1..])
  }
}

// ## Changes that divert no more mail

// Whether the order `id` takes mail in `after` only as it did in `before`, and the rest are the
// same.
pub spec fn diverts_no_more(before: Orders, after: Orders, id: Text) -> Bool {
  after.differs_only_at(before, id) and every day: Date, letter: Label {
    if sent_by(after, id, day, letter) is some(next) {
      sent_by(before, id, day, letter) == next
        and after.row(id)?.people == before.row(id)?.people
        and after.row(id)?.other_names == before.row(id)?.other_names
    }
  }
}

pub proof fn diverting_no_more_is_sound(before: Orders, after: Orders, id: Text) {
  require diverts_no_more(before, after, id)
  claim if is_sound(before) { is_sound(after) }

  prove every day: Date, letter: Label, ids: [Text] {
    if leads(after, day, letter, ids, letter.address) {
      leads(before, day, letter, ids, letter.address)
    }
  } by {
    way_was_there(before, after, id, day, letter, ids)
  }
}

proof fn way_was_there(
  before: Orders,
  after: Orders,
  id: Text,
  day: Date,
  letter: Label,
  ids: [Text],
) {
  require diverts_no_more(before, after, id)
  claim if carried(after, day, letter, ids) is some(end) {
    carried(before, day, letter, ids) == end
  }

  if ids.first() is some(step) and sent_by(after, step, day, letter) is some(next) {
    way_was_there(before, after, id, day, next, ids[1..])
  }
}

// ## Changes that leave the verified orders alone

// Whether every letter, on every day, has the same chain in both.
pub spec fn delivers_alike(before: Orders, after: Orders) -> Bool {
  every addressee: Person, start: Place, day: Date, chain: Chain {
    is_whole_chain(after, addressee, start, day, chain)
      == is_whole_chain(before, addressee, start, day, chain)
  }
}

spec fn have_same_verified(before: Orders, after: Orders) -> Bool {
  every id: Text {
    if before.row(id)?.status == :verified or after.row(id)?.status == :verified {
      identical(after.row(id), before.row(id))
    }
  }
}

pub proof fn same_verified_orders_deliver_alike(before: Orders, after: Orders) {
  require have_same_verified(before, after)
  claim delivers_alike(before, after)
  claim if is_sound(before) { is_sound(after) }

  prove every day: Date, letter: Label, ids: [Text] {
    carried(after, day, letter, ids) == carried(before, day, letter, ids)
      and if carried(before, day, letter, ids) is not none and ids.last() is some(id) {
        identical(after.row(id), before.row(id))
      }
  } by {
    way_is_the_same(before, after, day, letter, ids)
  }
}

proof fn way_is_the_same(before: Orders, after: Orders, day: Date, letter: Label, ids: [Text]) {
  require have_same_verified(before, after)
  claim carried(after, day, letter, ids) == carried(before, day, letter, ids)
  claim if carried(before, day, letter, ids) is not none and ids.last() is some(id) {
    identical(after.row(id), before.row(id))
  }

  if ids.first() is some(step) and sent_by(before, step, day, letter) is some(next) {
    way_is_the_same(before, after, day, next, ids[1..])
  }
}

// ## Verifying

pub proof fn verifying_is_sound(before: Orders, after: Orders, id: Text, order: Order) {
  require after.differs_only_at(before, id) and identical(after.row(id), some(order))
  require is_clear(before, order)
  claim if is_sound(before) { is_sound(after) }
}
