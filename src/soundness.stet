// What must never happen to anyone's mail, and why each kind of change keeps it from happening.
// Nothing here runs. `State.rules` asks for `is_sound` after every change.
part of routing

pub spec fn is_sound(orders: Orders) -> Bool { has_no_circle(orders) and has_no_fork(orders) }

// On no day does anyone's mail come back to an address that it has left.
spec fn has_no_circle(orders: Orders) -> Bool {
  every person: Text, day: Date, address: Text, ids: [Text] {
    if leads(orders, person, day, address, ids, address) { ids.size == 0 }
  }
}

// On no day do two orders take the same person's mail from the same address.
spec fn has_no_fork(orders: Orders) -> Bool {
  every person: Text, day: Date, address: Text, one: Text, other: Text {
    if diverts(orders, one, person, day, address) and diverts(orders, other, person, day, address) {
      one == other
    }
  }
}

// ## What that means for a letter

// A letter has just one whole chain, so a lookup has just one right answer.
pub proof fn whole_chain_is_unique(
  orders: Orders,
  person: Text,
  start: Place,
  day: Date,
  one: Chain,
  other: Chain,
) {
  require is_sound(orders)
  require is_whole_chain(orders, person, start, day, one)
  require is_whole_chain(orders, person, start, day, other)
  claim one == other

  ways_agree(
    orders, person, day, start.key, one.order_ids, one.end.key, other.order_ids, other.end.key,
  )
}

proof fn ways_agree(
  orders: Orders,
  person: Text,
  day: Date,
  from: Text,
  one: [Text],
  one_end: Text,
  other: [Text],
  other_end: Text,
) {
  require has_no_fork(orders)
  require leads(orders, person, day, from, one, one_end)
  require leads(orders, person, day, from, other, other_end)
  require every id: Text { not diverts(orders, id, person, day, one_end) }
  require every id: Text { not diverts(orders, id, person, day, other_end) }
  claim one == other

  if one.first() is some(id) and other.size > 0 and orders.row(id) is some(order) {
    ways_agree(orders, person, day, order.to.key, one[1..], one_end, other[1..], other_end)
  }
}

// ## Changes that divert no more mail

// Whether the order `id` takes mail in `after` only as it did in `before`, and the rest are the
// same.
pub spec fn diverts_no_more(before: Orders, after: Orders, id: Text) -> Bool {
  after.differs_only_at(before, id) and every person: Text, day: Date, address: Text {
    if diverts(after, id, person, day, address) {
      diverts(before, id, person, day, address) and after.row(id)?.to == before.row(id)?.to
    }
  }
}

pub proof fn diverting_no_more_is_sound(before: Orders, after: Orders, id: Text) {
  require diverts_no_more(before, after, id)
  claim if is_sound(before) { is_sound(after) }

  prove every person: Text, day: Date, address: Text, ids: [Text] {
    if leads(after, person, day, address, ids, address) {
      leads(before, person, day, address, ids, address)
    }
  } by {
    way_was_there(before, after, id, person, day, address, ids, address)
  }
}

proof fn way_was_there(
  before: Orders,
  after: Orders,
  id: Text,
  person: Text,
  day: Date,
  from: Text,
  ids: [Text],
  to: Text,
) {
  require diverts_no_more(before, after, id)
  claim if leads(after, person, day, from, ids, to) { leads(before, person, day, from, ids, to) }

  if ids.first() is some(step) and after.row(step) is some(order) {
    way_was_there(before, after, id, person, day, order.to.key, ids[1..], to)
  }
}

// ## Changes that leave the verified orders alone

// Whether every letter, on every day, has the same chain in both.
pub spec fn delivers_alike(before: Orders, after: Orders) -> Bool {
  every person: Text, start: Place, day: Date, chain: Chain {
    is_whole_chain(after, person, start, day, chain)
      == is_whole_chain(before, person, start, day, chain)
  }
}

spec fn have_same_verified(before: Orders, after: Orders) -> Bool {
  every id: Text {
    if before.row(id)?.status == :verified or after.row(id)?.status == :verified {
      identical(after.row(id), before.row(id))
    }
  }
}

pub proof fn same_verified_orders_deliver_alike(before: Orders, after: Orders) {
  require have_same_verified(before, after)
  claim delivers_alike(before, after)
  claim if is_sound(before) { is_sound(after) }

  prove every person: Text, day: Date, from: Text, ids: [Text], to: Text {
    leads(after, person, day, from, ids, to) == leads(before, person, day, from, ids, to)
      and if leads(before, person, day, from, ids, to) and ids.last() is some(id) {
        identical(after.row(id), before.row(id))
      }
  } by {
    way_is_the_same(before, after, person, day, from, ids, to)
  }
}

proof fn way_is_the_same(
  before: Orders,
  after: Orders,
  person: Text,
  day: Date,
  from: Text,
  ids: [Text],
  to: Text,
) {
  require have_same_verified(before, after)
  claim leads(after, person, day, from, ids, to) == leads(before, person, day, from, ids, to)
  claim if leads(before, person, day, from, ids, to) and ids.last() is some(id) {
    identical(after.row(id), before.row(id))
  }

  if ids.first() is some(step) and before.row(step) is some(order) {
    way_is_the_same(before, after, person, day, order.to.key, ids[1..], to)
  }
}

// ## Verifying

// A circle that's new would pass through the new order. What's left of it after its last pass, and
// then up to its first, would be a way back among the old orders, and `is_clear` says there's none.
pub proof fn verifying_is_sound(before: Orders, after: Orders, id: Text, order: Order) {
  require after.differs_only_at(before, id) and identical(after.row(id), some(order))
  require is_clear(before, order)
  claim if is_sound(before) { is_sound(after) }

  prove every person: Text, day: Date, address: Text, ids: [Text] {
    if leads(after, person, day, address, ids, address) {
      leads(before, person, day, address, ids, address)
    }
  } by {
    way_splits(before, after, id, order, person, day, address, ids, address)
    if leads(after, person, day, address, ids, address) and ids.has(id) {
      (tail, head) = (after_last(ids, id), before_first(ids, id))
      ways_join(before, person, day, order.to.key, tail, address, head, order.from.key)
    }
  }
}

spec fn before_first(ids: [Text], id: Text) -> [Text] {
  step = ids.first() else return []
  if step == id { [] } else { [step] + before_first(ids[1..], id) }
}

spec fn after_last(ids: [Text], id: Text) -> [Text] {
  claim result.size <= ids.size

  if ids.size == 0 { return [] }
  if ids[1..].has(id) { after_last(ids[1..], id) } else { ids[1..] }
}

proof fn way_splits(
  before: Orders,
  after: Orders,
  id: Text,
  order: Order,
  person: Text,
  day: Date,
  from: Text,
  ids: [Text],
  to: Text,
) {
  require after.differs_only_at(before, id) and identical(after.row(id), some(order))
  claim if leads(after, person, day, from, ids, to) {
    if ids.has(id) {
      covers(order, person, day)
        and before_first(ids, id).size + after_last(ids, id).size < ids.size
        and leads(before, person, day, from, before_first(ids, id), order.from.key)
        and leads(before, person, day, order.to.key, after_last(ids, id), to)
    } else {
      leads(before, person, day, from, ids, to)
    }
  }

  if ids.first() is some(step) and after.row(step) is some(next) {
    way_splits(before, after, id, order, person, day, next.to.key, ids[1..], to)
  }
}
