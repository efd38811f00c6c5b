// What must never happen to anyone's mail, and why each kind of change keeps it from happening.
// Nothing here runs. `State.rules` asks for `is_sound` after every change.
part of routing

pub spec fn is_sound(orders: Orders) -> Bool { has_no_loop(orders) and has_no_fork(orders) }

// On no day does any letter come back to the address where it began.
spec fn has_no_loop(orders: Orders) -> Bool {
  every day: Date, letter: Label, ids: [Text] {
    if leads(orders, day, letter, ids, letter.address) { ids.size == 0 }
  }
}

// On no day do two orders take the same letter, or one order take it for two people.
spec fn has_no_fork(orders: Orders) -> Bool {
  every day: Date, letter: Label, one: Text, other: Text {
    if diverts(orders, one, day, letter) and diverts(orders, other, day, letter) {
      one == other and orders.row(one) is some(order) and has_one_owner(order, letter.name)
    }
  }
}

// ## What that means for a letter

// No letter comes back, under any name, to any spelling of an address that it has left.
pub proof fn no_letter_comes_back(orders: Orders, day: Date, letter: Label, ids: [Text], at: Size) {
  require is_sound(orders)
  claim if carried(orders, day, letter, ids) is some(end)
      and at < ids.size
      and orders.row(ids[at]) is some(order) {
    not leaves(order, end.address)
  }

  if ids.first() is some(id)
      and sent_by(orders, id, day, letter) is some(next)
      and carried(orders, day, letter, ids) is some(end) {
    if at > 0 {
      no_letter_comes_back(orders, day, next, ids[1..], at - 1)
    } else {
      // If the first order left that address, a letter posted there would go the same way round.
      again = Label { name: letter.name, address: end.address }
      prove not leads(orders, day, again, ids, again.address)

      // So that order doesn't take one from there.
      prove sent_by(orders, id, day, again) != next
    }
  }
}

// A letter that an order takes has the same chain as one for the full name that its name was stated
// for, at the order's old address.
pub proof fn spelling_goes_with_full_name(
  orders: Orders,
  id: Text,
  order: Order,
  person: Person,
  addressee: Person,
  start: Place,
  day: Date,
  chain: Chain,
) {
  spec letter = Label { name: addressee.key, address: start.key }

  require is_sound(orders), identical(orders.row(id), some(order)), diverts(orders, id, day, letter)
  require order.people.has(person)
  require addressee.key == person.key or any other in order.other_names {
    other.name.key == addressee.key and order.people.get(other.position) == person
  }

  claim is_whole_chain(orders, addressee, start, day, chain)
    == is_whole_chain(orders, person, order.from, day, chain)

  full = Label { name: person.key, address: order.from.key }
  prove sent_by(orders, id, day, full) == sent_by(orders, id, day, letter)
}

// A letter stays as it was addressed, unless one verified order states both its name and its
// address.
pub proof fn only_verified_spellings_divert(
  orders: Orders,
  addressee: Person,
  start: Place,
  day: Date,
  chain: Chain,
) {
  require is_whole_chain(orders, addressee, start, day, chain)
  claim chain == Chain { order_ids: [], name: addressee.name, end: start }
    or (chain.order_ids.first() is some(id)
      and orders.row(id) is some(order)
      and order.status is :verified
      and (order.people.any(person => person.key == addressee.key)
        or order.other_names.any(other => other.name.key == addressee.key))
      and (order.from.key == start.key or order.other_streets.any(other => other.key == start.key)))
}

// A letter has just one whole chain, so a lookup has just one right answer.
pub proof fn whole_chain_is_unique(
  orders: Orders,
  addressee: Person,
  start: Place,
  day: Date,
  one: Chain,
  other: Chain,
) {
  require is_sound(orders)
  require is_whole_chain(orders, addressee, start, day, one)
  require is_whole_chain(orders, addressee, start, day, other)
  claim one == other

  letter = Label { name: addressee.key, address: start.key }
  ways_agree(orders, day, letter, one.order_ids, other.order_ids)
}

// Whether the orders in `ids` take the letter as far as it goes.
spec fn is_whole_way(orders: Orders, day: Date, letter: Label, ids: [Text]) -> Bool {
  carried(orders, day, letter, ids) is some(end)
    and every id: Text { not diverts(orders, id, day, end) }
}

proof fn ways_agree(orders: Orders, day: Date, letter: Label, one: [Text], other: [Text]) {
  require has_no_fork(orders)
  require is_whole_way(orders, day, letter, one), is_whole_way(orders, day, letter, other)
  claim one == other

  if one.first() is some(id) and other.size > 0 and sent_by(orders, id, day, letter) is some(next) {
    ways_agree(orders, day, next, one[1..], other[1..])
  }
}

// ## Changes that divert no more mail

// Whether the order `id` takes mail in `after` only as it did in `before`, and the rest are the
// same.
pub spec fn diverts_no_more(before: Orders, after: Orders, id: Text) -> Bool {
  after.differs_only_at(before, id) and every day: Date, letter: Label {
    if sent_by(after, id, day, letter) is some(next) {
      sent_by(before, id, day, letter) == next
        and after.row(id)?.people == before.row(id)?.people
        and after.row(id)?.other_names == before.row(id)?.other_names
    }
  }
}

pub proof fn diverting_no_more_is_sound(before: Orders, after: Orders, id: Text) {
  require diverts_no_more(before, after, id)
  claim if is_sound(before) { is_sound(after) }

  prove every day: Date, letter: Label, ids: [Text] {
    if leads(after, day, letter, ids, letter.address) {
      leads(before, day, letter, ids, letter.address)
    }
  } by {
    way_was_there(before, after, id, day, letter, ids)
  }
}

proof fn way_was_there(
  before: Orders,
  after: Orders,
  id: Text,
  day: Date,
  letter: Label,
  ids: [Text],
) {
  require diverts_no_more(before, after, id)
  claim if carried(after, day, letter, ids) is some(end) {
    carried(before, day, letter, ids) == end
  }

  if ids.first() is some(step) and sent_by(after, step, day, letter) is some(next) {
    way_was_there(before, after, id, day, next, ids[1..])
  }
}

// ## Changes that leave the verified orders alone

// Whether every letter, on every day, has the same chain in both.
pub spec fn delivers_alike(before: Orders, after: Orders) -> Bool {
  every addressee: Person, start: Place, day: Date, chain: Chain {
    is_whole_chain(after, addressee, start, day, chain)
      == is_whole_chain(before, addressee, start, day, chain)
  }
}

spec fn have_same_verified(before: Orders, after: Orders) -> Bool {
  every id: Text {
    if before.row(id)?.status == :verified or after.row(id)?.status == :verified {
      identical(after.row(id), before.row(id))
    }
  }
}

pub proof fn same_verified_orders_deliver_alike(before: Orders, after: Orders) {
  require have_same_verified(before, after)
  claim delivers_alike(before, after)
  claim if is_sound(before) { is_sound(after) }

  prove every day: Date, letter: Label, ids: [Text] {
    carried(after, day, letter, ids) == carried(before, day, letter, ids)
      and if carried(before, day, letter, ids) is not none and ids.last() is some(id) {
        identical(after.row(id), before.row(id))
      }
  } by {
    way_is_the_same(before, after, day, letter, ids)
  }
}

proof fn way_is_the_same(before: Orders, after: Orders, day: Date, letter: Label, ids: [Text]) {
  require have_same_verified(before, after)
  claim carried(after, day, letter, ids) == carried(before, day, letter, ids)
  claim if carried(before, day, letter, ids) is not none and ids.last() is some(id) {
    identical(after.row(id), before.row(id))
  }

  if ids.first() is some(step) and sent_by(before, step, day, letter) is some(next) {
    way_is_the_same(before, after, day, next, ids[1..])
  }
}

// ## Verifying

// A loop that's new would pass through the new order. If it did so once, the rest of it would be
// among the old orders. If twice, so would the part between. `is_clear` says there's no such way.
pub proof fn verifying_is_sound(before: Orders, after: Orders, id: Text, order: Order) {
  require stores_clear(before, after, id, order)
  claim if is_sound(before) { is_sound(after) }

  if is_sound(before) {
    prove every day: Date, letter: Label, ids: [Text] {
      if leads(after, day, letter, ids, letter.address) { ids.size == 0 }
    } by {
      none_returns_from_before(before, after, id, order, day, letter, [], letter, ids)
    }
  }
}

// An `every` or an `any` is only about the lists that code could hold.
const longest_list = 1 << 48

spec fn stores_clear(before: Orders, after: Orders, id: Text, order: Order) -> Bool {
  after.differs_only_at(before, id)
    and identical(after.row(id), some(order))
    and is_clear(before, order)
}

// The old orders in `earlier` have taken `first` as far as `letter`.
proof fn none_returns_from_before(
  before: Orders,
  after: Orders,
  id: Text,
  order: Order,
  day: Date,
  first: Label,
  earlier: [Text],
  letter: Label,
  ids: [Text],
) {
  require stores_clear(before, after, id, order), has_no_loop(before)
  require carried(before, day, first, earlier) == letter
  require earlier.size + ids.size <= longest_list
  claim if leads(after, day, letter, ids, first.address) { earlier.size + ids.size == 0 }

  if ids.first() is some(step) and sent_by(after, step, day, letter) is some(next) {
    if step == id {
      none_returns_from_after(
        before,
        after,
        id,
        order,
        day,
        first,
        earlier,
        letter,
        next,
        [],
        next,
        ids[1..],
      )
    } else {
      way_grows(before, day, first, earlier, step)
      none_returns_from_before(
        before,
        after,
        id,
        order,
        day,
        first,
        earlier + [step],
        next,
        ids[1..],
      )
    }
  }
}

// The new order has then sent it on as `sent`, and the old ones in `later` have taken it to `at`.
proof fn none_returns_from_after(
  before: Orders,
  after: Orders,
  id: Text,
  order: Order,
  day: Date,
  first: Label,
  earlier: [Text],
  letter: Label,
  sent: Label,
  later: [Text],
  at: Label,
  ids: [Text],
) {
  require stores_clear(before, after, id, order)
  require carried(before, day, first, earlier) == letter, sent_on(order, day, letter) == sent
  require carried(before, day, sent, later) == at
  require earlier.size + later.size + ids.size <= longest_list
  claim not leads(after, day, at, ids, first.address)

  prove leads(before, day, sent, later, at.address) and not closes_loop(before, day, letter, sent)

  if ids.first() is some(step) and sent_by(after, step, day, at) is some(next) {
    if step == id {
      // It's back at the new order's old address, so a letter posted there would go in a loop.
      again = Label { name: letter.name, address: at.address }
      prove sent_on(order, day, again) == sent and carried(before, day, again, []) == again
    } else {
      way_grows(before, day, sent, later, step)
      none_returns_from_after(
        before,
        after,
        id,
        order,
        day,
        first,
        earlier,
        letter,
        sent,
        later + [step],
        next,
        ids[1..],
      )
    }
  }
}
