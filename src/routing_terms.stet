// The spec's rules about where mail goes, as terms for claims. Nothing here runs, and it calls none
// of the code that it describes.
part of routing

// The full name of the person who has this name in the order, if anyone does.
pub spec fn full_name(order: Order, name: Text) -> Text? {
  if order.people.any(person => person.key == name) { return name }
  other = try order.other_names.first_where(other => other.name.key == name)
  order.people.get(other.position)?.key
}

// Whether each other name that matches this one was stated for that same person.
spec fn has_one_owner(order: Order, name: Text) -> Bool {
  every other in order.other_names {
    if other.name.key == name {
      order.people.get(other.position)?.key == full_name(order, name)
    }
  }
}

// Whether the order has the name, and covers the day for it, whatever its status.
pub spec fn covers(order: Order, name: Text, day: Date) -> Bool {
  full_name(order, name) is some(person) and runs(order, name, day) and runs(order, person, day)
}

// Whether the day is one of the order's, and isn't after an ending that was set for this very name.
pub spec fn runs(order: Order, name: Text, day: Date) -> Bool {
  order.days.first <= day <= order.days.last
    and (if order.endings.get(name) is some(ending) { day <= ending.last_day })
}

// Whether the address is one of the spellings of the order's old address.
spec fn leaves(order: Order, address: Text) -> Bool {
  order.from.key == address or any other in order.other_streets { other.key == address }
}

// How the order sends the letter on that day, if it takes it, whatever its status.
spec fn sent_on(order: Order, day: Date, letter: Label) -> Label? {
  if not (covers(order, letter.name, day) and leaves(order, letter.address)) { return none }
  Label { name: try full_name(order, letter.name), address: order.to.key }
}

// The same of the stored order `id`, which has to be verified.
spec fn sent_by(orders: Orders, id: Text, day: Date, letter: Label) -> Label? {
  order = try orders.row(id)
  if order.status is :verified { sent_on(order, day, letter) } else { none }
}

spec fn diverts(orders: Orders, id: Text, day: Date, letter: Label) -> Bool {
  sent_by(orders, id, day, letter) is not none
}

// The letter's label after the orders in `ids`, if they take it one after another on that day.
spec fn carried(orders: Orders, day: Date, letter: Label, ids: [Text]) -> Label? {
  id = ids.first() else return letter
  carried(orders, day, try sent_by(orders, id, day, letter), ids[1..])
}

// Whether they take it to this address, under whatever name.
spec fn leads(orders: Orders, day: Date, letter: Label, ids: [Text], to: Text) -> Bool {
  carried(orders, day, letter, ids) is some(end) and end.address == to
}

// Whether the chain takes the addressee's mail from `start` on that day, as far as any order leads.
// It ends with the name and the address as its last order writes them, or else as they were given.
pub spec fn is_whole_chain(
  orders: Orders,
  addressee: Person,
  start: Place,
  day: Date,
  chain: Chain,
) -> Bool {
  carried(orders, day, Label { name: addressee.key, address: start.key }, chain.order_ids)
      is some(end)
    and (every id: Text { not diverts(orders, id, day, end) })
    and if chain.order_ids.last() is some(id) {
      orders.row(id) is some(last)
        and last.to == chain.end
        and last.people.first_where(person => person.key == end.name)?.name == chain.name
    } else {
      chain.end == start and chain.name == addressee.name
    }
}

// Whether some letter would come back to its first address on that day, if a new order took
// `letter` and sent it on as `sent`.
spec fn closes_loop(orders: Orders, day: Date, letter: Label, sent: Label) -> Bool {
  any first: Label, earlier: [Text], later: [Text] {
    carried(orders, day, first, earlier) == letter
      and leads(orders, day, sent, later, first.address)
  }
}

// Whether verifying `order` would leave each letter one way to go, and no way back.
pub spec fn is_clear(orders: Orders, order: Order) -> Bool {
  every day: Date, letter: Label {
    if sent_on(order, day, letter) is some(sent) {
      has_one_owner(order, letter.name)
        and (every id: Text { not diverts(orders, id, day, letter) })
        and not closes_loop(orders, day, letter, sent)
    }
  }
}

// Whether `found` is really in the way of `order`.
pub spec fn is_real(orders: Orders, order: Order, found: Conflict) -> Bool {
  Conflict { kind, person, day, order_ids } = found
  any letter: Label {
    letter.name == person.key and sent_on(order, day, letter) is some(sent) and match kind {
      :overlap => (order_ids is [id] and diverts(orders, id, day, letter))
        or (order_ids.size == 0 and not has_one_owner(order, letter.name))
      :loop => any first: Label, earlier: [Text], later: [Text] {
        order_ids == later + earlier
          and carried(orders, day, first, earlier) == letter
          and leads(orders, day, sent, later, first.address)
      }
    }
  }
}

proof fn way_grows(orders: Orders, day: Date, letter: Label, ids: [Text], last: Text) {
  claim carried(orders, day, letter, ids + [last])
    == if carried(orders, day, letter, ids) is some(middle) {
      sent_by(orders, last, day, middle)
    } else {
      none
    }

  if ids.first() is some(id) and sent_by(orders, id, day, letter) is some(next) {
    way_grows(orders, day, next, ids[1..], last)
  }
}
