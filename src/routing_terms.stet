// The spec's rules about where mail goes, as terms for claims. Nothing here runs, and it calls none
// of the code that it describes.
part of routing

// Whether the order names the person, and covers the day for them, whatever its status.
pub spec fn covers(order: Order, person: Text, day: Date) -> Bool {
  (any named in order.people { named.key == person })
    and order.days.first <= day <= order.days.last
    and (if order.endings.get(person) is some(ending) { day <= ending.last_day })
}

// Whether the address is one of the spellings of the order's old address.
spec fn leaves(order: Order, address: Text) -> Bool {
  order.from.key == address or any other in order.other_streets { other.key == address }
}

// Whether order `id` sends the person's mail on from `address` on that day.
spec fn diverts(orders: Orders, id: Text, person: Text, day: Date, address: Text) -> Bool {
  orders.row(id) is some(order)
    and order.status is :verified
    and leaves(order, address)
    and covers(order, person, day)
}

// Whether the orders in `ids`, one after another, take the person's mail from one address to
// another on that day.
spec fn leads(orders: Orders, person: Text, day: Date, from: Text, ids: [Text], to: Text) -> Bool {
  id = ids.first() else return from == to
  diverts(orders, id, person, day, from)
    and orders.row(id) is some(order)
    and leads(orders, person, day, order.to.key, ids[1..], to)
}

// Whether the chain takes the person's mail from `start` on that day, as far as any order leads.
pub spec fn is_whole_chain(
  orders: Orders,
  person: Text,
  start: Place,
  day: Date,
  chain: Chain,
) -> Bool {
  leads(orders, person, day, start.key, chain.order_ids, chain.end.key)
    and (every id: Text { not diverts(orders, id, person, day, chain.end.key) })
    and if chain.order_ids.last() is some(id) {
      orders.row(id)?.to == chain.end
    } else {
      chain.end == start
    }
}

// Whether verifying `order` would leave each letter one way to go, and no way back.
pub spec fn is_clear(orders: Orders, order: Order) -> Bool {
  every person: Text, day: Date { is_clear_for(orders, order, person, day) }
}

spec fn is_clear_for(orders: Orders, order: Order, person: Text, day: Date) -> Bool {
  every from: Text {
    if covers(order, person, day) and leaves(order, from) {
      (every id: Text { not diverts(orders, id, person, day, from) })
        and (every ids: [Text] { not leads(orders, person, day, order.to.key, ids, from) })
    }
  }
}

// Whether `found` is really in the way of `order`.
pub spec fn is_real(orders: Orders, order: Order, found: Conflict) -> Bool {
  Conflict { kind, person, day, order_ids } = found
  covers(order, person.key, day) and any from: Text {
    leaves(order, from) and match kind {
      :overlap => order_ids is [id] and diverts(orders, id, person.key, day, from)
      :circle => leads(orders, person.key, day, order.to.key, order_ids, from)
    }
  }
}

proof fn ways_join(
  orders: Orders,
  person: Text,
  day: Date,
  from: Text,
  first: [Text],
  middle: Text,
  second: [Text],
  to: Text,
) {
  require leads(orders, person, day, from, first, middle)
  require leads(orders, person, day, middle, second, to)
  claim leads(orders, person, day, from, first + second, to)

  if first.first() is some(id) and orders.row(id) is some(order) {
    ways_join(orders, person, day, order.to.key, first[1..], middle, second, to)
  }
}
