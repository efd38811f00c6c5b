// Where verified orders send mail, and whether another order may join them.
//
// Each person's mail is routed by itself. Here a `person` or an `address` is its key.
part routing_terms, soundness

import time { Date }
import xxh
import server/store
import ./days { Days }
import ./envelope { Person, Place }
import ./order { Order }

pub type Orders = store.Table<Text, Order, store.InMemory, OrderIndexes>

pub data OrderIndexes {
  filer: store.Index<Text>,
  undecided: store.Index<Text>,  // by filer
  status: store.Index<Text>,
  leaving: store.Index<(u64, u64)>,  // by the hashes of each name and each old address
}

// An order has up to 550 pairs of a name and an old address, whose keys in full could take a
// megabyte. Two keys may have the same hash, so test each order that's found by one.
fn hash(key: Text) -> u64 { xxh.xxh64(key) }

pub OrderIndexes is store.Indexes<Text, Order> {
  fn add_keys(edit self, _id: Text, order: Order) {
    claim every name: u64, address: u64 {
      @leaving.has((name, address))
        == ((old @leaving).has((name, address))
          or (order.status is :verified
            and (any place in order.old_addresses() { hash(place.key) == address })
            and (any named in order.people { hash(named.key) == name })))
    }

    claim every key: Text {
      @filer.has(key) == ((old @filer).has(key) or key == order.filed_by)
    }

    claim every key: Text {
      @undecided.has(key)
        == ((old @undecided).has(key)
          or (key == order.filed_by and order.status is :pending | :withdrawn))
    }

    claim every key: Text {
      @status.has(key) == ((old @status).has(key) or key == order.status.name)
    }

    @filer.add(order.filed_by)
    if order.is_undecided() { @undecided.add(order.filed_by) }
    @status.add(order.status.name)

    // Anyone can file an order in any name, so the others are left out, and can't slow a lookup.
    if order.status is :verified {
      addresses = order.old_addresses().map(place => hash(place.key))
      for name in order.people.map(named => hash(named.key)) {
        for address in addresses { @leaving.add((name, address)) }
      }
    }
  }
}

// One person's part in a verified order.
data Leg { order_id: Text, to: Place, days: Days }

fn legs_from(orders: Orders, person: Text, address: Text) -> List<Leg> {
  claim every leg in result {
    orders.row(leg.order_id) is some(order) and order.to == leg.to
  }

  claim every leg in result {
    every day: Date {
      leg.days.has(day) == diverts(orders, leg.order_id, person, day, address)
    }
  }

  claim every id: Text, day: Date {
    if diverts(orders, id, person, day, address) {
      any leg in result { leg.order_id == id }
    }
  }

  // Each order is read where it's stored, since copying a large family's would be most of the work.
  var legs = List<Leg>()
  for order_id in orders.all_with_key(it => it.leaving, (hash(person), hash(address))).keys() {
    found = orders.read(order_id, order => leg_of(order_id, order, person, address))
      else panic("the index lists only stored orders")
    if found is some(leg) { legs.push(leg) }
  }

  legs
}

fn leg_of(order_id: Text, order: Order, person: Text, address: Text) -> Leg? {
  if not order.is_from(address) or not order.people.any(named => named.key == person) {
    return none
  }

  Leg { order_id, to: order.to, days: order.days_for(person) }
}

// ## Following a chain

// The orders that a letter passes through, and where it's delivered.
pub data Chain { order_ids: List<Text>, end: Place }

// This ends because no order that closes a circle is ever verified.
pub fn follow(orders: Orders, person: Text, start: Place, day: Date) -> Chain {
  claim is_whole_chain(orders, person, start, day, result)

  var chain = Chain { order_ids: [], end: start }
  loop {
    // The letter has got this far by orders that count.
    invariant leads(orders, person, day, start.key, chain.order_ids, chain.end.key)

    legs = legs_from(orders, person, chain.end.key)
    next = legs.first_where(leg => leg.days.has(day)) else return chain
    proof ways_join(
      orders,
      person,
      day,
      start.key,
      chain.order_ids,
      chain.end.key,
      [next.order_id],
      next.to.key,
    )
    chain.order_ids.push(next.order_id)
    chain.end = next.to
  }
}

// ## Conflicts

// An overlap is two orders that take one person's mail from one address on the same day.
pub type ConflictKind = overlap | circle

// A day on which an order would conflict with these verified ones. Those in a circle are listed
// as the mail would pass through them, from the order's new address back to its old one.
pub data Conflict { kind: ConflictKind, person: Person, day: Date, order_ids: List<Text> }

// Returns a reason why `order` can't be verified, if there is one.
pub fn conflict(orders: Orders, order: Order) -> Conflict? {
  claim if result is some(found) { is_real(orders, order, found) } else { is_clear(orders, order) }
  claim (result is none) == is_clear(orders, order)

  for person in order.people {
    if conflict_for(orders, order, person) is some(found) { return found }
  }

  none
}

fn conflict_for(orders: Orders, order: Order, person: Person) -> Conflict? {
  proved require order.people.has(person)
  claim if result is some(found) {
    is_real(orders, order, found)
  } else {
    every day: Date { is_clear_for(orders, order, person.key, day) }
  }

  days = order.days_for(person.key)
  old_addresses = order.old_addresses()
  for from in old_addresses {
    for leg in legs_from(orders, person.key, from.key) {
      shared = leg.days.shared_with(days)
      if not shared.is_empty() {
        return Conflict { kind: :overlap, person, day: shared.first, order_ids: [leg.order_id] }
      }
    }
  }

  for from in old_addresses {
    if find_way(orders, person.key, order.to.key, from.key, days) is some(way_back) {
      return Conflict { kind: :circle, person, day: way_back.day, order_ids: way_back.order_ids }
    }
  }

  none
}

data Way { day: Date, order_ids: List<Text> }

// Looks for one of `days` on which the person's mail for `from` would pass through `to`. Each step
// keeps only the days that all the orders so far share, so the work doesn't grow with their length.
// allow(may-not-terminate): Verified orders have no circle, so a walk uses each at most once.
fn find_way(orders: Orders, person: Text, from: Text, to: Text, days: Days) -> Way? {
  claim if result is some(way) {
    days.has(way.day) and leads(orders, person, way.day, from, way.order_ids, to)
  }

  claim if result is none {
    every day: Date, ids: [Text] {
      not (days.has(day) and leads(orders, person, day, from, ids, to))
    }
  }

  if days.is_empty() { return none }
  if from == to { return Way { day: days.first, order_ids: [] } }

  legs = legs_from(orders, person, from)
  for at, leg in legs {
    invariant every tried in legs[..at], day: Date, ids: [Text] {
      not (days.has(day)
        and tried.days.has(day)
        and leads(orders, person, day, tried.to.key, ids, to))
    }

    if find_way(orders, person, leg.to.key, to, days.shared_with(leg.days)) is some(rest) {
      return Way { day: rest.day, order_ids: [leg.order_id] + rest.order_ids }
    }
  }

  none
}
