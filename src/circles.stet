// Finds a letter that a new order would bring back to an address that it has left.
//
// Such a letter may come back under a name that no order takes from there, so it isn't enough to
// follow it on from the new order. This notes where it goes on to, and then works back through the
// orders that lead into the new one, looking for one that leaves any of those addresses.
//
// Each step keeps only the days that all the orders so far share, so the work doesn't grow with
// their length.
part of routing

// The orders in `earlier` take the letter `first` to the new order, and those in `later` take it
// from there back to its first address.
data Circle { day: Date, first: Label, earlier: List<Text>, later: List<Text> }

// The days on which a letter passes through each address, by the address's hash.
type Stops = Map<u64, List<Days>>

// A letter as the new order sends it on, and where it goes.
data Onward { sent: Label, stops: Stops }

fn circle_for(orders: Orders, order: Order, named: Person) -> Conflict? {
  days = order.days_for(named.key)
  sent = Label { name: try order.person_named(named.key), address: order.to.key }
  var stops: Stops = Map()
  add_stops(edit stops, orders, sent, days)

  // If no order leaves any of them, as when a chain is extended, there's no need to work back.
  is_any_left = order.old_addresses().any(from => stops.has(hash(from.key)))
    or stops.any((address, _) => orders.count_by(it => it.left, address) > 0)
  if not is_any_left { return none }

  circle = try circle_taken_by(orders, Onward { sent, stops }, order, named.key, days)
  Conflict {
    kind: :circle,
    person: named,
    day: circle.day,
    order_ids: circle.later + circle.earlier,
  }
}

// ## Going on

// allow(may-not-terminate): Verified orders have no circle, so a walk uses each at most once.
fn add_stops(edit stops: Stops, orders: Orders, letter: Label, days: Days) {
  if days.is_empty() { return }
  stops.get_or_insert(hash(letter.address), []).push(days)
  for leg in legs_from(orders, letter, days) { add_stops(edit stops, orders, leg.next, leg.days) }
}

fn Onward.may_reach(self, address: Text, days: Days) -> Bool {
  @stops.get(hash(address)) is some(passes)
    and passes.any(pass => not pass.shared_with(days).is_empty())
}

data Way { day: Date, order_ids: List<Text> }

// Looks for one of `days` on which the letter would pass through the address `to`.
// allow(may-not-terminate): Verified orders have no circle, so a walk uses each at most once.
fn find_way(orders: Orders, letter: Label, to: Text, days: Days) -> Way? {
  claim if result is some(way) {
    days.has(way.day) and leads(orders, way.day, letter, way.order_ids, to)
  }

  claim if result is none {
    every day: Date, ids: [Text] { not (days.has(day) and leads(orders, day, letter, ids, to)) }
  }

  if days.is_empty() { return none }
  if letter.address == to { return Way { day: days.first, order_ids: [] } }

  legs = legs_from(orders, letter, days)
  for at, leg in legs {
    invariant every tried in legs[..at], day: Date, ids: [Text] {
      not (tried.days.has(day) and leads(orders, day, tried.next, ids, to))
    }

    if find_way(orders, leg.next, to, leg.days) is some(rest) {
      return Way { day: rest.day, order_ids: [leg.order_id] + rest.order_ids }
    }
  }

  none
}

// ## Working back
//
// Each of these is about mail that goes on into the new order on each of `days`.

// Looks for a circle by a letter that `order` takes under this name.
// allow(may-not-terminate): Verified orders have no circle, so a walk uses each at most once.
fn circle_taken_by(
  orders: Orders,
  onward: Onward,
  order: Order,
  name: Text,
  days: Days,
) -> Circle? {
  if days.is_empty() { return none }

  // An upgrade may have made two spellings the same, which would double the work at each step.
  for address in Set.of(order.old_addresses().map(from => from.key)) {
    if circle_at(orders, onward, Label { name, address }, days) is some(circle) { return circle }
  }

  none
}

// Looks for a circle by a letter that has this label, from the start or along its way.
fn circle_at(orders: Orders, onward: Onward, letter: Label, days: Days) -> Circle? {
  if onward.may_reach(letter.address, days)
      and find_way(orders, onward.sent, letter.address, days) is some(way) {
    return Circle { day: way.day, first: letter, earlier: [], later: way.order_ids }
  }

  key = (hash(letter.name), hash(letter.address))
  for order_id in orders.all_with_key(it => it.arriving, key).keys() {
    found = orders.read(order_id, order => circle_sent_by(orders, onward, order, letter, days))
      else panic("the index lists only stored orders")
    if found is some(circle) {
      return Circle { ..circle, earlier: circle.earlier + [order_id] }
    }
  }

  none
}

// Looks for a circle by a letter that `order` gives this label.
fn circle_sent_by(
  orders: Orders,
  onward: Onward,
  order: Order,
  sent: Label,
  days: Days,
) -> Circle? {
  if order.to.key != sent.address or days.shared_with(order.days).is_empty() { return none }
  for name in order.names_of(sent.name) {
    shared = days.shared_with(order.days_for(name))
    if circle_taken_by(orders, onward, order, name, shared) is some(circle) { return circle }
  }

  none
}
