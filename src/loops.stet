// Finds a letter that a new order would bring back to an address that it has left.
//
// Such a letter may come back under a name that no order takes from there, so it isn't enough to
// follow it on from the new order. This notes where it goes on to, and then works back through the
// orders that lead into the new one, looking for one that leaves any of those addresses.
//
// Each step keeps only the days that all the orders so far share, so the work doesn't grow with
// their length.
part of routing

// The orders in `earlier` take the letter `first` to the new order, and those in `later` take it
// from there back to its first address.
data Loop { day: Date, first: Label, earlier: List<Text>, later: List<Text> }

// The days on which a letter passes through each address, by the address's hash.
type Stops = Map<u64, List<Days>>

// A letter as the new order sends it on, and where it goes.
data Onward { sent: Label, stops: Stops }

// The letter's label as it reaches the new order, if it really comes back from `sent`.
spec fn reached(orders: Orders, sent: Label, found: Loop) -> Label? {
  Loop { day, first, earlier, later } = found
  if leads(orders, day, sent, later, first.address) {
    carried(orders, day, first, earlier)
  } else {
    none
  }
}

fn loop_for(orders: Orders, order: Order, named: Person) -> Conflict? {
  claim if result is some(found) { is_real(orders, order, found) }
  claim if result is none {
    every day: Date, letter: Label {
      if letter.name == named.key and sent_on(order, day, letter) is some(next) {
        not closes_loop(orders, day, letter, next)
      }
    }
  }

  days = order.days_for(named.key)
  sent = Label { name: try order.person_named(named.key), address: order.to.key }
  prove every day: Date { days.has(day) == covers(order, named.key, day) }
  prove full_name(order, named.key) == sent.name
  var stops: Stops = Map()
  add_stops(edit stops, orders, sent, days)

  // If no order leaves any of them, as when a chain is extended, there's no need to work back.
  if not is_any_left(orders, order, stops) {
    prove every day: Date, letter: Label {
      if days.has(day) and leaves(order, letter.address) {
        not closes_loop(orders, day, letter, sent)
      }
    } by {
      loop_leaves_a_stop(orders, stops, days, day, letter, sent)
    }

    return none
  }

  found = try loop_taken_by(orders, Onward { sent, stops }, order, named.key, days)
  Conflict { kind: :loop, person: named, day: found.day, order_ids: found.later + found.earlier }
}

fn is_any_left(orders: Orders, order: Order, stops: Stops) -> Bool {
  claim if not result {
    every address: Text { not (stops.has(hash(address)) and leaves(order, address)) }
  }

  claim if not result { none_is_left(orders, stops) }

  order.old_addresses().any(from => stops.has(hash(from.key)))
    or stops.any((address, _) => is_left(orders, address))
}

spec fn none_is_left(orders: Orders, stops: Stops) -> Bool {
  every id: Text, address: u64 {
    if stops.has(address) and orders.row(id) is some(order) and order.status is :verified {
      not has_from_hash(order, address)
    }
  }
}

proof fn loop_leaves_a_stop(
  orders: Orders,
  stops: Stops,
  days: Days,
  day: Date,
  letter: Label,
  sent: Label,
) {
  require has_every_stop(stops, orders, sent, days), days.has(day)
  require none_is_left(orders, stops), not stops.has(hash(letter.address))
  claim not closes_loop(orders, day, letter, sent)

  prove every first: Label, earlier: [Text], later: [Text] {
    if leads(orders, day, sent, later, first.address) {
      carried(orders, day, first, earlier) != letter
    }
  }
}

// ## Going on

spec fn passes(stops: Stops, address: u64, day: Date) -> Bool {
  stops.get(address) is some(spans) and any span in spans { span.has(day) }
}

// Whether `stops` has all that the letter passes through on those days.
spec fn has_every_stop(stops: Stops, orders: Orders, letter: Label, days: Days) -> Bool {
  every day: Date, ids: [Text] {
    if days.has(day) and carried(orders, day, letter, ids) is some(end) {
      passes(stops, hash(end.address), day)
    }
  }
}

// allow(may-not-terminate): Verified orders have no loop, so a walk uses each at most once.
fn add_stops(edit stops: Stops, orders: Orders, letter: Label, days: Days) {
  claim every address: u64, day: Date {
    if passes(old stops, address, day) { passes(stops, address, day) }
  }

  claim has_every_stop(stops, orders, letter, days)

  if days.is_empty() { return }
  stops.get_or_insert(hash(letter.address), []).push(days)
  for leg in legs_from(orders, letter, days) { add_stops(edit stops, orders, leg.next, leg.days) }
}

fn Onward.may_reach(self, address: Text, days: Days) -> Bool {
  claim every day: Date {
    if days.has(day) and passes(@stops, hash(address), day) { result }
  }

  @stops.get(hash(address)) is some(spans)
    and spans.any(span => not span.shared_with(days).is_empty())
}

data Way { day: Date, order_ids: List<Text> }

// Looks for one of `days` on which the letter would pass through the address `to`.
// allow(may-not-terminate): Verified orders have no loop, so a walk uses each at most once.
fn find_way(orders: Orders, letter: Label, to: Text, days: Days) -> Way? {
  claim if result is some(way) {
    days.has(way.day) and leads(orders, way.day, letter, way.order_ids, to)
  }

  claim if result is none {
    every day: Date, ids: [Text] { not (days.has(day) and leads(orders, day, letter, ids, to)) }
  }

  if days.is_empty() { return none }
  if letter.address == to { return Way { day: days.first, order_ids: [] } }

  legs = legs_from(orders, letter, days)
  for at, leg in legs {
    invariant every tried in legs[..at], day: Date, ids: [Text] {
      not (tried.days.has(day) and leads(orders, day, tried.next, ids, to))
    }

    if find_way(orders, leg.next, to, leg.days) is some(rest) {
      return Way { day: rest.day, order_ids: [leg.order_id] + rest.order_ids }
    }
  }

  none
}

// ## Working back
//
// Each of these is about mail that goes on into the new order on each of `days`.

// Looks for a loop by a letter that `order` takes under this name.
// allow(may-not-terminate): Verified orders have no loop, so a walk uses each at most once.
fn loop_taken_by(orders: Orders, onward: Onward, order: Order, name: Text, days: Days) -> Loop? {
  proved require has_every_stop(onward.stops, orders, onward.sent, days)
  claim if result is some(found) {
    days.has(found.day)
      and reached(orders, onward.sent, found) is some(letter)
      and letter.name == name
      and leaves(order, letter.address)
  }

  claim if result is none {
    every day: Date, letter: Label {
      if days.has(day) and letter.name == name and leaves(order, letter.address) {
        not closes_loop(orders, day, letter, onward.sent)
      }
    }
  }

  if days.is_empty() { return none }

  // An upgrade may have made two spellings the same, which would double the work at each step.
  addresses = Set.of(order.old_addresses().map(from => from.key))
  prove every address: Text { addresses.has(address) == leaves(order, address) }
  for address in addresses {
    if loop_at(orders, onward, Label { name, address }, days) is some(found) { return found }
  }

  none
}

// Looks for a loop by a letter that has this label, from the start or along its way.
fn loop_at(orders: Orders, onward: Onward, letter: Label, days: Days) -> Loop? {
  proved require has_every_stop(onward.stops, orders, onward.sent, days)
  claim if result is some(found) {
    days.has(found.day) and reached(orders, onward.sent, found) == letter
  }

  claim if result is none {
    every day: Date {
      if days.has(day) { not closes_loop(orders, day, letter, onward.sent) }
    }
  }

  if onward.may_reach(letter.address, days)
      and find_way(orders, onward.sent, letter.address, days) is some(way) {
    return Loop { day: way.day, first: letter, earlier: [], later: way.order_ids }
  }

  ids = ids_arriving(orders, letter)
  for done, order_id in ids {
    invariant every id in ids[..done], day: Date, taken: Label {
      if days.has(day) and sent_by(orders, id, day, taken) == letter {
        not closes_loop(orders, day, taken, onward.sent)
      }
    }

    further_back = orders.read(order_id, order => loop_sent_by(orders, onward, order, letter, days))
      else panic("the index lists only stored orders")
    if further_back is some(found) {
      proof way_grows(orders, found.day, found.first, found.earlier, order_id)
      return Loop { ..found, earlier: found.earlier + [order_id] }
    }
  }

  prove every day: Date {
    if days.has(day) { not closes_loop(orders, day, letter, onward.sent) }
  } by {
    loop_starts_here_or_before(orders, day, letter, onward.sent)
  }

  none
}

// Looks for a loop by a letter that `order` gives this label.
fn loop_sent_by(orders: Orders, onward: Onward, order: Order, sent: Label, days: Days) -> Loop? {
  proved require has_every_stop(onward.stops, orders, onward.sent, days)
  claim if result is some(found) {
    days.has(found.day)
      and reached(orders, onward.sent, found) is some(letter)
      and sent_on(order, found.day, letter) == sent
  }

  claim if result is none {
    every day: Date, letter: Label {
      if days.has(day) and sent_on(order, day, letter) == sent {
        not closes_loop(orders, day, letter, onward.sent)
      }
    }
  }

  if order.to.key != sent.address or days.shared_with(order.days).is_empty() { return none }
  names = order.names_of(sent.name)
  prove every name: Text { names.has(name) == (full_name(order, name) == sent.name) }
  for name in names {
    invariant every day: Date, letter: Label {
      if days.has(day) and sent_on(order, day, letter) == sent and not _rest.has(letter.name) {
        not closes_loop(orders, day, letter, onward.sent)
      }
    }

    shared = days.shared_with(order.days_for(name))
    prove every day: Date {
      shared.has(day) == (days.has(day) and covers(order, name, day))
    }

    if loop_taken_by(orders, onward, order, name, shared) is some(found) { return found }
  }

  none
}

proof fn loop_starts_here_or_before(orders: Orders, day: Date, letter: Label, sent: Label) {
  require every later: [Text] { not leads(orders, day, sent, later, letter.address) }
  require every id: Text, taken: Label {
    if sent_by(orders, id, day, taken) == letter { not closes_loop(orders, day, taken, sent) }
  }

  claim not closes_loop(orders, day, letter, sent)

  prove every first: Label, earlier: [Text], later: [Text] {
    if carried(orders, day, first, earlier) == letter {
      not leads(orders, day, sent, later, first.address)
    }
  } by {
    if earlier.last() is some(id) {
      rest = earlier[..earlier.size - 1]
      way_grows(orders, day, first, rest, id)
    }
  }
}
