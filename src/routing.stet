// Where verified orders send mail, and whether another order may join them.
//
// Here a `name` or an `address` is its key. Each order that takes a letter gives it a new label,
// with the person's full name and the new address.
part indexes, loops, routing_terms, soundness, upgrade_report

import time { Date }
import xxh
import server/store
import ./days { Days }
import ./envelope { Name, Person, Place }
import ./order { Order, Status }

pub type Orders = store.Table<Text, Order, store.InMemory, OrderIndexes>

// How a letter is addressed.
pub data Label { name: Text, address: Text }

// Days on which a verified order takes a letter, and how it sends it on.
data Leg { order_id: Text, next: Label, days: Days }

// The orders that take the letter on any of `days`.
fn legs_from(orders: Orders, letter: Label, days: Days) -> List<Leg> {
  claim every leg in result { not leg.days.is_empty() }
  claim every leg in result, day: Date {
    leg.days.has(day) == (days.has(day) and diverts(orders, leg.order_id, day, letter))
      and if leg.days.has(day) { sent_by(orders, leg.order_id, day, letter) == leg.next }
  }

  claim every id: Text, day: Date {
    if days.has(day) and diverts(orders, id, day, letter) {
      any leg in result { leg.order_id == id }
    }
  }

  // Each order is read where it's stored, since copying a large family's would be most of the work.
  var legs = List<Leg>()
  ids = ids_leaving(orders, letter)
  for done, order_id in ids {
    invariant every id in ids[..done], day: Date {
      if days.has(day) and diverts(orders, id, day, letter) {
        any leg in legs { leg.order_id == id }
      }
    }

    found = orders.read(order_id, order => leg_of(order_id, order, letter, days))
      else panic("the index lists only stored orders")
    if found is some(leg) { legs.push(leg) }
  }

  legs
}

fn leg_of(order_id: Text, order: Order, letter: Label, days: Days) -> Leg? {
  claim if result is some(leg) { leg.order_id == order_id and not leg.days.is_empty() }
  claim every day: Date {
    (result is some(leg) and leg.days.has(day))
      == (days.has(day) and sent_on(order, day, letter) is not none)
  }

  claim every day: Date {
    if result is some(leg) and leg.days.has(day) { sent_on(order, day, letter) == leg.next }
  }

  // The order's own days rule most out, without a search of its names.
  if days.shared_with(order.days).is_empty() or not order.is_from(letter.address) { return none }
  person = try order.person_named(letter.name)
  shared = days.shared_with(order.days_for(letter.name))
  if shared.is_empty() { return none }
  Leg { order_id, next: Label { name: person, address: order.to.key }, days: shared }
}

// ## Following a chain

// The orders that a letter passes through, and where it's delivered and under what name.
pub data Chain { order_ids: List<Text>, name: Name, end: Place }

// This ends because no order that closes a loop is ever verified.
pub fn follow(orders: Orders, addressee: Person, start: Place, day: Date) -> Chain {
  claim is_whole_chain(orders, addressee, start, day, result)

  var order_ids = List<Text>(), letter = Label { name: addressee.key, address: start.key }
  spec posted = letter
  loop {
    // The letter has got this far by orders that count.
    invariant carried(orders, day, posted, order_ids) == letter

    legs = legs_from(orders, letter, Days { first: day, last: day })
    leg = legs.first() else break
    proof way_grows(orders, day, posted, order_ids, leg.order_id)
    order_ids.push(leg.order_id)
    letter = leg.next
  }

  last_id = order_ids.last() else return Chain { order_ids, name: addressee.name, end: start }
  last = orders.get(last_id) else panic("a leg is a stored order's")
  person = last.people.first_where(person => person.key == letter.name)
    else panic("an order sends a letter on under one of its full names")
  Chain { order_ids, name: person.name, end: last.to }
}

// ## Conflicts

// An overlap is two orders that take the same name from the same address on the same day, or
// one order that takes it for two people.
pub type ConflictKind = overlap | loop

// A day on which an order would conflict with these verified ones, under one of its names. Those in
// a loop are listed round it, from the order's new address back to its old one.
pub data Conflict { kind: ConflictKind, person: Person, day: Date, order_ids: List<Text> }

// Returns a reason why `order` can't be verified, if there is one.
pub fn conflict(orders: Orders, order: Order) -> Conflict? {
  claim if result is some(found) { is_real(orders, order, found) }
  claim (result is none) == is_clear(orders, order)

  for named in order.names() {
    if overlap_for(orders, order, named) is some(found) { return found }
    if loop_for(orders, order, named) is some(found) { return found }
  }

  none
}

fn overlap_for(orders: Orders, order: Order, named: Person) -> Conflict? {
  claim if result is some(found) { is_real(orders, order, found) }
  claim if result is none {
    every day: Date, letter: Label {
      if letter.name == named.key and sent_on(order, day, letter) is not none {
        has_one_owner(order, letter.name)
          and every id: Text { not diverts(orders, id, day, letter) }
      }
    }
  }

  if order.person_named(named.key) is none { return none }
  days = order.days_for(named.key)
  prove every day: Date { days.has(day) == covers(order, named.key, day) }
  if self_overlap(order, named.key) is some(day) {
    prove sent_on(order, day, Label { name: named.key, address: order.from.key }) is not none
    return Conflict { kind: :overlap, person: named, day, order_ids: [] }
  }

  old_addresses = order.old_addresses()
  for done, from in old_addresses {
    invariant every tried in old_addresses[..done], id: Text, day: Date {
      not (days.has(day)
        and diverts(orders, id, day, Label { name: named.key, address: tried.key }))
    }

    legs = legs_from(orders, Label { name: named.key, address: from.key }, days)
    if legs.first() is some(leg) {
      return Conflict {
        kind: :overlap,
        person: named,
        day: leg.days.first,
        order_ids: [leg.order_id],
      }
    }
  }

  none
}

// The first day on which the order takes this name for two people, if it ever does.
fn self_overlap(order: Order, name: Text) -> Date? {
  if not order.is_ambiguous(name) { return none }
  days = order.days_for(name)
  if days.is_empty() { none } else { days.first }
}
