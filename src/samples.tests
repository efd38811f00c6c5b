// Values that the tests share.
import time { Date }
import ./days { Days }
import ./envelope { Address, Name, Person, Place, Street }
import ./order { Decision, Ending, Order, OtherName, Status }

pub fn march(day: Int) -> Date { Date.of(2027, 3, day) else panic("March has no such day") }

pub fn house(number: Int) -> Address {
  Address { street: "{number} Elm Road", postcode: "AB1 2CD" }
}

// Ann's pending order, from house 1 to house 2 for the 10th to the 20th.
pub fn anns_order() -> Order {
  Order {
    filed_by: "ann",
    people: [Person("Ann Lee")],
    from: Place(house(1)),
    to: Place(house(2)),
    days: Days { first: march(10), last: march(20) },
  }
}

// An other name for the person at `position` in an order's people.
pub fn other_name(name: Name, person: Name = "Ann Lee", position: Size = 0) -> OtherName {
  OtherName { name: Person(name), person, position }
}

pub fn on_street(street: Street) -> Place { Place(Address { ..house(1), street }) }

// Ann's order, which also names Cy, and has "A. Lee" for her and "1 Elm Rd" for house 1.
pub fn spelled_order() -> Order {
  Order {
    ..anns_order(),
    people: [Person("Ann Lee"), Person("Cy Lee")],
    other_names: [other_name("A. Lee")],
    other_streets: [on_street("1 Elm Rd")],
  }
}

pub fn decided(order: Order, status: Status, by: Str = "cleo") -> Order {
  Order { ..order, status, decision: Decision { clerk: by, at: Moment.epoch() } }
}

// Endings that give each of these keys a last day in March.
pub fn endings(last_days: [(Text, Int)], by: Str = "ann") -> Map<Text, Ending> {
  Map.of(last_days, ((key, last)) => (key, Ending { last_day: march(last), by }))
}

pub fn ended(order: Order, last_days: [(Text, Int)], by: Str = "ann") -> Order {
  Order { ..order, endings: endings(last_days, by) }
}

// The order with the keys of a release in which no two spellings were the same.
pub fn with_old_keys(order: Order) -> Order {
  Order {
    ..order,
    people: order.people.map(person => Person { ..person, key: person.name }),
    other_names: order.other_names.map(other => OtherName {
      ..other,
      name: Person { ..other.name, key: other.name.name },
    }),
    from: Place { ..order.from, key: order.from.address.street },
    other_streets: order.other_streets.map(other => Place { ..other, key: other.address.street }),
    to: Place { ..order.to, key: order.to.address.street },
  }
}

// A verified order with such keys.
pub fn old_move(name: Name, from: Street, to: Street) -> Order {
  with_old_keys(Order {
    ..decided(anns_order(), :verified),
    people: [Person(name)],
    from: on_street(from),
    to: on_street(to),
  })
}
