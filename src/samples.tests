// Values that the tests share.
import time { Date }
import ./days { Days }
import ./envelope { Address, Person, Place }
import ./order { Decision, Order, Status }

pub fn march(day: Int) -> Date { Date.of(2027, 3, day) else panic("March has no such day") }

pub fn house(number: Int) -> Address {
  Address { street: "{number} Elm Road", postcode: "AB1 2CD" }
}

// Ann's pending order, from house 1 to house 2 for the 10th to the 20th.
pub fn anns_order() -> Order {
  Order {
    filed_by: "ann",
    people: [Person("Ann Lee")],
    from: Place(house(1)),
    to: Place(house(2)),
    days: Days { first: march(10), last: march(20) },
  }
}

pub fn decided(order: Order, status: Status, by: Str = "cleo") -> Order {
  Order { ..order, status, decision: Decision { clerk: by, at: Moment.epoch() } }
}
