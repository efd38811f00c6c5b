// What a filer sends, and the checks that make an order of it.
import error
import json { Json }
import time { Date }
import ./days { Days }
import ./envelope { Address, Name, Person, Place, Street }
import ./order { Order, OtherName }

// An other name, and whose it is, as they're filed and shown.
pub data StatedName { name: Name, person: Name }

pub type Names = List<Name> where 1 <= it.size <= 50, "must name 1 to 50 people"

pub type OtherStreets = List<Street> where it.size <= 10, "must have at most 10 streets"

pub data NewOrder is Json {
  people: Names,
  other_names: List<StatedName> = [],
  from: Address,
  other_streets: OtherStreets = [],
  to: Address,
  first_day: Date,
  last_day: Date,
} where people.size + other_names.size <= 50, "must have at most 50 full and other names"

pub fn NewOrder.to_order(self, filed_by: Str) -> Order {
  // Just the orders that make sense are accepted, and each says what was sent.
  claim succeeds
    == (names_its_people(self)
      and sent_names(self).all_distinct(name => Person(name).key)
      and sent_addresses(self).all_distinct(address => Place(address).key)
      and @first_day <= @last_day)
  claim if succeeds { is_as_sent(result, self) and result.filed_by == filed_by }

  // These follow, and are what the proof of `State.rules` needs.
  claim if succeeds {
    result.other_names.all(other => other.name == Person(other.name.name))
      and result.other_streets.all(other => other == Place(other.address))
      and result.to == Place(result.to.address)
  }

  claim if succeeds { result.names().all_distinct(name => name.key) }
  claim if succeeds { result.addresses().all_distinct(place => place.key) }

  order = @with_keys(filed_by)
  (names, addresses) = (order.names(), order.addresses())
  prove names.size == sent_names(self).size
    and every i in 0..names.size { names[i] == Person(sent_names(self)[i]) }
  prove addresses.size == sent_addresses(self).size
    and every i in 0..addresses.size { addresses[i] == Place(sent_addresses(self)[i]) }

  names_differ = are_distinct(names.map(name => name.key))
  addresses_differ = are_distinct(addresses.map(place => place.key))
  has_days = not order.days.is_empty()
  error.check(names_differ, "Someone is named twice.", code: "named_twice")
  error.check(has_days, "The last day is before the first.", code: "dates_reversed")
  error.check(addresses_differ, "Two of the order's addresses are the same.", code: "same_address")
  order
}

spec fn names_its_people(new: NewOrder) -> Bool {
  every other in new.other_names {
    any name in new.people { Person(name).key == Person(other.person).key }
  }
}

spec fn sent_names(new: NewOrder) -> [Name] {
  new.people + new.other_names.map(other => other.name)
}

spec fn sent_addresses(new: NewOrder) -> [Address] {
  [new.from] + new.other_streets.map(street => Address { ..new.from, street }) + [new.to]
}

// Whether the order is pending, and has just the names, addresses and days that were sent.
spec fn is_as_sent(order: Order, new: NewOrder) -> Bool {
  Order {
    filed_by: _,
    people,
    other_names,
    from,
    other_streets,
    to,
    days,
    status,
    decision,
    endings,
  } = order

  people.size == new.people.size
    and (every i in 0..people.size { people[i] == Person(new.people[i]) })
    and other_names.size == new.other_names.size
    and (every i, other in other_names {
      other.name == Person(new.other_names[i].name)
        and other.person == new.other_names[i].person
        and people.get(other.position)?.key == Person(other.person).key
    })
    and from == Place(new.from)
    and other_streets.size == new.other_streets.size
    and (every i, other in other_streets {
      other == Place(Address { ..new.from, street: new.other_streets[i] })
    })
    and to == Place(new.to)
    and (days.first, days.last) == (new.first_day, new.last_day)
    and status is :pending
    and decision is none
    and endings.is_empty()
}

fn NewOrder.with_keys(self, filed_by: Str) -> Order {
  claim succeeds == names_its_people(self)
  claim if succeeds { is_as_sent(result, self) and result.filed_by == filed_by }

  people = @people.map(name => Person(name))
  Order {
    filed_by,
    people,
    other_names: @other_names.map(other => other.among(people)),
    from: Place(@from),
    other_streets: @other_streets.map(street => Place(Address { ..@from, street })),
    to: Place(@to),
    days: Days { first: @first_day, last: @last_day },
  }
}

fn are_distinct(keys: [Text]) -> Bool {
  claim result == keys.all_distinct(key => key)

  Set.of(keys).size == keys.size
}

fn StatedName.among(self, people: [Person]) -> OtherName {
  claim succeeds == people.any(person => person.key == Person(@person).key)
  claim if succeeds {
    result.name == Person(@name)
      and result.person == @person
      and people.get(result.position)?.key == Person(@person).key
  }

  key = Person(@person).key
  position = people.find_where(person => person.key == key) else fail error.bad_request(
    "An other name is for someone who isn't in `people`.",
    code: "not_named",
  )
  OtherName { name: Person(@name), person: @person, position }
}
