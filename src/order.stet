// One forwarding order, and the steps in its life.
import json { Json }
import time { Date }
import ./days { Days }
import ./envelope { Name, Person, Place }

pub type Status = pending | verified | rejected | withdrawn
pub Status is Json

pub type Reason = Text where not it.is_blank() and it.char_count() <= 1_000

// What a clerk did with an order. Only a rejection has a reason.
pub data Decision { clerk: Text, at: Moment, reason: Reason? = none }

// An early end to one name's forwarding, and the account that set it. If `last_day` is before
// the order begins, it never runs for them.
pub data Ending { last_day: Date, by: Text }

// Another way to address the person at `position` in the order's `people`. `person` is how the
// filer wrote whose name it is, and is only shown, since an upgrade may change what it matches.
pub data OtherName { name: Person, person: Name, position: Size }

pub data Order {
  filed_by: Text,
  people: List<Person>,  // by their full names
  other_names: List<OtherName> = [],
  from: Place,
  other_streets: List<Place> = [],  // more spellings of `from`
  to: Place,
  days: Days,
  status: Status = :pending,
  decision: Decision? = none,
  endings: Map<Text, Ending> = Map(),  // by the name's key
}

// The full names, and then the other names.
pub fn Order.names(self) -> List<Person> {
  claim result.size == @people.size + @other_names.size
  claim every i in 0..@people.size { result[i] == @people[i] }
  claim every i in 0..@other_names.size { result[@people.size + i] == @other_names[i].name }

  @people + @other_names.map(other => other.name)
}

// Every spelling of the old address.
pub fn Order.old_addresses(self) -> List<Place> {
  claim every address: Text {
    result.any(place => place.key == address) == @is_from(address)
  }

  [@from] + @other_streets
}

// Those, and then the new address.
pub fn Order.addresses(self) -> List<Place> { @old_addresses() + [@to] }

// The key of the person who has this full or other name.
pub fn Order.person_named(self, name: Text) -> read Text? {
  if @people.first_where(person => person.key == name) is some(person) { return person.key }
  other = try @other_names.first_where(other => other.name.key == name)
  (try @people.get(other.position)).key
}

// The keys of all of one person's names.
pub fn Order.names_of(self, person: Text) -> Set<Text> {
  claim every name: Text { result.has(name) == (@person_named(name) == person) }

  var names = Set<Text>()
  if @person_named(person) == person { names.add(person) }
  for other in @other_names {
    if @person_named(other.name.key) == person { names.add(other.name.key) }
  }

  names
}

// Whether the name is two people's, as only an upgrade can make it.
pub fn Order.is_ambiguous(self, name: Text) -> Bool {
  @other_names.any(
    other => other.name.key == name and @people.get(other.position)?.key != @person_named(name)
  )
}

pub fn Order.is_from(self, address: Text) -> Bool {
  @from.key == address or @other_streets.any(other => other.key == address)
}

// Whether no clerk has verified or rejected it.
pub fn Order.is_undecided(self) -> Bool { @status is :pending | :withdrawn }

// Whether this is what was filed as `original`, whatever has been decided since.
pub fn Order.has_terms_of(self, original: Order) -> Bool {
  self == Order { ..original, status: @status, decision: @decision, endings: @endings }
}

// Whether this is `saved` in all but its keys and its endings. This and `ends_as` judge an upgrade,
// so they mustn't call `rekeyed`.
pub fn Order.reads_as(self, saved: Order) -> Bool {
  Order {
    filed_by,
    people,
    other_names,
    from,
    other_streets,
    to,
    days,
    status,
    decision,
    endings: _,
  } = self

  filed_by == saved.filed_by
    and people.size == saved.people.size
    and (every i in 0..people.size { people[i].name == saved.people[i].name })
    and other_names.size == saved.other_names.size
    and (every i in 0..other_names.size { other_names[i].reads_as(saved.other_names[i]) })
    and from.address == saved.from.address
    and other_streets.size == saved.other_streets.size
    and (every i in 0..other_streets.size {
      other_streets[i].address == saved.other_streets[i].address
    })
    and to.address == saved.to.address
    and days == saved.days
    and status == saved.status
    and decision == saved.decision
}

fn OtherName.reads_as(self, saved: OtherName) -> Bool {
  OtherName { name, person, position } = self
  name.name == saved.name.name and person == saved.person and position == saved.position
}

// Whether no name's forwarding runs longer than in `saved`, and each ending was set there for a
// name that now has its key.
pub fn Order.ends_as(self, saved: Order) -> Bool {
  (names, saved_names) = (@names(), saved.names())
  names.size == saved_names.size
    and (every i in 0..names.size {
      @own_days(names[i].key).last <= saved.own_days(saved_names[i].key).last
    })
    and (every key, ending in @endings {
      any i in 0..names.size {
        names[i].key == key and saved.endings.get(saved_names[i].key) == ending
      }
    })
}

// The same order, with today's keys for its names and addresses. If two of its names now have one
// key, its forwarding stops on the earlier of their last days.
pub fn Order.rekeyed(self) -> Order {
  claim result.reads_as(self) and result.ends_as(self)
  claim result.people.all(person => person == Person(person.name))
  claim result.other_names.all(other => other.name == Person(other.name.name))
  claim result.from == Place(@from.address) and result.to == Place(@to.address)
  claim result.other_streets.all(other => other == Place(other.address))

  var order = Order {
    ..self,
    people: @people.map(person => Person(person.name)),
    other_names: @other_names.map(other => OtherName { ..other, name: Person(other.name.name) }),
    from: Place(@from.address),
    other_streets: @other_streets.map(other => Place(other.address)),
    to: Place(@to.address),
    endings: Map(),
  }

  spec unended = order
  (names, saved_names) = (order.names(), @names())
  for done, saved in saved_names {
    invariant identical(order, Order { ..unended, endings: order.endings })
    invariant every i in 0..done {
      order.own_days(names[i].key).last <= @own_days(saved_names[i].key).last
    }

    invariant every key, ending in order.endings {
      any i in 0..done {
        names[i].key == key and @endings.get(saved_names[i].key) == ending
      }
    }

    if @endings.get(saved.key) is some(ending) { order.end_for([names[done]], ending) }
  }

  order
}

// The days on which the order runs for one of its names. An other name ends with its full name.
pub fn Order.days_for(self, name: Text) -> Days {
  if @endings.is_empty() { return @days }  // as most are, which saves searching the names
  person = @person_named(name) else return @own_days(name)
  @own_days(name).shared_with(@own_days(person))
}

// The days that are left by any ending that was set for this very name.
pub fn Order.own_days(self, name: Text) -> Days {
  ending = @endings.get(name) else return @days
  Days { first: @days.first, last: min(@days.last, ending.last_day) }
}

// The ending that gives a name its last day. In a tie that's its own.
pub fn Order.ending_for(self, name: Text) -> Ending? {
  own = @endings.get(name)
  full = @endings.get(try @person_named(name)) else return own
  if own is some(ending) and ending.last_day <= full.last_day { own } else { full }
}

// Ends each of these full or other names. One that has an ending of its own by then keeps it.
pub fn Order.end_for(edit self, names: [Person], ending: Ending) {
  claim identical(self, Order { ..old self, endings: @endings })
  claim every key: Text {
    @own_days(key).last
      == if names.any(named => named.key == key) {
        min((old self).own_days(key).last, ending.last_day)
      } else {
        (old self).own_days(key).last
      }
  }

  claim every key: Text {
    @endings.get(key) == (old @endings).get(key)
      or (@endings.get(key) == ending and names.any(named => named.key == key))
  }

  for named in names {
    if ending.last_day < @own_days(named.key).last { @endings[named.key] = ending }
  }
}
