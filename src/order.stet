// One forwarding order, and the steps in its life.
import json { Json }
import time { Date }
import ./days { Days }
import ./envelope { Person, Place }

pub type Status = pending | verified | rejected | withdrawn
pub Status is Json

pub type Reason = Text where not it.is_blank() and it.char_count() <= 1_000

// What a clerk did with an order. Only a rejection has a reason.
pub data Decision { clerk: Text, at: Moment, reason: Reason? = none }

// An early end to one person's forwarding, and the account that set it. If `last_day` is before
// the order begins, it never runs for them.
pub data Ending { last_day: Date, by: Text }

pub data Order {
  filed_by: Text,
  people: List<Person>,
  from: Place,
  to: Place,
  days: Days,
  status: Status = :pending,
  decision: Decision? = none,
  endings: Map<Text, Ending> = Map(),  // by the person's key
}

// Whether no clerk has verified or rejected it.
pub fn Order.is_undecided(self) -> Bool { @status is :pending | :withdrawn }

// Whether this is what was filed as `original`, whatever has been decided since.
pub fn Order.has_terms_of(self, original: Order) -> Bool {
  self == Order { ..original, status: @status, decision: @decision, endings: @endings }
}

// The same order, with today's keys for its names and addresses. If two of its names now have one
// key, that person's forwarding stops on the earlier of their last days.
pub fn Order.rekeyed(self) -> Order {
  var order = Order {
    ..self,
    people: @people.map(person => Person(person.name)),
    from: Place(@from.address),
    to: Place(@to.address),
    endings: Map(),
  }

  for person in @people {
    if @endings.get(person.key) is some(ending) { order.end_for([Person(person.name)], ending) }
  }

  order
}

// The days on which the order runs for one of its people.
pub fn Order.days_for(self, person: Text) -> Days {
  ending = @endings.get(person) else return @days
  Days { first: @days.first, last: min(@days.last, ending.last_day) }
}

// Anyone whose forwarding already ends by then keeps their own last day.
pub fn Order.end_for(edit self, people: [Person], ending: Ending) {
  claim identical(self, Order { ..old self, endings: @endings })
  claim every key: Text {
    @days_for(key).last
      == if people.any(person => person.key == key) {
        min((old self).days_for(key).last, ending.last_day)
      } else {
        (old self).days_for(key).last
      }
  }

  claim every key: Text {
    @endings.get(key) == (old @endings).get(key) or @endings.get(key) == ending
  }

  for person in people {
    if ending.last_day < @days_for(person.key).last { @endings[person.key] = ending }
  }
}
