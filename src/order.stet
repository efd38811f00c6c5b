// One forwarding order, and the steps in its life.
import json { Json }
import ./days { Days }
import ./envelope { Person, Place }

pub type Status = pending | verified | rejected | withdrawn
pub Status is Json

pub type Reason = Text where not it.is_blank() and it.char_count() <= 1_000

// What a clerk did with an order. Only a rejection has a reason.
pub data Decision { clerk: Text, at: Moment, reason: Reason? = none }

pub data Order {
  filed_by: Text,
  people: List<Person>,
  from: Place,
  to: Place,
  days: Days,
  status: Status = :pending,
  decision: Decision? = none,
}

// Whether this is what was filed as `original`, whatever has been decided since.
pub fn Order.has_terms_of(self, original: Order) -> Bool {
  self == Order { ..original, status: @status, decision: @decision }
}
