// One forwarding order, and the steps in its life.
import time { Date }
import ./envelope { Person, Place }

pub type Status = pending

// The order runs from `first_day` to `last_day`, and includes both.
pub data Order {
  filed_by: Text,
  people: List<Person>,
  from: Place,
  to: Place,
  first_day: Date,
  last_day: Date,
  status: Status = :pending,
}
