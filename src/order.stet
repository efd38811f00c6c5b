// One forwarding order, and the steps in its life.
import time { Date }
import ./envelope { Address, Name }

pub type Status = pending

// The order runs from `first_day` to `last_day`, and includes both.
pub data Order {
  filed_by: Text,
  people: List<Name>,
  from: Address,
  to: Address,
  first_day: Date,
  last_day: Date,
  status: Status = :pending,
}
