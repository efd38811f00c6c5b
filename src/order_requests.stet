// What an action on an order may be sent, and the checks that it was sent nothing else.
import error
import json { Json }
import time { Date }
import server/http { Body, Request }
import ./envelope { Person }
import ./filing { Names }
import ./order { Reason }

pub data Rejection is Json { reason: Reason }

// `people` may have full or other names. Leaving it out means all of them, so a null there is more
// likely a mistake.
pub data EarlyEnd { last_day: Date, people: Names? }
pub EarlyEnd is Json { null_is_none = false }

// The same goes for this `people`.
pub data Restoration { people: Names? }
pub Restoration is Json { null_is_none = false }

pub fn with_keys(sent: Names?) -> List<Person>? {
  claim are_as_sent(result, sent)

  sent.map(names => names.map(name => Person(name)))
}

// Whether those are just the names that were sent, or there's no list of either.
pub spec fn are_as_sent(only: List<Person>?, sent: Names?) -> Bool {
  match (only, sent) {
    (none, none) => true
    (some(asked), some(names)) => asked.size == names.size
      and every at, name in names { asked[at] == Person(name) }
    else => false
  }
}

// ## Stray input
//
// The library ignores a query or a body that a handler doesn't read. Whoever sent one probably
// meant to narrow the action, as with a list of names, so it mustn't go ahead for the whole order.

pub fn must_have_no_query(request: Request) {
  query = request.target().cut('?').1 else ""
  error.check(query.is_empty(), "This takes no query parameters.")
}

data NoFields is Json {}

pub fn must_be_empty(body: Body) {
  if body.bytes.is_empty() { return }
  _ = json.decode_strict<NoFields>(body.bytes) catch _ {
    fail error.bad_request("This is for the whole order, so its body can have no fields.")
  }
}
