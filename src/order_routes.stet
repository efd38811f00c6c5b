// The routes for filing and handling orders.
import error
import json { Json }
import time { Date }
import server/http { Body, Created, Reply, Request, Response, SignedIn }
import server/verbs { Verbs }
import ./envelope { Address, Name, Person, Place, Street }
import ./filing { Names, NewOrder, StatedName }
import ./order { Order, OtherName, Reason, Status }
import ./order_replies { list_of, order_or_conflict, OrderList, OrderView, view }
import ./state { database, Paging, reader, State }

pub fn add_routes(edit router: http.Router<Text>) {
  // The largest order fits, even if every character is escaped. Making its keys may take 100 ms.
  largest = http.Options { max_body: 300_000, cpu: 1s }
  router.with(largest, group => group.write("POST /orders", file))
  router.read("GET /orders", list_own)
  router.read("GET /orders/:id", show)
  router.write("POST /orders/:id/withdraw", withdraw)
  router.write("POST /orders/:id/end", end)
  router.read("GET /queue", list_pending)
  router.write("POST /orders/:id/reject", reject)

  // The search for a loop has to be in the change, and grows with the chains of everyone named.
  router.with(http.Options { cpu: 5s }, group => {
    group.write("POST /orders/:id/verify", verify)
    group.write("POST /orders/:id/restore", restore)
  })
}

fn file(caller: SignedIn<Text>, request: Request, new: NewOrder) -> Response {
  // The order is made inside the change, where the proof of `State.rules` can see its checks.
  database.write(request, caller, (state, tx) => {
    order = new.to_order(tx.user_id)
    Created(view(state.file(edit tx, order), order)).respond()
  })
}

fn show(caller: SignedIn<Text>, request: Request, id: Str) -> OrderView {
  database.read(request, state => view(id, state.order(reader(caller), id)))
}

fn list_own(caller: SignedIn<Text>, request: Request, paging: Paging) -> OrderList {
  database.read(request, state => list_of(state.own_orders(reader(caller), paging)))
}

fn list_pending(caller: SignedIn<Text>, request: Request, paging: Paging) -> OrderList {
  database.read(request, state => list_of(state.queue(reader(caller), paging)))
}

// The library ignores a query or a body that a handler doesn't read. Whoever sent one probably
// meant to narrow the action, as with a list of names, so it mustn't go ahead for the whole order.
fn must_have_no_query(request: Request) {
  query = request.target().cut('?').1 else ""
  error.check(query.is_empty(), "This takes no query parameters.")
}

data NoFields is Json {}

fn must_be_empty(body: Body) {
  if body.bytes.is_empty() { return }
  _ = json.decode_strict<NoFields>(body.bytes) catch _ {
    fail error.bad_request("This is for the whole order, so its body can have no fields.")
  }
}

fn withdraw(caller: SignedIn<Text>, request: Request, id: Str, body: Body) -> Response {
  must_have_no_query(request)
  must_be_empty(body)
  database.write(
    request,
    caller,
    (state, tx) => http.json_of(200, view(id, state.withdraw(tx, id))),
  )
}

// Leaving `people` out ends the order for everyone, so a null there is more likely a mistake.
data EarlyEnd { last_day: Date, people: Names? }
EarlyEnd is Json { null_is_none = false }

fn end(caller: SignedIn<Text>, request: Request, id: Str, early: EarlyEnd) -> Response {
  claim before State.end(_, _, ended_id, names, last_day) {
    ended_id == id and last_day == early.last_day and are_as_sent(names, early.people)
  }

  must_have_no_query(request)
  only = early.people.map(names => names.map(name => Person(name)))
  database.write(request, caller, (state, tx) => {
    http.json_of(200, view(id, state.end(tx, id, only, early.last_day)))
  })
}

// Whether those are just the names that were sent, or there's no list of either.
spec fn are_as_sent(only: List<Person>?, sent: Names?) -> Bool {
  match (only, sent) {
    (none, none) => true
    (some(asked), some(names)) => asked.size == names.size
      and every at, name in names { asked[at] == Person(name) }
    else => false
  }
}

// As for an ending, leaving `people` out means every name, and a null is refused.
data Restoration { people: Names? }
Restoration is Json { null_is_none = false }

fn restore(caller: SignedIn<Text>, request: Request, id: Str, asked: Restoration) -> Response {
  claim before State.restore(_, _, restored_id, names) {
    restored_id == id and are_as_sent(names, asked.people)
  }

  must_have_no_query(request)
  only = asked.people.map(names => names.map(name => Person(name)))
  database.write(
    request,
    caller,
    (state, tx) => order_or_conflict(id, () => state.restore(tx, id, only)),
  )
}

fn verify(caller: SignedIn<Text>, request: Request, id: Str, body: Body) -> Response {
  must_have_no_query(request)
  must_be_empty(body)
  database.write(request, caller, (state, tx) => order_or_conflict(id, () => state.verify(tx, id)))
}

data Rejection is Json { reason: Reason }

fn reject(caller: SignedIn<Text>, request: Request, id: Str, rejection: Rejection) -> Response {
  must_have_no_query(request)
  database.write(request, caller, (state, tx) => {
    http.json_of(200, view(id, state.reject(tx, id, rejection.reason)))
  })
}
