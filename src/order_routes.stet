// The routes for filing and handling orders.
import error
import json { Json }
import time { Date }
import server/http { Body, Created, Reply, Request, Response, SignedIn }
import server/store
import server/verbs { Verbs }
import ./envelope { Address, Name, Person, Place, Street }
import ./filing { Names, NewOrder, StatedName }
import ./order { Order, OtherName, Reason, Status }
import ./routing { Conflict }
import ./state { database, Paging, reader, State }

pub fn add_routes(edit router: http.Router<Text>) {
  // The largest order fits, even if every character is escaped. Making its keys may take 100 ms.
  largest = http.Options { max_body: 300_000, cpu: 1s }
  router.with(largest, group => group.write("POST /orders", file))
  router.read("GET /orders", list_own)
  router.read("GET /orders/:id", show)
  router.write("POST /orders/:id/withdraw", withdraw)
  router.write("POST /orders/:id/end", end)
  router.read("GET /queue", list_pending)
  router.write("POST /orders/:id/reject", reject)

  // The search for a loop has to be in the change, and grows with the chains of everyone named.
  router.with(http.Options { cpu: 5s }, group => {
    group.write("POST /orders/:id/verify", verify)
    group.write("POST /orders/:id/restore", restore)
  })
}

// Replies have their own type, so that a field added to the stored Order isn't sent by accident.
data OrderView is Json {
  id: Text,
  status: Status,
  filed_by: Text,
  people: List<Name>,
  other_names: List<StatedName>,
  from: Address,
  other_streets: List<Street>,
  to: Address,
  first_day: Date,
  last_day: Date,
  ended: List<EndingView>,
  decided_by: Text?,
  decided_at: Moment?,
  reason: Reason?,
}

fn stated(other: OtherName) -> StatedName {
  StatedName { name: other.name.name, person: other.person }
}

data EndingView { name: Name, last_day: Date, by: Text }

fn view(id: Str, order: Order) -> OrderView {
  // A clerk decides from this, so it shows the terms that would divert the mail.
  claim result.id == id
    and result.people == order.people.map(person => person.name)
    and result.other_names.map(other => (other.name, other.person))
      == order.other_names.map(other => (other.name.name, other.person))
    and (result.from, result.to) == (order.from.address, order.to.address)
    and result.other_streets == order.other_streets.map(other => other.address.street)
    and (result.first_day, result.last_day) == (order.days.first, order.days.last)

  OrderView {
    id,
    status: order.status,
    filed_by: order.filed_by,
    people: order.people.map(person => person.name),
    other_names: order.other_names.map(other => stated(other)),
    from: order.from.address,
    other_streets: order.other_streets.map(other => other.address.street),
    to: order.to.address,
    first_day: order.days.first,
    last_day: order.days.last,
    ended: order.names().filter_map(named => {
      ending = try order.ending_for(named.key)
      EndingView { name: named.name, last_day: ending.last_day, by: ending.by }
    }),
    decided_by: order.decision?.clerk,
    decided_at: order.decision?.at,
    reason: order.decision?.reason,
  }
}

fn file(caller: SignedIn<Text>, request: Request, new: NewOrder) -> Response {
  // The order is made inside the change, where the proof of `State.rules` can see its checks.
  database.write(request, caller, (state, tx) => {
    order = new.to_order(tx.user_id)
    Created(view(state.file(edit tx, order), order)).respond()
  })
}

fn show(caller: SignedIn<Text>, request: Request, id: Str) -> OrderView {
  database.read(request, state => view(id, state.order(reader(caller), id)))
}

data OrderList { orders: List<OrderView>, next: Text? }
OrderList is Json { writes_null = true }

fn list_of(page: store.Page<(Text, Order)>) -> OrderList {
  OrderList { orders: page.items.map(((id, order)) => view(id, order)), next: page.next }
}

fn list_own(caller: SignedIn<Text>, request: Request, paging: Paging) -> OrderList {
  database.read(request, state => list_of(state.own_orders(reader(caller), paging)))
}

fn list_pending(caller: SignedIn<Text>, request: Request, paging: Paging) -> OrderList {
  database.read(request, state => list_of(state.queue(reader(caller), paging)))
}

// The library ignores a query or a body that a handler doesn't read. Whoever sent one probably
// meant to narrow the action, as with a list of names, so it mustn't go ahead for the whole order.
fn must_have_no_query(request: Request) {
  query = request.target().cut('?').1 else ""
  error.check(query.is_empty(), "This takes no query parameters.")
}

data NoFields is Json {}

fn must_be_empty(body: Body) {
  if body.bytes.is_empty() { return }
  _ = json.decode_strict<NoFields>(body.bytes) catch _ {
    fail error.bad_request("This is for the whole order, so its body can have no fields.")
  }
}

fn withdraw(caller: SignedIn<Text>, request: Request, id: Str, body: Body) -> Response {
  must_have_no_query(request)
  must_be_empty(body)
  database.write(
    request,
    caller,
    (state, tx) => http.json_of(200, view(id, state.withdraw(tx, id))),
  )
}

// Leaving `people` out ends the order for everyone, so a null there is more likely a mistake.
data EarlyEnd { last_day: Date, people: Names? }
EarlyEnd is Json { null_is_none = false }

fn end(caller: SignedIn<Text>, request: Request, id: Str, early: EarlyEnd) -> Response {
  claim before State.end(_, _, ended_id, names, last_day) {
    ended_id == id and last_day == early.last_day and are_as_sent(names, early.people)
  }

  must_have_no_query(request)
  only = early.people.map(names => names.map(name => Person(name)))
  database.write(request, caller, (state, tx) => {
    http.json_of(200, view(id, state.end(tx, id, only, early.last_day)))
  })
}

// Whether those are just the names that were sent, or there's no list of either.
spec fn are_as_sent(only: List<Person>?, sent: Names?) -> Bool {
  match (only, sent) {
    (none, none) => true
    (some(asked), some(names)) => asked.size == names.size
      and every at, name in names { asked[at] == Person(name) }
    else => false
  }
}

// As for an ending, leaving `people` out means every name, and a null is refused.
data Restoration { people: Names? }
Restoration is Json { null_is_none = false }

fn restore(caller: SignedIn<Text>, request: Request, id: Str, asked: Restoration) -> Response {
  claim before State.restore(_, _, restored_id, names) {
    restored_id == id and are_as_sent(names, asked.people)
  }

  must_have_no_query(request)
  only = asked.people.map(names => names.map(name => Person(name)))
  database.write(request, caller, (state, tx) => {
    order = state.restore(tx, id, only) catch Conflict(conflict) { return explain(conflict) }
    http.json_of(200, view(id, order))
  })
}

fn verify(caller: SignedIn<Text>, request: Request, id: Str, body: Body) -> Response {
  must_have_no_query(request)
  must_be_empty(body)
  database.write(request, caller, (state, tx) => {
    order = state.verify(tx, id) catch Conflict(conflict) { return explain(conflict) }
    http.json_of(200, view(id, order))
  })
}

// The fields of any other error, and what a clerk needs to settle the conflict.
data ConflictView is Json {
  error: Text,
  message: Text,
  person: Name,
  day: Date,
  orders: List<Text>,
}

fn explain(conflict: Conflict) -> Response {
  Conflict { kind, person, day, order_ids } = conflict
  (code, message) = match kind {
    :overlap => ("overlap", "Another order already forwards this person's mail from that address.")
    :loop => ("loop", "This person's mail would go in a circle.")
  }

  body = ConflictView { error: code, message, person: person.name, day, orders: order_ids }
  http.json(409, json.encode(body))
}

data Rejection is Json { reason: Reason }

fn reject(caller: SignedIn<Text>, request: Request, id: Str, rejection: Rejection) -> Response {
  must_have_no_query(request)
  database.write(request, caller, (state, tx) => {
    http.json_of(200, view(id, state.reject(tx, id, rejection.reason)))
  })
}
