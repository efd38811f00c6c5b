// The routes for filing and handling orders.
import error
import json { Json }
import time { Date }
import server/http { Body, Created, Reply, Request, Response, SignedIn }
import server/store
import server/verbs { Verbs }
import ./days { Days }
import ./envelope { Address, Name, Person, Place, Street }
import ./order { Order, OtherName, Reason, Status }
import ./routing { Conflict }
import ./state { database, Paging, reader, State }

pub fn add_routes(edit router: http.Router<Text>) {
  // The largest order fits, even if every character is escaped. Making its keys may take 100 ms.
  largest = http.Options { max_body: 300_000, cpu: 1s }
  router.with(largest, group => group.write("POST /orders", file))
  router.read("GET /orders", list_own)
  router.read("GET /orders/:id", show)
  router.write("POST /orders/:id/withdraw", withdraw)
  router.write("POST /orders/:id/end", end)
  router.read("GET /queue", list_pending)
  router.write("POST /orders/:id/reject", reject)

  // The search for a loop has to be in the change, and grows with the chains of everyone named.
  router.with(http.Options { cpu: 5s }, group => {
    group.write("POST /orders/:id/verify", verify)
    group.write("POST /orders/:id/restore", restore)
  })
}

// Replies have their own type, so that a field added to the stored Order isn't sent by accident.
data OrderView is Json {
  id: Text,
  status: Status,
  filed_by: Text,
  people: List<Name>,
  other_names: List<StatedName>,
  from: Address,
  other_streets: List<Street>,
  to: Address,
  first_day: Date,
  last_day: Date,
  ended: List<EndingView>,
  decided_by: Text?,
  decided_at: Moment?,
  reason: Reason?,
}

// An other name, and whose it is, as they're filed and shown.
data StatedName { name: Name, person: Name }

fn stated(other: OtherName) -> StatedName {
  StatedName { name: other.name.name, person: other.person }
}

data EndingView { name: Name, last_day: Date, by: Text }

fn view(id: Str, order: Order) -> OrderView {
  // A clerk decides from this, so it shows the terms that would divert the mail.
  claim result.id == id
    and result.people == order.people.map(person => person.name)
    and result.other_names.map(other => (other.name, other.person))
      == order.other_names.map(other => (other.name.name, other.person))
    and (result.from, result.to) == (order.from.address, order.to.address)
    and result.other_streets == order.other_streets.map(other => other.address.street)
    and (result.first_day, result.last_day) == (order.days.first, order.days.last)

  OrderView {
    id,
    status: order.status,
    filed_by: order.filed_by,
    people: order.people.map(person => person.name),
    other_names: order.other_names.map(other => stated(other)),
    from: order.from.address,
    other_streets: order.other_streets.map(other => other.address.street),
    to: order.to.address,
    first_day: order.days.first,
    last_day: order.days.last,
    ended: order.names().filter_map(named => {
      ending = try order.ending_for(named.key)
      EndingView { name: named.name, last_day: ending.last_day, by: ending.by }
    }),
    decided_by: order.decision?.clerk,
    decided_at: order.decision?.at,
    reason: order.decision?.reason,
  }
}

type Names = List<Name> where 1 <= it.size <= 50, "must name 1 to 50 people"

type OtherStreets = List<Street> where it.size <= 10, "must have at most 10 streets"

data NewOrder is Json {
  people: Names,
  other_names: List<StatedName> = [],
  from: Address,
  other_streets: OtherStreets = [],
  to: Address,
  first_day: Date,
  last_day: Date,
} where people.size + other_names.size <= 50, "must have at most 50 full and other names"

fn file(caller: SignedIn<Text>, request: Request, new: NewOrder) -> Response {
  // The order is made inside the change, where the proof of `State.rules` can see its checks.
  database.write(request, caller, (state, tx) => {
    order = new.to_order(tx.user_id)
    Created(view(state.file(edit tx, order), order)).respond()
  })
}

fn NewOrder.to_order(self, filed_by: Str) -> Order {
  // Just the orders that make sense are accepted, and each says what was sent.
  claim succeeds
    == (names_its_people(self)
      and sent_names(self).all_distinct(name => Person(name).key)
      and sent_addresses(self).all_distinct(address => Place(address).key)
      and @first_day <= @last_day)
  claim if succeeds { is_as_sent(result, self) and result.filed_by == filed_by }

  // These follow, and are what the proof of `State.rules` needs.
  claim if succeeds {
    result.other_names.all(other => other.name == Person(other.name.name))
      and result.other_streets.all(other => other == Place(other.address))
      and result.to == Place(result.to.address)
  }

  claim if succeeds { result.names().all_distinct(name => name.key) }
  claim if succeeds { result.addresses().all_distinct(place => place.key) }

  order = @with_keys(filed_by)
  (names, addresses) = (order.names(), order.addresses())
  prove names.size == sent_names(self).size
    and every i in 0..names.size { names[i] == Person(sent_names(self)[i]) }
  prove addresses.size == sent_addresses(self).size
    and every i in 0..addresses.size { addresses[i] == Place(sent_addresses(self)[i]) }

  names_differ = are_distinct(names.map(name => name.key))
  addresses_differ = are_distinct(addresses.map(place => place.key))
  has_days = not order.days.is_empty()
  error.check(names_differ, "Someone is named twice.", code: "named_twice")
  error.check(has_days, "The last day is before the first.", code: "dates_reversed")
  error.check(addresses_differ, "Two of the order's addresses are the same.", code: "same_address")
  order
}

spec fn names_its_people(new: NewOrder) -> Bool {
  every other in new.other_names {
    any name in new.people { Person(name).key == Person(other.person).key }
  }
}

spec fn sent_names(new: NewOrder) -> [Name] {
  new.people + new.other_names.map(other => other.name)
}

spec fn sent_addresses(new: NewOrder) -> [Address] {
  [new.from] + new.other_streets.map(street => Address { ..new.from, street }) + [new.to]
}

// Whether the order is pending, and has just the names, addresses and days that were sent.
spec fn is_as_sent(order: Order, new: NewOrder) -> Bool {
  Order {
    filed_by: _,
    people,
    other_names,
    from,
    other_streets,
    to,
    days,
    status,
    decision,
    endings,
  } = order

  people.size == new.people.size
    and (every i in 0..people.size { people[i] == Person(new.people[i]) })
    and other_names.size == new.other_names.size
    and (every i, other in other_names {
      other.name == Person(new.other_names[i].name)
        and other.person == new.other_names[i].person
        and people.get(other.position)?.key == Person(other.person).key
    })
    and from == Place(new.from)
    and other_streets.size == new.other_streets.size
    and (every i, other in other_streets {
      other == Place(Address { ..new.from, street: new.other_streets[i] })
    })
    and to == Place(new.to)
    and (days.first, days.last) == (new.first_day, new.last_day)
    and status is :pending
    and decision is none
    and endings.is_empty()
}

fn NewOrder.with_keys(self, filed_by: Str) -> Order {
  claim succeeds == names_its_people(self)
  claim if succeeds { is_as_sent(result, self) and result.filed_by == filed_by }

  people = @people.map(name => Person(name))
  Order {
    filed_by,
    people,
    other_names: @other_names.map(other => other.among(people)),
    from: Place(@from),
    other_streets: @other_streets.map(street => Place(Address { ..@from, street })),
    to: Place(@to),
    days: Days { first: @first_day, last: @last_day },
  }
}

fn are_distinct(keys: [Text]) -> Bool {
  claim result == keys.all_distinct(key => key)

  Set.of(keys).size == keys.size
}

fn StatedName.among(self, people: [Person]) -> OtherName {
  claim succeeds == people.any(person => person.key == Person(@person).key)
  claim if succeeds {
    result.name == Person(@name)
      and result.person == @person
      and people.get(result.position)?.key == Person(@person).key
  }

  key = Person(@person).key
  position = people.find_where(person => person.key == key) else fail error.bad_request(
    "An other name is for someone who isn't in `people`.",
    code: "not_named",
  )
  OtherName { name: Person(@name), person: @person, position }
}

fn show(caller: SignedIn<Text>, request: Request, id: Str) -> OrderView {
  database.read(request, state => view(id, state.order(reader(caller), id)))
}

data OrderList { orders: List<OrderView>, next: Text? }
OrderList is Json { writes_null = true }

fn list_of(page: store.Page<(Text, Order)>) -> OrderList {
  OrderList { orders: page.items.map(((id, order)) => view(id, order)), next: page.next }
}

fn list_own(caller: SignedIn<Text>, request: Request, paging: Paging) -> OrderList {
  database.read(request, state => list_of(state.own_orders(reader(caller), paging)))
}

fn list_pending(caller: SignedIn<Text>, request: Request, paging: Paging) -> OrderList {
  database.read(request, state => list_of(state.queue(reader(caller), paging)))
}

// The library ignores a query or a body that a handler doesn't read. Whoever sent one probably
// meant to narrow the action, as with a list of names, so it mustn't go ahead for the whole order.
fn must_have_no_query(request: Request) {
  query = request.target().cut('?').1 else ""
  error.check(query.is_empty(), "This takes no query parameters.")
}

data NoFields is Json {}

fn must_be_empty(body: Body) {
  if body.bytes.is_empty() { return }
  _ = json.decode_strict<NoFields>(body.bytes) catch _ {
    fail error.bad_request("This is for the whole order, so its body can have no fields.")
  }
}

fn withdraw(caller: SignedIn<Text>, request: Request, id: Str, body: Body) -> Response {
  must_have_no_query(request)
  must_be_empty(body)
  database.write(
    request,
    caller,
    (state, tx) => http.json_of(200, view(id, state.withdraw(tx, id))),
  )
}

// Leaving `people` out ends the order for everyone, so a null there is more likely a mistake.
data EarlyEnd { last_day: Date, people: Names? }
EarlyEnd is Json { null_is_none = false }

fn end(caller: SignedIn<Text>, request: Request, id: Str, early: EarlyEnd) -> Response {
  claim before State.end(_, _, ended_id, names, last_day) {
    ended_id == id and last_day == early.last_day and are_as_sent(names, early.people)
  }

  must_have_no_query(request)
  only = early.people.map(names => names.map(name => Person(name)))
  database.write(request, caller, (state, tx) => {
    http.json_of(200, view(id, state.end(tx, id, only, early.last_day)))
  })
}

// Whether those are just the names that were sent, or there's no list of either.
spec fn are_as_sent(only: List<Person>?, sent: Names?) -> Bool {
  match (only, sent) {
    (none, none) => true
    (some(asked), some(names)) => asked.size == names.size
      and every at, name in names { asked[at] == Person(name) }
    else => false
  }
}

// As for an ending, leaving `people` out means every name, and a null is refused.
data Restoration { people: Names? }
Restoration is Json { null_is_none = false }

fn restore(caller: SignedIn<Text>, request: Request, id: Str, asked: Restoration) -> Response {
  claim before State.restore(_, _, restored_id, names) {
    restored_id == id and are_as_sent(names, asked.people)
  }

  must_have_no_query(request)
  only = asked.people.map(names => names.map(name => Person(name)))
  database.write(request, caller, (state, tx) => {
    order = state.restore(tx, id, only) catch Conflict(conflict) { return explain(conflict) }
    http.json_of(200, view(id, order))
  })
}

fn verify(caller: SignedIn<Text>, request: Request, id: Str, body: Body) -> Response {
  must_have_no_query(request)
  must_be_empty(body)
  database.write(request, caller, (state, tx) => {
    order = state.verify(tx, id) catch Conflict(conflict) { return explain(conflict) }
    http.json_of(200, view(id, order))
  })
}

// The fields of any other error, and what a clerk needs to settle the conflict.
data ConflictView is Json {
  error: Text,
  message: Text,
  person: Name,
  day: Date,
  orders: List<Text>,
}

fn explain(conflict: Conflict) -> Response {
  Conflict { kind, person, day, order_ids } = conflict
  (code, message) = match kind {
    :overlap => ("overlap", "Another order already forwards this person's mail from that address.")
    :loop => ("loop", "This person's mail would go in a circle.")
  }

  body = ConflictView { error: code, message, person: person.name, day, orders: order_ids }
  http.json(409, json.encode(body))
}

data Rejection is Json { reason: Reason }

fn reject(caller: SignedIn<Text>, request: Request, id: Str, rejection: Rejection) -> Response {
  must_have_no_query(request)
  database.write(request, caller, (state, tx) => {
    http.json_of(200, view(id, state.reject(tx, id, rejection.reason)))
  })
}
