// The routes for filing and handling orders.
import error
import json { Json }
import time { Date }
import server/http { Created, Reply, Request, Response, SignedIn }
import server/store
import server/verbs { Verbs }
import ./envelope { Address, Name, Person, Place }
import ./order { Order }
import ./state { database, Paging }

pub fn add_routes(edit router: http.Router<Text>) {
  router.write("POST /orders", file)
  router.read("GET /orders", list_own)
  router.read("GET /orders/:id", show)
}

// Replies have their own type, so that a field added to the stored Order isn't sent by accident.
data OrderView is Json {
  id: Text,
  status: Text,
  filed_by: Text,
  people: List<Name>,
  from: Address,
  to: Address,
  first_day: Date,
  last_day: Date,
}

fn view(id: Str, order: Order) -> OrderView {
  OrderView {
    id,
    status: order.status.name,
    filed_by: order.filed_by,
    people: order.people.map(person => person.name),
    from: order.from.address,
    to: order.to.address,
    first_day: order.first_day,
    last_day: order.last_day,
  }
}

type Names = List<Name> where 1 <= it.size <= 50, "must name 1 to 50 people"

data NewOrder is Json { people: Names, from: Address, to: Address, first_day: Date, last_day: Date }

fn file(caller: SignedIn<Text>, request: Request, new: NewOrder) -> Response {
  (from, to) = (Place(new.from), Place(new.to))
  (first_day, last_day) = (new.first_day, new.last_day)
  people = new.people.map(name => Person(name))
  are_distinct = Set.of(people.map(person => person.key)).size == people.size
  error.check(are_distinct, "Someone is named twice.", code: "named_twice")
  error.check(first_day <= last_day, "The last day is before the first.", code: "dates_reversed")
  error.check(from.key != to.key, "The new address is the same as the old.", code: "same_address")

  database.write(request, caller, (state, tx) => {
    order = Order { filed_by: tx.user_id, people, from, to, first_day, last_day }
    Created(view(state.file(edit tx, order), order)).respond()
  })
}

fn show(caller: SignedIn<Text>, request: Request, id: Str) -> OrderView {
  database.read(request, state => view(id, state.order(caller, id)))
}

data OrderList { orders: List<OrderView>, next: Text? }
OrderList is Json { writes_null = true }

fn list_of(page: store.Page<(Text, Order)>) -> OrderList {
  OrderList { orders: page.items.map(((id, order)) => view(id, order)), next: page.next }
}

fn list_own(caller: SignedIn<Text>, request: Request, paging: Paging) -> OrderList {
  database.read(request, state => list_of(state.own_orders(caller, paging)))
}
