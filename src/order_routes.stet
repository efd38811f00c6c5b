// The routes for filing and handling orders.
import server/http { Body, Created, Request, Response, SignedIn }
import server/verbs { Verbs }
import ./filing { NewOrder }
import ./order_replies { list_of, order_or_conflict, OrderList, OrderView, view }
import ./order_requests {
  are_as_sent, EarlyEnd, must_be_empty, must_have_no_query, Rejection, Restoration, with_keys,
}
import ./state { database, Paging, reader, State }

pub fn add_routes(edit router: http.Router<Text>) {
  // The largest order fits, even if every character is escaped. Making its keys may take 100 ms.
  largest = http.Options { max_body: 300_000, cpu: 1s }
  router.with(largest, group => group.write("POST /orders", file))
  router.read("GET /orders", list_own)
  router.read("GET /orders/:id", show)
  router.write("POST /orders/:id/withdraw", withdraw)
  router.write("POST /orders/:id/end", end)
  router.read("GET /queue", list_pending)
  router.write("POST /orders/:id/reject", reject)

  // The search for a loop has to be in the change, and grows with the chains of everyone named.
  router.with(http.Options { cpu: 5s }, group => {
    group.write("POST /orders/:id/verify", verify)
    group.write("POST /orders/:id/restore", restore)
  })
}

fn file(caller: SignedIn<Text>, request: Request, new: NewOrder) -> Response {
  // The order is made inside the change, where the proof of `State.rules` can see its checks.
  database.write(request, caller, (state, tx) => {
    order = new.to_order(tx.user_id)
    Created(view(state.file(edit tx, order), order)).respond()
  })
}

fn show(caller: SignedIn<Text>, request: Request, id: Str) -> OrderView {
  database.read(request, state => view(id, state.order(reader(caller), id)))
}

fn list_own(caller: SignedIn<Text>, request: Request, paging: Paging) -> OrderList {
  database.read(request, state => list_of(state.own_orders(reader(caller), paging)))
}

fn list_pending(caller: SignedIn<Text>, request: Request, paging: Paging) -> OrderList {
  database.read(request, state => list_of(state.queue(reader(caller), paging)))
}

fn withdraw(caller: SignedIn<Text>, request: Request, id: Str, body: Body) -> Response {
  must_have_no_query(request)
  must_be_empty(body)
  database.write(request, caller, (state, tx) => {
    http.json_of(200, view(id, state.withdraw(tx, id)))
  })
}

fn verify(caller: SignedIn<Text>, request: Request, id: Str, body: Body) -> Response {
  must_have_no_query(request)
  must_be_empty(body)
  database.write(request, caller, (state, tx) => order_or_conflict(id, () => state.verify(tx, id)))
}

fn reject(caller: SignedIn<Text>, request: Request, id: Str, rejection: Rejection) -> Response {
  must_have_no_query(request)
  database.write(request, caller, (state, tx) => {
    http.json_of(200, view(id, state.reject(tx, id, rejection.reason)))
  })
}

fn end(caller: SignedIn<Text>, request: Request, id: Str, early: EarlyEnd) -> Response {
  claim before State.end(_, _, ended_id, names, last_day) {
    ended_id == id and last_day == early.last_day and are_as_sent(names, early.people)
  }

  must_have_no_query(request)
  only = with_keys(early.people)
  database.write(request, caller, (state, tx) => {
    http.json_of(200, view(id, state.end(tx, id, only, early.last_day)))
  })
}

fn restore(caller: SignedIn<Text>, request: Request, id: Str, asked: Restoration) -> Response {
  claim before State.restore(_, _, restored_id, names) {
    restored_id == id and are_as_sent(names, asked.people)
  }

  must_have_no_query(request)
  only = with_keys(asked.people)
  database.write(request, caller, (state, tx) => {
    order_or_conflict(id, () => state.restore(tx, id, only))
  })
}
