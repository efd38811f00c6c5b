// How orders and conflicts are shown. Replies have types of their own, so that a field added to the
// stored Order isn't sent by accident.
import error
import json { Json }
import time { Date }
import server/http { Response }
import server/store
import ./envelope { Address, Name, Street }
import ./filing { StatedName }
import ./order { Order, OtherName, Reason, Status }
import ./routing { Conflict }

pub data OrderView is Json {
  id: Text,
  status: Status,
  filed_by: Text,
  people: List<Name>,
  other_names: List<StatedName>,
  from: Address,
  other_streets: List<Street>,
  to: Address,
  first_day: Date,
  last_day: Date,
  ended: List<EndingView>,
  decided_by: Text?,
  decided_at: Moment?,
  reason: Reason?,
}

fn stated(other: OtherName) -> StatedName {
  StatedName { name: other.name.name, person: other.person }
}

pub data EndingView { name: Name, last_day: Date, by: Text }

pub fn view(id: Str, order: Order) -> OrderView {
  // A clerk decides from this, so it shows the terms that would divert the mail.
  claim result.id == id
    and result.people == order.people.map(person => person.name)
    and result.other_names.map(other => (other.name, other.person))
      == order.other_names.map(other => (other.name.name, other.person))
    and (result.from, result.to) == (order.from.address, order.to.address)
    and result.other_streets == order.other_streets.map(other => other.address.street)
    and (result.first_day, result.last_day) == (order.days.first, order.days.last)

  OrderView {
    id,
    status: order.status,
    filed_by: order.filed_by,
    people: order.people.map(person => person.name),
    other_names: order.other_names.map(other => stated(other)),
    from: order.from.address,
    other_streets: order.other_streets.map(other => other.address.street),
    to: order.to.address,
    first_day: order.days.first,
    last_day: order.days.last,
    ended: order.names().filter_map(named => {
      ending = try order.ending_for(named.key)
      EndingView { name: named.name, last_day: ending.last_day, by: ending.by }
    }),
    decided_by: order.decision?.clerk,
    decided_at: order.decision?.at,
    reason: order.decision?.reason,
  }
}

pub data OrderList { orders: List<OrderView>, next: Text? }
pub OrderList is Json { writes_null = true }

pub fn list_of(page: store.Page<(Text, Order)>) -> OrderList {
  OrderList { orders: page.items.map(((id, order)) => view(id, order)), next: page.next }
}

// Makes a change that may bring an order into force, and replies with the order or its conflict.
pub fn order_or_conflict(id: Str, change: fn() -> Order fails error.Error | Conflict) -> Response {
  order = change() catch Conflict(conflict) { return explain(conflict) }
  http.json_of(200, view(id, order))
}

// The fields of any other error, and what a clerk needs to settle the conflict.
data ConflictView is Json {
  error: Text,
  message: Text,
  person: Name,
  day: Date,
  orders: List<Text>,
}

fn explain(conflict: Conflict) -> Response {
  Conflict { kind, person, day, order_ids } = conflict
  (code, message) = match kind {
    :overlap => ("overlap", "Another order already forwards this person's mail from that address.")
    :loop => ("loop", "This person's mail would go in a circle.")
  }

  body = ConflictView { error: code, message, person: person.name, day, orders: order_ids }
  http.json(409, json.encode(body))
}
