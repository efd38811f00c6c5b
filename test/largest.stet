// Runs the built server on real sockets and files, with the largest order, the longest list and the
// longest chain that one account can have.
import exec
import json { Json }
import web
import ./harness {
  Address, Order, count_listed, enter, house, largest_order, longest, most_orders, other_street,
  set_role, start,
}

data Destination is Json { name: Text, deliver_to: Address, orders: List<Text> }

// Files the largest order. Its text is escaped, as some clients do, which takes 12 bytes a
// character.
fn file(resident: web.Client, from: Int, to: Int, people: Size) -> Text {
  order = largest_order(from, to, people)
  body = json.encode(order).replace("\u{20bb7}", `\ud842\udfb7`)
  filed = resident.post_json<Order>("/orders", body)
  if filed.people != order.people or filed.other_names != order.other_names {
    panic("the names were changed")
  }

  if filed.other_streets != order.other_streets { panic("the streets were changed") }
  filed.id
}

// Restores all 50 of an order's names, escaped likewise, and returns the reply's status.
fn restore_by_name(clerk: web.Client, id: Str) -> Int {
  names = json.object().put("people", List.filled_by(50, i => longest(i, 200))).finish()
  request = web.Request { method: "POST", body: :json(names.replace("\u{20bb7}", `\ud842\udfb7`)) }
  :response(reply) = clerk.send("/orders/{id}/restore", request) else panic("there was no reply")
  reply.status
}

fn look_up(clerk: web.Client) -> Destination {
  (name, at) = (longest(49, 200), Address { ..house(0), street: other_street(0, 9) })
  clerk.get_json<Destination>(
    "/destination?name={name}&street={at.street}&postcode={at.postcode}&day=2027-03-15"
  )
}

fn main() {
  var server = start()
  (_, postmaster) = enter("/login", "pat")
  (ann_id, ann) = enter("/join", "ann")
  (clerk_id, clerk) = enter("/join", "cleo")
  set_role(postmaster, ann_id, "sorter")  // Only staff can have so many pending orders.
  set_role(postmaster, clerk_id, "clerk")

  // The orders form a ring, so the last can't be verified. Those in its first half are for 50
  // people, and the rest take all of their mail as one person's.
  var ids = List<Text>()
  for from in 0..most_orders {
    ids.push(file(ann, from, (from + 1) % most_orders, if from < most_orders / 2 { 50 } else { 1 }))
  }

  if count_listed(ann, "orders") != most_orders or count_listed(clerk, "queue") != most_orders {
    panic("an order isn't listed")
  }

  closing = ids.pop() else panic("there are orders")
  for id in ids { _ = clerk.post_json<Order>("/orders/{id}/verify", `{}`) }
  refusal = clerk.send("/orders/{closing}/verify", web.Request { method: "POST" })
  if not (refusal is :response(reply) and reply.status == 409) { panic("the loop wasn't refused") }

  // The orders are really on the disk.
  _ = exec.stop(server, :kill, 0s)
  server = start()
  if look_up(clerk)
      != (Destination { name: longest(0, 200), deliver_to: house(most_orders - 1), orders: ids }) {
    panic("the chain wasn't followed to its end")
  }

  // Once the chain's last order is canceled, the ring's is checked along it for all 50 names.
  _ = ann.post_json<Order>("/orders/{ids[most_orders - 2]}/end", `{"last_day":"1999-12-31"}`)
  _ = clerk.post_json<Order>("/orders/{closing}/verify", `{}`)
  if look_up(clerk).deliver_to != house(most_orders - 2) { panic("the order didn't end") }

  // Restoring it would close the ring. An order in the middle is restored for each of 50 people.
  if restore_by_name(clerk, ids[most_orders - 2]) != 409 { panic("the ring was restored") }
  middle = ids[most_orders / 2 - 1]
  _ = ann.post_json<Order>("/orders/{middle}/end", `{"last_day":"1999-12-31"}`)
  if restore_by_name(clerk, middle) != 200 or look_up(clerk).deliver_to != house(most_orders - 2) {
    panic("the order wasn't restored")
  }

  // Another order leaves the address that this one leads to, so it's checked back along the chain.
  (_, bo) = enter("/join", "bo")
  for (from, to) in [(2_000, 2_001), (most_orders - 2, 2_000)] {
    _ = clerk.post_json<Order>("/orders/{file(bo, from, to, 1)}/verify", `{}`)
  }

  if look_up(clerk).deliver_to != house(2_001) { panic("the chains weren't joined") }

  if exec.stop(server, :term, 10s) is not :exited(0) { panic("the server didn't stop cleanly") }
}
