// Fills the built server's memory with the largest orders, and has the postmaster clear them.
import exec
import json
import web
import ./harness { Order, count_listed, enter, largest_order, most_orders, set_role, start }

// This has room for one account's 1,000 orders, and little more.
fn start_small() -> exec.Child { start([exec.EnvVar { name: "STET_MEMORY", value: "352M" }]) }

// Tries to file the largest order, and returns the reply's status. With an idempotency key, the
// reply is stored too.
fn file(filer: web.Client, number: Int) -> Int {
  request = web.Request {
    method: "POST",
    headers: [("idempotency-key", "key-{number}")],
    body: :json(json.encode(largest_order(1, 2))),
  }

  :response(reply) = filer.send("/orders", request) else panic("there was no reply")
  reply.status
}

// Makes a resident's account with as many pending orders as fit, as an earlier release allowed.
// Returns its id, and how many it has.
fn flood(postmaster: web.Client, name: Str) -> (Text, Int) {
  (id, filer) = enter("/join", name)
  set_role(postmaster, id, "sorter")
  var count = 0
  while count < most_orders and file(filer, count) == 201 { count += 1 }
  set_role(postmaster, id, "resident")
  (id, count)
}

fn main() {
  var server = start_small()
  (_, postmaster) = enter("/login", "pat")
  (_, ann) = enter("/join", "ann")
  (clerk_id, clerk) = enter("/join", "cleo")
  set_role(postmaster, clerk_id, "clerk")
  verified = ann.post_json<Order>("/orders", json.encode(largest_order(3, 4))).id
  _ = clerk.post_json<Order>("/orders/{verified}/verify", `{}`)

  (mal_id, mals) = flood(postmaster, "mal")
  if mals != most_orders { panic("only {mals} of Mal's orders fit") }
  (_, others) = flood(postmaster, "max")
  if file(ann, 0) != 507 { panic("the store isn't full") }

  (_, signed_in_again) = enter("/login", "pat")
  _ = signed_in_again.request("/accounts/{mal_id}/close", web.Request { method: "POST" })
  if file(ann, 0) != 201 { panic("Ann still can't file") }
  _ = ann.post_json<Order>("/orders/{verified}/end", `{"last_day":"2027-03-15"}`)

  // Mal's orders are really gone from the disk, and nobody else's are.
  _ = exec.stop(server, :kill, 0s)
  server = start_small()
  if count_listed(clerk, "queue") != others + 1 { panic("the wrong orders are in the queue") }

  if exec.stop(server, :term, 10s) is not :exited(0) { panic("the server didn't stop cleanly") }
}
