// Runs the built server on real sockets and files, with the largest order, the longest list and the
// longest chain that one account can have.
import exec
import json { Json }
import settings
import web

const most_orders = 1_000

data Login is Json { name: Text, password: Text }
data Account is Json { id: Text, token: Text }
data Address is Json { street: Text, postcode: Text }

data NewOrder is Json {
  people: List<Text>,
  from: Address,
  to: Address,
  first_day: Text,
  last_day: Text,
}

data Order is Json { id: Text, status: Text, people: List<Text> }
data Orders is Json { orders: List<Order>, next: Text? }
data Destination is Json { deliver_to: Address, orders: List<Text> }

// Starts the server, and waits until it says that it's ready.
fn start() -> exec.Child {
  program = settings.program("PROGRAM") else panic("PROGRAM isn't set")
  options = exec.Start {
    output: :pipe,
    error: :inherit,
    overrides: exec.any_environment(),
    settings: [
      exec.EnvVar { name: "POSTMASTER_NAME", value: "pat" },
      exec.EnvVar { name: "POSTMASTER_PASSWORD", value: "a long password" },
    ],
  }

  :started(server) = exec.start(program, options) else panic("the server didn't start")
  if Exec.stream(server, :output)?.next() is none { panic("the server didn't start") }
  server
}

// Joins or logs in, and returns the account's id and a client that sends its token.
fn enter(path: Url, name: Str) -> (Text, web.Client) {
  url = settings.url("URL") else panic("URL isn't set")
  login = json.encode(Login { name, password: "a long password" })
  account = web.Client { site: web.site(url) }.post_json<Account>(path, login)
  (
    account.id,
    web.Client { site: web.site(url), auth: web.bearer_from_secret(copy account.token, url) },
  )
}

fn set_role(postmaster: web.Client, id: Str, role: Str) {
  body = json.object().put("role", role).finish()
  _ = postmaster.request("/accounts/{id}/role", web.Request { method: "PUT", body: :json(body) })
}

// Text of exactly `size` characters, nearly all of which take four bytes.
fn longest(number: Int, size: Int) -> Text { number.zero_pad(4) + "\u{20bb7}".repeat(size - 4) }

fn house(number: Int) -> Address {
  Address { street: longest(number, 200), postcode: longest(0, 20) }
}

// Files the largest order. Its text is escaped, as some clients do, which takes 12 bytes a
// character.
fn file(resident: web.Client, from: Int, to: Int) -> Text {
  people = List.filled_by(50, i => longest(i, 200))
  order = NewOrder {
    people,
    from: house(from),
    to: house(to),
    first_day: "2000-01-01",
    last_day: "9999-12-31",
  }

  body = json.encode(order).replace("\u{20bb7}", `\ud842\udfb7`)
  filed = resident.post_json<Order>("/orders", body)
  if filed.people != people { panic("the names were changed") }
  filed.id
}

fn count_listed(client: web.Client, list: Str) -> Int {
  var count = 0, cursor = ""
  loop {
    page = client.get_json<Orders>("/{list}?limit=200&cursor={cursor}")
    count += page.orders.size
    cursor = page.next else return count
  }
}

fn look_up(clerk: web.Client) -> Destination {
  (name, at) = (longest(49, 200), house(0))
  clerk.get_json<Destination>(
    "/destination?name={name}&street={at.street}&postcode={at.postcode}&day=2027-03-15"
  )
}

fn main() {
  var server = start()
  (_, postmaster) = enter("/login", "pat")
  (ann_id, ann) = enter("/join", "ann")
  (clerk_id, clerk) = enter("/join", "cleo")
  set_role(postmaster, ann_id, "sorter")  // Only staff can have so many pending orders.
  set_role(postmaster, clerk_id, "clerk")

  // The orders form a ring, so the last can't be verified.
  var ids = List<Text>()
  for from in 0..most_orders { ids.push(file(ann, from, (from + 1) % most_orders)) }
  if count_listed(ann, "orders") != most_orders or count_listed(clerk, "queue") != most_orders {
    panic("an order isn't listed")
  }

  closing = ids.pop() else panic("there are orders")
  for id in ids { _ = clerk.post_json<Order>("/orders/{id}/verify", `{}`) }
  refusal = clerk.send("/orders/{closing}/verify", web.Request { method: "POST" })
  if not (refusal is :response(reply) and reply.status == 409) { panic("the loop wasn't refused") }

  // The orders are really on the disk.
  _ = exec.stop(server, :kill, 0s)
  server = start()
  if look_up(clerk) != (Destination { deliver_to: house(most_orders - 1), orders: ids }) {
    panic("the chain wasn't followed to its end")
  }

  // Once the chain's last order is canceled, the ring's is checked along it for all 50 people.
  _ = ann.post_json<Order>("/orders/{ids[most_orders - 2]}/end", `{"last_day":"1999-12-31"}`)
  _ = clerk.post_json<Order>("/orders/{closing}/verify", `{}`)
  if look_up(clerk).deliver_to != house(most_orders - 2) { panic("the order didn't end") }

  if exec.stop(server, :term, 10s) is not :exited(0) { panic("the server didn't stop cleanly") }
}
