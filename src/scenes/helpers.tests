// What the scenes share, with one helper for each job. A scene runs the real server on a simulated
// network, disk and clock, and each file in this folder has the scenes for one subject.
//
// Ann, Bo and Mal are residents, Cleo, Dev and Eli clerks, Sam a sorter and Pat the postmaster.
import json { Json }
import server/scenarios { anonymous, as_user, power_loss, Reply, start, TestClient }
import /src/envelope { Address }
import /src/samples { house, march }

// ## The server

// The settings that give a postmaster this password. An empty one counts as left out.
pub fn postmaster(name: Str = "pat", password: Str = "pat password") -> List<Text> {
  ["POSTMASTER_NAME={name}", "POSTMASTER_PASSWORD={password}"]
}

// Cuts the power, which loses whatever wasn't synced, and starts the server again.
pub fn crash_and_restart() {
  power_loss()
  start([])
}

pub fn expect_refusal(reply: Reply, status: Int, code: Str) {
  expect reply.status() == status and reply.text_at("error") == code
}

// ## Accounts

pub fn try_joining(name: Str, password: Str = "a password") -> Reply {
  anonymous().post("/join", json.object().put("name", name).put("password", password).finish())
}

pub fn try_login(name: Str, password: Str) -> Reply {
  anonymous().post("/login", json.object().put("name", name).put("password", password).finish())
}

// This and `log_in` give Ann the password "ann password", and so on.
pub fn sign_up(name: Str) -> TestClient {
  as_user(name).with_login(try_joining(name, "{name} password"))
}

pub fn log_in(name: Str) -> TestClient {
  as_user(name).with_login(try_login(name, "{name} password"))
}

pub fn account_id(name: Str) -> Text { try_login(name, "{name} password").text_at("id") }

pub fn set_role(by: TestClient, account_id: Str, role: Str) -> Reply {
  by.put("/accounts/{account_id}/role", json.object().put("role", role).finish())
}

// Signs someone up, and has the postmaster give them a role.
pub fn hire(name: Str, role: Str) -> TestClient {
  client = sign_up(name)
  expect set_role(log_in("pat"), account_id(name), role).text_at("role") == role
  client
}

pub fn close(by: TestClient, id: Str) -> Reply { by.post("/accounts/{id}/close", "") }

// ## Orders to file

pub const elm = Address { street: "1 Elm Road", postcode: "AB1 2CD" }
pub const elm_rd = Address { street: "1 Elm Rd", postcode: "AB1 2CD" }
pub const quay = Address { street: "9 Quay Street", postcode: "EF3 4GH" }
pub const quay_st = Address { street: "9 Quay St", postcode: "EF3 4GH" }
pub const hill = Address { street: "5 Hill Lane", postcode: "JK5 6LM" }
pub const mill = Address { street: "7 Mill Way", postcode: "NP7 8QR" }

pub data Alias is Json { name: Text, person: Text }

pub fn aliases(person: Str, names: [Text]) -> List<Alias> {
  names.map(name => Alias { name, person })
}

// The body of an order. A list that's none is left out.
pub data Filing is Json {
  people: List<Text> = ["Ann Lee"],
  other_names: List<Alias>? = none,
  from: Address,
  other_streets: List<Text>? = none,
  to: Address,
  first_day: Text = "2027-03-01",
  last_day: Text = "2027-08-31",
}

// Ann and Cy's move from Elm to Quay, with two other names for Ann and "1 Elm Rd" for Elm.
pub fn lees_move() -> Filing {
  Filing {
    people: ["Ann Lee", "Cy Lee"],
    other_names: aliases("Ann Lee", ["A. Lee", "Ann Smith"]),
    from: elm,
    other_streets: [elm_rd.street],
    to: quay,
  }
}

// The same, with "A. Lee" as its only other spelling.
pub fn lees_move_with_initial() -> Filing {
  Filing { ..lees_move(), other_names: aliases("Ann Lee", ["A. Lee"]), other_streets: none }
}

// Ann Smith's mail for Elm becomes Ann Lee's at Quay, goes on to Hill, and comes back to Elm.
pub fn renaming_loop() -> [Filing; 3] {
  [
    Filing { people: ["Ann Smith"], from: elm, to: quay_st },
    Filing {
      people: ["Ann Lee"],
      other_names: aliases("ann lee", ["Ann Smith"]),
      from: quay,
      other_streets: [quay_st.street],
      to: hill,
    },
    Filing { people: ["Ann Lee"], from: hill, to: elm },
  ]
}

// ## Filing and listing

pub fn try_filing(filer: TestClient, order: Filing) -> Reply {
  filer.post("/orders", json.encode(order))
}

// Files an order, and returns its id.
pub fn file(filer: TestClient, order: Filing) -> Text { try_filing(filer, order).text_at("id") }

pub fn file_verified(filer: TestClient, clerk: TestClient, order: Filing) -> Text {
  id = file(filer, order)
  expect verify(clerk, id).status() == 200
  id
}

// Files an order with this retry key.
pub fn file_once(filer: TestClient, key: Int) -> Reply {
  try_filing(filer.with_header("idempotency-key", "key-{key}"), Filing { from: elm, to: quay })
}

// Tries to file that many orders, one after another, and returns each reply's status.
pub fn file_many(filer: TestClient, count: Size) -> List<Int> {
  List.filled_by(count, i => try_filing(filer, Filing { from: elm, to: house(i + 2) }).status())
}

// The ids on every page of a list.
pub fn listed(client: TestClient, list: Str) -> List<Text> {
  var ids = List<Text>(), cursor = ""
  loop {
    page = client.get("{list}?limit=2&cursor={cursor}")
    for at in 0..page.int_at("orders.size") { ids.push(page.text_at("orders.{at}.id")) }
    if page.json_at("next") == "null" { return ids }
    cursor = page.text_at("next")
  }
}

// ## Acting on an order

pub fn withdraw(by: TestClient, id: Str) -> Reply { by.post("/orders/{id}/withdraw", "") }

pub fn verify(clerk: TestClient, id: Str) -> Reply { clerk.post("/orders/{id}/verify", "") }

pub fn reject(clerk: TestClient, id: Str) -> Reply {
  clerk.post("/orders/{id}/reject", `{"reason":"No proof of address."}`)
}

// With no `names`, this ends the order for everyone.
pub fn end(by: TestClient, id: Str, last_day: Str, names: List<Text> = []) -> Reply {
  var body = json.object().put("last_day", last_day)
  if not names.is_empty() { body = body.put("people", names) }
  by.post("/orders/{id}/end", body.finish())
}

pub fn restore(by: TestClient, id: Str, names: List<Text> = []) -> Reply {
  var body = json.object()
  if not names.is_empty() { body = body.put("people", names) }
  by.post("/orders/{id}/restore", body.finish())
}

// One field of each item of an order's `ended`.
pub fn ended_column(order: Reply, field: Str) -> List<Text> {
  List.filled_by(order.int_at("ended.size"), at => order.text_at("ended.{at}.{field}"))
}

pub fn expect_conflict(refusal: Reply, code: Str, person: Str, orders: List<Text>) {
  expect_refusal(refusal, 409, code)
  expect refusal.text_at("person") == person and refusal.json_at("orders") == json.encode(orders)
}

// ## Lookups

pub fn look_up(sorter: TestClient, name: Str, at: Address, day: Str = "2027-04-01") -> Reply {
  place = "street={at.street.percent_encode()}&postcode={at.postcode.percent_encode()}"
  sorter.get("/destination?name={name.percent_encode()}&{place}&day={day}")
}

data Destination is Json { name: Text, deliver_to: Address, redirected: Bool, orders: List<Text> }

// The body of a lookup's reply, when these orders send the letter on.
pub fn sent(name: Str, deliver_to: Address, orders: [Text]) -> Text {
  json.encode(Destination { name, deliver_to, redirected: true, orders })
}

pub fn stays(sorter: TestClient, name: Str, at: Address, day: Str = "2027-04-01") -> Bool {
  unchanged = Destination { name, deliver_to: at, redirected: false, orders: [] }
  look_up(sorter, name, at, day).body == json.encode(unchanged)
}

// The number of the house that a letter for house `at` is delivered to, on that day in March.
pub fn delivered(sorter: TestClient, name: Str, at: Int, day: Int) -> Int {
  respelled = Address { ..house(at), postcode: "ab12cd" }
  street = look_up(sorter, name, respelled, "{march(day)}").text_at("deliver_to.street")
  street.trim_suffix(" Elm Road").to_int() else panic("every house is on Elm Road")
}
