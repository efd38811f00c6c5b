// These tests run the real server on a simulated network, disk and clock.
import json
import server/access_test { Customer }
import server/request_search
import server/scenarios { TestClient, anonymous, as_user }
import ./samples { house, march }

fn with_server(scene: fn()) { scenarios.run(main, scene) }

fn sign_up(name: Str) -> TestClient {
  as_user(name).with_login(anonymous().post("/join", "name={name}&password={name}+password", :form))
}

fn log_in(name: Str) -> TestClient {
  as_user(name)
    .with_login(anonymous().post("/login", "name={name}&password={name}+password", :form))
}

// The body of an order between two houses, for some days in March.
fn move(people: List<Text>, from: Int, to: Int, first: Int = 10, last: Int = 20) -> Text {
  json.object()
    .put("people", people)
    .put("from", house(from))
    .put("to", house(to))
    .put("first_day", march(first))
    .put("last_day", march(last))
    .finish()
}

// ## Filing

test "a resident files an order, which is pending" with scenarios {
  with_server(() => {
    filed = sign_up("ann").post("/orders", move(["Ann Lee", "Cy Lee"], 1, 2))
    expect filed.status() == 201 and filed.text_at("status") == "pending"
    expect filed.int_at("people.size") == 2
    expect filed.text_at("from.street") == "1 Elm Road"
      and filed.text_at("to.street") == "2 Elm Road"
    expect filed.text_at("first_day") == "2027-03-10" and filed.text_at("last_day") == "2027-03-20"
    expect anonymous().post("/orders", move(["Ann Lee"], 1, 2)).status() == 401
  })
}

test "an order that makes no sense is refused" with scenarios {
  with_server(() => {
    ann = sign_up("ann")
    expect ann.post("/orders", move(["Ann Lee"], 1, 1)).text_at("error") == "same_address"
    expect ann.post("/orders", move(["Ann Lee"], 1, 2, 11, 10)).text_at("error") == "dates_reversed"
    expect ann.post("/orders", move(["Ann Lee"], 1, 2, 10, 10)).status() == 201
    expect ann.post("/orders", move([], 1, 2)).status() == 400
    expect ann.post("/orders", move([" "], 1, 2)).status() == 400
    expect ann.post("/orders", move(List.filled_by(51, i => "Lee {i}"), 1, 2)).status() == 400
    expect ann.post("/orders", move(["Ann Lee"], 1, 2).replace("03-10", "02-30")).status() == 400
  })
}

// ## Every route

// The tests below find each route by themselves. If one of them can't make a request work,
// send that route one here.
fn set_up_customer(name: Str) -> Customer {
  (owner, spare) = (sign_up(name), log_in(name))
  expect owner.post("/orders", move(["{name} Lee"], 1, 2)).status() == 201
  Customer { people: [owner], leavers: [(spare, spare.new_request("POST", "/logout", ""))] }
}

test "each route keeps residents apart" with scenarios {
  set_time_limit(5m)
  access_test.run(with_server, set_up_customer)
}

test "no sequence of requests breaks a rule" (seed: request_search.Seed) with scenarios {
  request_search.run(with_server, seed, set_up_customer)
}
