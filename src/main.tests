// How a scene starts the real server, and the scenes that try every route. Those for each subject
// are in src/scenes.
import server/access_test { Customer }
import server/request_search
import server/scenarios { anonymous, Reply, TestClient }
import server/two_worlds
import ./samples { house }
import ./scenes/helpers {
  aliases, delivered, elm, elm_rd, end, file, Filing, hire, lees_move_with_initial, log_in,
  postmaster, reject, restore, sign_up, verify, withdraw,
}

pub fn with_server(scene: fn()) { scenarios.run(main, settings: postmaster(), scene) }

// For a scene that saves data before the server's first start.
pub fn run_main() -> u8 { main() }

// ## Every route

// The tests below find each route by themselves. If one of them can't make a request work,
// send that route one here.
fn set_up_customer(name: Str) -> Customer {
  (owner, spare) = (sign_up(name), log_in(name))
  clerk = hire("{name}-clerk", "clerk")
  ids = [2, 3, 4, 5].map(to => file(owner, Filing {
    people: ["{name} Lee"],
    other_names: aliases("{name} Lee", ["{name} Smith"]),
    from: elm,
    other_streets: [elm_rd.street],
    to: house(to),
  }))

  expect reject(clerk, ids[0]).status() == 200 and verify(clerk, ids[1]).status() == 200
  expect withdraw(owner, ids[2]).status() == 200
  expect delivered(clerk, "{name} Lee", 1, 15) == 3
    and end(owner, ids[1], "2027-03-18").status() == 200
  Customer {
    people: [owner],
    staff: [log_in("pat"), clerk],
    staff_only: [
      "/accounts/*", "/queue", "/destination", "/orders/:id/verify", "/orders/:id/reject",
      "/orders/:id/restore",
    ],
    leavers: [(spare, spare.new_request("POST", "/logout", ""))],
  }
}

test "each route keeps residents apart" with scenarios {
  set_time_limit(5m)
  access_test.run(with_server, set_up_customer)
}

test "no sequence of requests breaks a rule" (seed: request_search.Seed) with scenarios {
  request_search.run(with_server, seed, set_up_customer)
}

// ## Privacy

// What becomes of an order.
type Fate = pending | verified | rejected | withdrawn | ended | ended_for_one | restored

fn meet(fate: Fate, filer: TestClient, clerk: TestClient, id: Str) -> Reply {
  if fate is :ended | :ended_for_one | :restored { expect verify(clerk, id).status() == 200 }
  if fate is :restored { expect end(filer, id, "2027-03-15").status() == 200 }
  reply = match fate {
    :pending => filer.get("/orders/{id}")
    :verified => verify(clerk, id)
    :rejected => reject(clerk, id)
    :withdrawn => withdraw(filer, id)
    :ended => end(filer, id, "2027-03-15")
    :ended_for_one => end(clerk, id, "2027-03-15", ["Ann Lee"])
    :restored => restore(clerk, id)
  }

  expect reply.status() == 200
  reply
}

test "no other resident can tell that Ann is moving, whatever becomes of her order" with scenarios {
  set_time_limit(5m)
  fate = each(Fate.all)
  [anns_move, back, elsewhere] = [(6, 7), (7, 6), (6, 8)].map(((from, to)) => Filing {
    ..lees_move_with_initial(),
    from: house(from),
    other_streets: ["{from} Elm Rd"],
    to: house(to),
  }) else panic("there are three")

  two_worlds.run(with_server, worlds => {
    (ann, bo) = (set_up_customer("ann").people[0], set_up_customer("bo").people[0])
    cleo = hire("cleo", "clerk")
    secret = worlds.secretly(owner: ann, outsiders: [bo, log_in("pat"), anonymous()], () => {
      meet(fate, ann, cleo, file(ann, anns_move))
    })

    // Bo has come by the order's id, and tries names that it does and doesn't have.
    id = secret.text_at("id")
    _ = [withdraw(bo, id), verify(bo, id), reject(bo, id), restore(bo, id)]
    _ = [
      end(bo, id, "2027-03-12"),
      end(bo, id, "2027-09-05"),
      end(bo, id, "2027-03-12", ["Ann Lee"]),
      end(bo, id, "2027-03-12", ["A. Lee"]),
      end(bo, id, "2027-03-12", ["Di Lee"]),
    ]

    // Bo guesses where she has gone, with orders that would be in conflict with hers or the same.
    for guess in [back, elsewhere, anns_move] { _ = withdraw(bo, file(bo, guess)) }
  })
}
