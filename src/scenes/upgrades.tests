// Starting on data that an earlier release saved.
import io
import time { Date }
import server/members
import server/rules
import server/saved_state
import server/scenarios { anonymous, as_user, count_files_containing, run_command, start }
import server/store
import /src/days { Days }
import /src/envelope { Address, Person, Place }
import /src/main { run_main }
import /src/order { Decision, Ending, Order, Status }
import /src/roles { Role }
import /src/routing { Orders }
import /src/samples {
  anns_order, decided, ended, endings, house, march, old_move, spelled_order, with_old_keys,
}
import /src/state { database }
import ./helpers {
  crash_and_restart, delivered, elm, elm_rd, hire, log_in, look_up, postmaster, quay, restore, sent,
  stays, try_login,
}

// The data of a release that made its keys in another way.
type OldState { orders: Orders = store.Table(), key_version: Int = 0 }
OldState is store.Tables

OldState is saved_state.Stored {
  keeps_members = true
  fn rules(_before: OldState, _after: OldState, edit _tx: saved_state.Tx) {}
}

// Stands in for that release, unless there's saved data already. It let José join, too, and Pat was
// its postmaster.
fn save_as_old_release(orders: [Order], key_version: Int) {
  io.make_folders("data")
  if not io.list_names("data").is_empty() { return }

  old_database = saved_state.Database<OldState>.new()
  with saved_state.Store = old_database.open() {
    password = members.hash_password("an old password", old_database)
    old_database.change(rules.no_caller(), (old_state, tx) => {
      _ = members.add_account(edit tx, "jos\u{e9}", password, old_database)
      pat = members.add_account(edit tx, "pat", password, old_database).id
      members.set_role(edit tx, pat, Role.postmaster.level, members.allowed_by_app(), old_database)
      for id, order in orders { old_state.orders.insert("{id}", order) }
      old_state.key_version = key_version
    })

    old_database.close()
  }
}

// Runs the real server, whose first start finds these orders.
fn upgrade_from(orders: [Order], key_version: Int = 0) -> u8 {
  save_as_old_release(orders, key_version) catch e { panic("{e}") }
  run_main()
}

fn with_upgraded_server(orders: [Order], scene: fn()) {
  scenarios.run(() => upgrade_from(orders), settings: postmaster(), scene)
}

// ## Accounts

test "a saved account logs in, though its name could no longer join" with scenarios {
  with_upgraded_server([], () => {
    reply = anonymous().post("/login", "name=jos%C3%A9&password=an+old+password", :form)
    expect reply.status() == 200 and reply.text_at("name") == "jos\u{e9}"
    expect as_user("jose").with_login(reply).get("/orders").status() == 200
  })
}

test "the first start replaces a password that the last release saved" with scenarios {
  with_upgraded_server([], () => {
    expect try_login("pat", "an old password").status() == 401
    expect log_in("pat").get("/accounts").status() == 200
  })
}

test "a weak password stops the start before anything is upgraded" with scenarios {
  scenarios.run(
    () => upgrade_from([old_move("ANN LEE", "1 Elm Road", "2 Elm Road")]),
    autostart: false,
    () => {
      expect run_command(postmaster("pat", "short").join(" ")).exit_code == 2
      expect count_files_containing("ANN LEE") > 0 and count_files_containing("ann lee") == 0
      start([])
      expect count_files_containing("ann lee") > 0
        and try_login("pat", "an old password").status() == 200
    },
  )
}

// ## Orders with old keys

test "orders that were saved with other keys still divert mail after an upgrade" with scenarios {
  orders = [
    old_move("Ann Lee", "1 Elm Road", "2 ELM ROAD"),
    old_move("ANN LEE", "2 Elm Road", "3 Elm Road"),
  ]

  with_upgraded_server(orders, () => {
    sam = hire("sam", "sorter")
    expect delivered(sam, "Ann Lee", 1, 15) == 3
    crash_and_restart()
    expect delivered(sam, "Ann Lee", 1, 15) == 3
  })
}

test "an order with the last release's keys takes mail under a look-alike" with scenarios {
  order = Order {
    ..decided(anns_order(), :verified),
    people: [Person { name: "Ann O\u{2bd}Neil", key: "ann o\u{2bd}neil" }],
    from: Place {
      address: Address { street: "本町１ー２", postcode: "１５１ー００７１" },
      key: "本町1ー2,151ー0071",
    },
  }

  scenarios.run(() => upgrade_from([order], key_version: 4), settings: postmaster(), () => {
    at = Address { street: "本町1-2", postcode: "151-0071" }
    expect look_up(hire("sam", "sorter"), "Ann O'Neil", at, "2027-03-15").json_at("orders")
      == `["0"]`
  })
}

// Ann and Cy's verified order, with old keys, that was ended for Ann alone.
fn ended_for_ann(last: Int) -> Order {
  both = Order { ..decided(anns_order(), :verified), people: [Person("Ann Lee"), Person("Cy Lee")] }
  ended(with_old_keys(both), [("Ann Lee", last)])
}

test "after an upgrade, an ending for one person still leaves the others forwarded" with scenarios {
  with_upgraded_server([ended_for_ann(15)], () => {
    sam = hire("sam", "sorter")
    expect [15, 16].map(day => delivered(sam, "Ann Lee", 1, day)) == [2, 1]
    expect [15, 16].map(day => delivered(sam, "Cy Lee", 1, day)) == [2, 2]
  })
}

test "after an upgrade, a cancelled order still diverts nothing" with scenarios {
  cancelled = ended(old_move("Ann Lee", "1 Elm Road", "2 Elm Road"), [("Ann Lee", 9)])
  with_upgraded_server([cancelled], () => {
    expect delivered(hire("sam", "sorter"), "Ann Lee", 1, 10) == 1
  })
}

test "an order that was ended before an upgrade can be restored" with scenarios {
  with_upgraded_server([ended_for_ann(9)], () => {
    cleo = hire("cleo", "clerk")
    expect restore(cleo, "0", ["ANN LEE"]).json_at("ended") == "[]"
    expect delivered(cleo, "Ann Lee", 1, 10) == 2
  })
}

test "after an upgrade, other names and streets still divert mail until they end" with scenarios {
  order = ended(with_old_keys(decided(spelled_order(), :verified)), [("A. Lee", 15)])
  with_upgraded_server([order], () => {
    sam = hire("sam", "sorter")
    expect look_up(sam, "A LEE", elm_rd, "2027-03-15").body == sent("Ann Lee", house(2), ["0"])
    expect stays(sam, "A LEE", elm_rd, "2027-03-16")
    expect look_up(sam, "ANN LEE", elm_rd, "2027-03-16").body == sent("Ann Lee", house(2), ["0"])
  })
}

// ## Orders from before other names and streets

// The data of the last release that had no other names or streets.
data PlainOrder {
  filed_by: Text,
  people: List<Person>,
  from: Place,
  to: Place,
  days: Days,
  status: Status,
  decision: Decision?,
  endings: Map<Text, Ending>,
}

type PlainState { orders: store.Table<Text, PlainOrder> = store.Table(), key_version: Int = 4 }
PlainState is store.Tables

PlainState is saved_state.Stored {
  keeps_members = true
  fn rules(_before: PlainState, _after: PlainState, edit _tx: saved_state.Tx) {}
}

fn save_as_plain_release(order: PlainOrder) {
  io.make_folders("data")
  old_database = saved_state.Database<PlainState>.new()
  with saved_state.Store = old_database.open() {
    old_database.change(rules.no_caller(), (old_state, _) => old_state.orders.insert("0", order))
    old_database.close()
  }
}

test "an order that was saved without the lists keeps its answers, and its people stay apart"
    with scenarios {
  order = PlainOrder {
    filed_by: "ann",
    people: [Person("Ann Lee"), Person("A. Lee")],
    from: Place(elm),
    to: Place(quay),
    days: Days { first: march(1), last: Date { year: 2027, month: 8, day: 31 } },
    status: :verified,
    decision: Decision { clerk: "cleo", at: Moment.epoch() },
    endings: endings([("ann lee", 15)]),
  }

  scenarios.run(
    () => {
      save_as_plain_release(order) catch e { panic("{e}") }
      run_main()
    },
    settings: postmaster(),
    () => {
      cleo = hire("cleo", "clerk")
      shown = cleo.get("/orders/0")
      expect shown.json_at("other_names") == "[]" and shown.json_at("other_streets") == "[]"
      expect shown.json_at("ended") == `[{"name":"Ann Lee","last_day":"2027-03-15","by":"ann"}]`
      expect look_up(cleo, "A. Lee", elm).body == sent("A. Lee", quay, ["0"])
        and stays(cleo, "Ann Lee", elm)
    },
  )
}

// ## A refused upgrade

test "an upgrade whose keys would make a loop stops, and leaves the data as it was" with scenarios {
  orders = [
    old_move("Ann Lee", "1 Elm Road", "2 Elm Road"),
    old_move("Ann Lee", "2 ELM ROAD", "1 ELM ROAD"),
  ]

  // If the first attempt saved anything, the second would find no conflict.
  scenarios.run(() => upgrade_from(orders), autostart: false, () => {
    for _ in 0..2 {
      attempt = run_command("")
      expect attempt.exit_code == 1 and attempt.stderr.contains("1 and 0 on 2027-03-10")
      expect not attempt.stderr.lower_ascii().contains(each("ann lee", "elm road"))
    }
  })
}

// Stands in for the last release, by ending orders without upgrading their keys. It has no caller,
// so it can cancel only those that nobody filed.
fn cancel_in_old_release(ids: [Int]) {
  with saved_state.Store = database.open() {
    database.change(rules.no_caller(), (saved, tx) => {
      for id in ids { _ = saved.end(tx, "{id}", none, march(9)) }
    })

    database.close()
  }
}

// Expects the upgrade to log just these conflicts and change nothing, not even the password that it
// was given, and then to go through once the orders in `to_cancel` are cancelled.
fn expect_one_refusal(orders: [Order], conflicts: [List<Int>], to_cancel: [Int]) {
  scenarios.run(
    () => upgrade_from(orders.map(order => Order { ..order, filed_by: "" })),
    autostart: false,
    other_programs: _ => {
      cancel_in_old_release(to_cancel) catch e { panic("{e}") }
      0
    },
    () => {
      attempt = run_command(postmaster("pat", "unheard-of").join(" "))
      expect attempt.exit_code == 1 and attempt.stderr.count(" on 2027-03-10") == conflicts.size
      for ids in conflicts {
        expect attempt.stderr.contains(" {ids.map(id => "{id}").join(" and ")} on 2027-03-10")
      }

      expect attempt.stderr.contains(" {conflicts.size} conflict")
      expect run_command("", program: "last_release").exit_code == 0
      start([])
      expect try_login("pat", "an old password").status() == 200
    },
  )
}

test "a refused upgrade logs all of 200 loops" with scenarios {
  orders = List.filled_by(400, i => match i % 2 {
    0 => old_move("Ann {i / 2}", "1 Elm Road", "本町１ー２ー３")
    else => old_move("Ann {i / 2}", "本町1-2-3", "1 Elm Road")
  })

  loops = List.filled_by(200, i => List.filled_by(2, at => 2 * i + 1 - at))
  expect_one_refusal(orders, loops, loops.map(ids => ids[0]))
}

test "a refused upgrade logs both of the orders that a third overlaps" with scenarios {
  shared = Order {
    ..old_move("Ann Lee", "本町１ー２ー３", "5 Hill Lane"),
    people: [Person("Ann Lee"), Person("Cy Lee")],
  }

  orders = [
    old_move("Ann Lee", "本町1-2-3", "9 Quay Street"),
    old_move("Cy Lee", "本町1-2-3", "9 Quay Street"),
    with_old_keys(shared),
  ]

  expect_one_refusal(orders, [[2, 0], [2, 1]], [0, 1])
}

test "a refused upgrade logs every order of a long loop" with scenarios {
  orders = List.filled_by(200, i => old_move("Ann Lee", "{i} Elm Road", "{(i + 1) % 200} ELM ROAD"))
  expect_one_refusal(orders, [List.filled_by(200, at => (99 + at) % 200)], [7])
}
