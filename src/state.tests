// These tests break each rule in `State.rules` on purpose. The routes never do, so nothing else
// would notice if a rule were weakened or removed.
import server/members
import ./days { Days }
import ./envelope { Address, Person, Place }
import ./order { OtherName }
import ./samples {
  anns_order, decided, ended, house, march, old_move, on_street, other_name, spelled_order,
  with_old_keys,
}

// Returns whether the rules let `user_id` make this edit to a State that has only these orders,
// whose ids are "0", "1" and so on. Sam is a sorter, Cleo a clerk, and Pat the postmaster.
fn is_allowed(user_id: Str, orders: [Order], make_edit: fn(edit State)) -> Bool {
  role = match user_id {
    "sam" => Role.sorter
    "cleo" => Role.clerk
    "pat" => Role.postmaster
    else => Role.resident
  }

  var before = State {}
  for id, order in orders { before.orders.insert("{id}", order) }
  var after = copy before, tx = saved_state.fake_tx(user_id, Moment.epoch(), role.level)
  make_edit(edit after)
  saved_state.run_rules(before, after, edit tx)
  tx.broken_rule is none
}

fn may_replace(user_id: Str, earlier: Order, order: Order) -> Bool {
  is_allowed(user_id, [earlier], state => state.orders.put("0", order))
}

test "a new order is pending, and belongs to whoever filed it" {
  expect not is_allowed(
    "ann",
    [],
    state => state.orders.insert("new", decided(anns_order(), each(:verified, :rejected))),
  )
  expect is_allowed("ann", [], state => state.orders.insert("new", anns_order()))
  expect not is_allowed("bo", [], state => state.orders.insert("new", anns_order()))
  expect not may_file(each(decided(anns_order(), :pending), ended(anns_order(), [("ann lee", 15)])))
}

fn may_file(order: Order) -> Bool {
  is_allowed("ann", [], state => state.orders.insert("new", order))
}

fn lees(count: Size) -> List<Person> { List.filled_by(count, i => Person("Lee {i}")) }

test "a new order moves 1 to 50 different people to another address, for at least a day" {
  order = anns_order()
  expect may_file(Order { ..order, people: lees(each(1, 50)) })
  expect may_file(Order { ..order, days: Days { first: march(10), last: march(10) } })
  expect not may_file(
    each(
      Order { ..order, people: [] },
      Order { ..order, people: lees(51) },
      Order { ..order, people: [Person("Ann Lee"), Person("Cy Lee"), Person("ANN LEE")] },
      Order { ..order, to: Place(Address { street: "1, ELM ROAD", postcode: "ab12cd" }) },
      Order { ..order, days: Days { first: march(10), last: march(9) } },
    )
  )
}

fn initials(count: Size) -> List<OtherName> { List.filled_by(count, i => other_name("A{i} Lee")) }

fn lanes(count: Size) -> List<Place> { List.filled_by(count, i => on_street("{i} Elm Lane")) }

test "a new order's other names and streets are its own, all differ and aren't too many" {
  order = spelled_order()
  expect may_file(Order { ..order, other_names: initials(48), other_streets: lanes(10) })
  expect not may_file(
    each(
      Order { ..order, other_names: initials(49) },
      Order { ..order, other_names: [other_name("CY LEE")] },
      Order { ..order, other_names: [other_name("A. Lee"), other_name("A Lee")] },
      Order { ..order, other_names: [other_name("A. Lee", position: 1)] },
      Order { ..order, other_names: [other_name("A. Lee", position: 2)] },
      Order { ..order, other_streets: lanes(11) },
      Order { ..order, other_streets: [on_street("1 ELM ROAD")] },
      Order { ..order, other_streets: [on_street("2 ELM ROAD")] },
      Order { ..order, other_streets: [on_street("1 Elm Rd"), on_street("1 Elm Rd.")] },
      Order { ..order, other_streets: [Place(Address { ..house(1), postcode: "AB1 2CE" })] },
    )
  )
}

test "a new order's keys are those of its names and addresses" {
  order = anns_order()
  (cy, elsewhere) = (Person("Cy Lee").key, Place(house(3)).key)
  expect may_file(Order { ..order, people: [Person("ANN  LEE."), Person("Cy Lee")] })
  expect not may_file(
    each(
      Order { ..order, people: [Person("Ann Lee"), Person { name: "Di Lee", key: cy }] },
      Order { ..order, from: Place { ..order.from, key: elsewhere } },
      Order { ..order, to: Place { ..order.to, key: elsewhere } },
      Order {
        ..order,
        other_names: [
          OtherName { ..other_name("A. Lee"), name: Person { name: "A. Lee", key: cy } },
        ],
      },
      Order { ..order, other_streets: [Place { ..on_street("1 Elm Rd"), key: elsewhere }] },
    )
  )
}

// Whether the rules let `filer` add one to their `count` orders that have this status.
fn may_file_beside(filer: Str, count: Size, status: Status) -> Bool {
  order = Order { ..anns_order(), filed_by: filer }
  saved = List.filled(count, Order { ..order, status })
  is_allowed(filer, saved, state => state.orders.insert("new", order))
}

test "an account has at most 1,000 orders" {
  (filer, status) = each(("ann", Status.verified), ("sam", Status.pending))
  expect may_file_beside(filer, 999, status) and not may_file_beside(filer, 1_000, status)
}

test "the limit counts all of an account's own orders, and nobody else's" {
  status = each(Status.all)
  expect not may_file_beside(each("ann", "sam"), 1_000, status)
  orders = List.filled(1_000, Order { ..anns_order(), status })
  bos = Order { ..anns_order(), filed_by: "bo" }
  expect is_allowed("bo", orders, state => state.orders.insert("new", bos))
}

test "no resident files their way past 10 undecided orders" {
  undecided = each(Status.pending, Status.withdrawn)
  expect may_file_beside("ann", 9, undecided) and not may_file_beside("ann", 10, undecided)
  expect may_file_beside("ann", 10, each(:verified, :rejected))
  expect may_file_beside(each("sam", "cleo", "pat"), 10, undecided)

  // Nor can they file two in one change, though they can withdraw when they're over the limit.
  expect not is_allowed("ann", List.filled(9, anns_order()), state => {
    for id in ["one", "two"] { state.orders.insert(id, anns_order()) }
  })

  withdrawn = Order { ..anns_order(), status: :withdrawn }
  expect is_allowed("ann", List.filled(12, anns_order()), state => state.orders.put("0", withdrawn))
}

// Whether the rules let someone in this role remove an order whose filer's account is closed or
// not.
fn may_erase(role: Role, status: Status, is_closed_account: Bool) -> Bool {
  var tx = saved_state.fake_tx("someone", Moment.epoch(), role.level)
  filer = members.add_account(edit tx, "mal", members.no_password(), database).id
  if is_closed_account {
    members.disable(edit tx, filer, members.allowed_by_app(), database)
  }

  var before = State {}
  before.orders.insert("0", Order { ..anns_order(), filed_by: filer, status })
  var after = copy before
  after.orders.remove("0")
  saved_state.run_rules(before, after, edit tx)
  tx.broken_rule is none
}

test "only the postmaster removes an order, and only a closed account's undecided one" {
  expect not is_allowed("ann", [anns_order()], state => state.orders.remove("0"))
  undecided = each(Status.pending, Status.withdrawn)
  expect may_erase(:postmaster, undecided, true) and not may_erase(:postmaster, undecided, false)
  expect not may_erase(:postmaster, each(:verified, :rejected), true)
  expect not may_erase(each(:resident, :sorter, :clerk), undecided, true)
}

test "an order's terms never change" {
  order = anns_order()
  altered = each(
    Order { ..order, filed_by: "bo" },
    Order { ..order, people: [Person("Cy Lee")] },
    Order { ..order, other_names: [other_name("A. Lee")] },
    Order { ..order, from: Place(house(3)) },
    Order { ..order, other_streets: [on_street("1 Elm Rd")] },
    Order { ..order, to: Place(house(3)) },
    Order { ..order, days: Days { ..order.days, first: march(9) } },
    Order { ..order, days: Days { ..order.days, last: march(21) } },
  )
  expect not may_replace(each("ann", "cleo"), order, altered)
}

test "only its filer withdraws an order" {
  withdrawn = Order { ..anns_order(), status: :withdrawn }
  expect may_replace("ann", anns_order(), withdrawn)
  expect not may_replace(each("bo", "cleo"), anns_order(), withdrawn)
  expect not may_replace("ann", anns_order(), decided(anns_order(), :withdrawn))
}

test "only a clerk decides, in their own name, once, and not on their own order" {
  (order, status) = (anns_order(), each(Status.verified, Status.rejected))
  expect may_replace("cleo", order, decided(order, status))
  other = each("ann", "bo", "pat")
  expect not may_replace(other, order, decided(order, status, by: other))
  expect not may_replace("cleo", order, decided(order, status, by: "dev"))
  expect not may_replace("cleo", decided(order, status), order)
  expect not may_replace("cleo", decided(order, status, by: "dev"), decided(order, status))

  own = Order { ..order, filed_by: "cleo" }
  expect not may_replace("cleo", own, decided(own, status))
}

test "only its filer or a clerk ends an order, and its filer can't make it run longer" {
  order = decided(anns_order(), :verified)
  (allowed, other) = (each("ann", "cleo"), each("bo", "pat"))
  expect may_replace(
    allowed,
    ended(order, [("ann lee", 15)]),
    ended(order, [("ann lee", 14)], by: allowed),
  )
  expect not may_replace(other, order, ended(order, [("ann lee", 14)], by: other))
  expect not may_replace(
    "ann",
    ended(order, [("ann lee", 15)]),
    each(ended(order, [("ann lee", 16)]), order),
  )
}

test "nor can its filer make an other name run longer" {
  order = decided(spelled_order(), :verified)
  (early, late) = (ended(order, [("a lee", 14)]), ended(order, [("a lee", 15)]))
  expect may_replace("ann", late, early) and not may_replace("ann", early, each(late, order))
}

test "only a verified order is ended, and in the name of whoever ends it" {
  order = decided(anns_order(), :verified)
  expect not may_replace("ann", anns_order(), ended(anns_order(), [("ann lee", 14)]))
  expect not may_replace("ann", order, ended(order, [("ann lee", 14)], by: "cleo"))
  expect not may_replace(
    "cleo",
    ended(order, [("ann lee", 15)]),
    ended(order, [("ann lee", 14)], by: "ann"),
  )
}

test "only a clerk who didn't file an order undoes its ending" {
  order = decided(spelled_order(), :verified)
  earlier = ended(order, [("ann lee", 15), ("a lee", 12)])
  restored = each(order, ended(order, [("ann lee", 15)]), ended(order, [("a lee", 12)]))
  expect may_replace("cleo", earlier, restored)
  expect not may_replace(each("ann", "bo", "sam", "pat", ""), earlier, restored)
  expect not may_replace(
    "cleo",
    Order { ..earlier, filed_by: "cleo" },
    Order { ..restored, filed_by: "cleo" },
  )
}

test "undoing an ending only takes it back, and changes nothing else in a verified order" {
  order = decided(anns_order(), :verified)
  altered = each(
    ended(order, [("ann lee", 16)], by: "cleo"),
    ended(order, [("ann lee", 15)], by: "dev"),
    Order { ..order, days: Days { ..order.days, last: march(21) } },
    decided(order, :verified, by: "dev"),
  )
  expect not may_replace("cleo", ended(order, [("ann lee", 15)]), altered)
  expect not may_replace("cleo", ended(anns_order(), [("ann lee", 15)]), anns_order())
}

// ## New keys

fn old_state(orders: [Order]) -> State {
  var state = State { key_version: 0 }
  for id, order in orders { state.orders.insert("{id}", order) }
  state
}

test "a new version of the keys changes nothing but keys" {
  saved = with_old_keys(anns_order())
  expect not may_replace(each("", "ann", "cleo"), saved, anns_order())
  expect not is_allowed(each("ann", "cleo", "pat"), [], state => state.key_version += 1)
  for order in [
    anns_order(),
    decided(anns_order(), :verified),
    ended(anns_order(), [("ann lee", 15)]),
  ] {
    expect (order == anns_order()) == may_upgrade_to(saved, order)
  }

  adds = each(true, false)
  expect not is_allowed("", [saved], state => {
    if adds { state.orders.insert("new", anns_order()) } else { state.orders.remove("0") }
    state.key_version += 1
  })
}

fn may_upgrade_to(saved: Order, order: Order) -> Bool {
  is_allowed("", [saved], state => {
    state.orders.put("0", order)
    state.key_version += 1
  })
}

test "an upgrade keeps an order's filer, written names, addresses, days, status and decision" {
  order = decided(anns_order(), :verified)
  expect may_upgrade_to(with_old_keys(order), order)
  respelled = Place(Address { ..house(1), postcode: "ab1 2cd" })
  altered = each(
    Order { ..order, filed_by: "bo" },
    Order { ..order, people: [] },
    Order { ..order, people: [Person("ANN LEE")] },
    Order { ..order, people: [Person("Ann Lee"), Person("Cy Lee")] },
    Order { ..order, people: [Person { name: "Ann Lee", key: "cy lee" }] },
    Order { ..order, from: respelled },
    Order { ..order, to: Place(house(3)) },
    Order { ..order, to: Place { ..order.to, key: Place(house(3)).key } },
    Order { ..order, days: Days { ..order.days, first: march(9) } },
    Order { ..order, days: Days { ..order.days, last: march(19) } },
    Order { ..order, status: :rejected },
    decided(order, :verified, by: "dev"),
  )
  expect not may_upgrade_to(with_old_keys(order), altered)
}

test "an upgrade keeps each person's last day, or the earliest where names merge" {
  family = Order {
    ..decided(anns_order(), :verified),
    people: [Person("Ann Lee"), Person("ANN LEE"), Person("Cy Lee")],
  }

  last = each(9, 12)  // The order begins on the 10th, so the 9th cancels it.
  saved = with_old_keys(ended(family, [("Ann Lee", 15), ("ANN LEE", last)]))
  expect may_upgrade_to(saved, ended(family, [("ann lee", last)]))
  altered = each(
    ended(family, []),
    ended(family, [("ann lee", 15)]),
    ended(family, [("ann lee", last - 1)]),
    ended(family, [("ANN LEE", last)]),
    ended(family, [("ann lee", last), ("cy lee", last)]),
    ended(family, [("ann lee", last)], by: "cleo"),
  )
  expect not may_upgrade_to(saved, altered)
}

test "saved orders get today's keys, and keep their decisions and endings" {
  order = decided(anns_order(), each(Status.all))
  var state = old_state([ended(with_old_keys(order), [("Ann Lee", 15)])])
  state.rekey()
  expect state.orders.get("0") == ended(order, [("ann lee", 15)])
    and state.key_version == envelope.key_version
}

test "two spellings that become one person keep the earlier of their last days" {
  (first, second) = each((12, 15), (15, 12))
  order = with_old_keys(Order { ..anns_order(), people: [Person("Ann Lee"), Person("ANN LEE")] })
  saved = ended(order, [("Ann Lee", first), ("ANN LEE", second)])
  expect saved.rekeyed().days_for("ann lee").last == march(12)
}

test "new keys are refused if they'd make a loop or an overlap, and each one is reported" {
  var state = old_state([
    old_move("Ann Lee", "1 Elm Road", "2 Elm Road"),
    old_move("ANN LEE", "2 ELM ROAD", "1 ELM ROAD"),
    old_move("Ann Lee", "1 ELM ROAD", "3 Elm Road"),
    old_move("Cy Lee", "1 Elm Road", "1 ELM ROAD"),
    Order { ..old_move("Ann Lee", "2 Elm Road", "1 Elm Road"), status: :pending },
  ])

  report = [
    ReportLine { order_ids: ["1", "0"], day: march(10) },
    ReportLine { order_ids: ["2", "0"], day: march(10) },
    ReportLine { order_ids: ["3"], day: march(10) },
  ]
  expect state.rekey() fails UpgradeRefused { report }
}

test "an order that closes a loop for each of its people is reported with each" {
  family = Order {
    ..old_move("Ann Lee", "1 ELM ROAD", "2 ELM ROAD"),
    people: [Person("Ann Lee"), Person("Cy Lee")],
  }

  var state = old_state([
    old_move("Ann Lee", "2 Elm Road", "1 Elm Road"),
    old_move("Cy Lee", "2 Elm Road", "1 Elm Road"),
    with_old_keys(family),
  ])

  expect state.rekey() fails UpgradeRefused {
    report: [
      ReportLine { order_ids: ["2", "0"], day: march(10) },
      ReportLine { order_ids: ["2", "1"], day: march(10) },
    ],
  }
}

test "an upgrade keeps the other names and streets, whose they are and when they end" {
  order = ended(decided(spelled_order(), :verified), [("a lee", 12)])
  saved = ended(with_old_keys(order), [("A. Lee", 12)])
  expect saved.rekeyed() == order and may_upgrade_to(saved, order)
  altered = each(
    Order { ..order, other_names: [], endings: Map() },
    Order { ..order, other_names: [other_name("A LEE")] },
    Order { ..order, other_names: [other_name("A. Lee"), other_name("Ann Smith")] },
    Order { ..order, other_names: [other_name("A. Lee", position: 1)] },
    Order { ..order, other_names: [other_name("A. Lee", person: "Cy Lee")] },
    Order { ..order, other_names: saved.other_names, endings: saved.endings },
    Order { ..order, other_streets: [] },
    Order { ..order, other_streets: [on_street("1 ELM RD")] },
    Order { ..order, other_streets: saved.other_streets },
    ended(order, []),
    ended(order, [("a lee", 13)]),
    ended(order, [("a lee", 12), ("ann lee", 12)]),
  )
  expect not may_upgrade_to(saved, altered)
}

test "other names that become one keep the earlier of their last days" {
  (first, second) = each((12, 15), (15, 12))
  order = Order { ..spelled_order(), other_names: [other_name("A. Lee"), other_name("A LEE")] }
  upgraded = ended(with_old_keys(order), [("A. Lee", first), ("A LEE", second)]).rekeyed()
  expect upgraded == ended(order, [("a lee", 12)])
}

test "new keys are refused if an other name or street would make a conflict" {
  spelled = with_old_keys(decided(spelled_order(), :verified))
  other = each(
    old_move("A LEE", "1 Elm Road", "3 Elm Road"),
    old_move("Cy Lee", "1 ELM RD", "3 Elm Road"),
    old_move("Cy Lee", "2 Elm Road", "1 ELM RD"),
    with_old_keys(Order {
      ..old_move("Al Lee", "2 Elm Road", "1 Elm Rd"),
      other_names: [other_name("ANN LEE", "Al Lee")],
    }),
  )

  var state = old_state([spelled, other])
  expect state.rekey() fails UpgradeRefused {
    report: [ReportLine { order_ids: ["1", "0"], day: march(10) }],
  }
}

test "a name that an upgrade makes two people's is a conflict, unless it was cancelled" {
  cys = other_name(each("A LEE", "ANN LEE"), "Cy Lee", 1)
  pending = with_old_keys(Order { ..spelled_order(), other_names: [other_name("A. Lee"), cys] })
  var state = old_state([decided(pending, :verified)])
  expect state.rekey() fails UpgradeRefused {
    report: [ReportLine { order_ids: ["0"], day: march(10) }],
  }

  state = old_state([ended(decided(pending, :verified), [(cys.name.name, 9)]), pending])
  state.rekey()
  clerk = saved_state.fake_tx("cleo", Moment.epoch(), Role.clerk.level)
  state.orders.remove("0")
  expect state.verify(clerk, "1") fails routing.Conflict { kind: :overlap, order_ids: [], .. }
}

test "an order that was cancelled to let an upgrade through can't be restored" {
  cys = other_name("A LEE", "Cy Lee", 1)
  two_peoples = Order { ..spelled_order(), other_names: [other_name("A. Lee"), cys] }
  (order, name, kind) = each(
    (with_old_keys(decided(two_peoples, :verified)), Text("A LEE"), routing.ConflictKind.overlap),
    (old_move("Cy Lee", "1 Elm Road", "1 ELM ROAD"), Text("Cy Lee"), routing.ConflictKind.loop),
  )

  var state = old_state([ended(order, [(name, 9)])])
  state.rekey()
  clerk = saved_state.fake_tx("cleo", Moment.epoch(), Role.clerk.level)
  expect state.restore(clerk, "0", none) fails routing.Conflict { kind, order_ids: [], .. }
}
