import ./samples { anns_order, decided, ended, house, march, other_name }

// An order between two houses, for some days in March. Its other names are the first person's, and
// its other streets are those of more houses.
fn pending(
  from: Int,
  to: Int,
  first: Int,
  last: Int,
  people: List<Text> = ["Ann Lee"],
  other_names: List<Text> = [],
  other_streets: List<Int> = [],
) -> Order {
  Order {
    ..anns_order(),
    people: people.map(name => Person(name)),
    other_names: other_names.map(name => other_name(name, people[0])),
    from: Place(house(from)),
    other_streets: other_streets.map(number => Place(house(number))),
    to: Place(house(to)),
    days: Days { first: march(first), last: march(last) },
  }
}

// A table of these orders, all verified, whose ids are "0", "1" and so on.
fn verified(list: [Order]) -> Orders {
  var orders: Orders = store.Table()
  for id, order in list { orders.insert("{id}", decided(order, :verified)) }
  orders
}

test "a loop on a single day is a conflict, and going back the day after isn't" {
  orders = verified([pending(1, 2, 10, 20)])
  expect conflict(orders, pending(2, 1, 20, 30))
    == Conflict { kind: :loop, person: Person("Ann Lee"), day: march(20), order_ids: ["0"] }
  expect conflict(orders, pending(2, 1, 1, 10))?.day == march(10)
  expect conflict(orders, pending(2, 1, 21, 30)) is none
  expect conflict(orders, pending(2, 1, 1, 9)) is none
}

test "a loop needs one day that all of its orders share" {
  expect conflict(verified([pending(1, 2, 1, 10), pending(2, 3, 11, 20)]), pending(3, 1, 1, 31))
    is none

  // Mail for house 2 goes to house 4 at first, and only later on round the loop.
  orders = verified([pending(1, 2, 1, 15), pending(2, 4, 1, 14), pending(2, 3, 15, 20)])
  expect conflict(orders, pending(3, 1, 1, 31))
    == Conflict { kind: :loop, person: Person("Ann Lee"), day: march(15), order_ids: ["0", "2"] }
}

test "two people may swap homes, but a loop for any one of a family is a conflict" {
  orders = verified([pending(1, 2, 10, 20)])
  expect conflict(orders, pending(2, 1, 10, 20, ["Cy Lee"])) is none
  expect conflict(orders, pending(2, 1, 10, 20, ["Cy Lee", "ANN LEE"]))?.person.name == "ANN LEE"
}

test "only one order at a time takes a person's mail from an address" {
  orders = verified([pending(1, 2, 10, 20)])
  expect conflict(orders, pending(1, each(2, 3), 20, 30))
    == Conflict { kind: :overlap, person: Person("Ann Lee"), day: march(20), order_ids: ["0"] }
  expect conflict(orders, pending(1, 3, 21, 30)) is none
  expect conflict(orders, pending(1, 3, 10, 20, ["Cy Lee"])) is none
  expect conflict(orders, pending(3, 2, 10, 20)) is none
}

test "an order that isn't verified is in nobody's way" {
  var orders = verified([])
  orders.insert("0", Order {
    ..pending(1, 2, 10, 20),
    status: each(:pending, :rejected, :withdrawn),
  })

  expect conflict(orders, each(pending(2, 1, 10, 20), pending(1, 3, 10, 20))) is none
}

test "a loop is found however far off its day is" {
  (dawn, doom) = (Date.of(1, 1, 1) else panic("a date"), Date.of(9999, 12, 31) else panic("a date"))
  orders = verified([Order { ..pending(1, 2, 1, 1), days: Days { first: doom, last: doom } }])
  back = Order { ..pending(2, 1, 1, 1), days: Days { first: dawn, last: doom } }
  expect conflict(orders, back)?.day == doom
}

test "orders overlap by any spelling of either's old address" {
  orders = verified([pending(1, 2, 10, 20, other_streets: [11, 12])])
  order = each(pending(12, 3, 20, 30), pending(5, 3, 20, 30, other_streets: [6, each(1, 11)]))
  expect conflict(orders, order)
    == Conflict { kind: :overlap, person: Person("Ann Lee"), day: march(20), order_ids: ["0"] }
  expect conflict(orders, pending(5, 3, 10, 20, other_streets: [6])) is none
}

test "a loop comes back to any spelling of an old address" {
  (away, back) = (pending(1, 2, 10, 20, other_streets: [11]), pending(2, 11, 20, 30))
  (first, second) = each((away, back), (back, away))
  expect conflict(verified([first]), second)
    == Conflict { kind: :loop, person: Person("Ann Lee"), day: march(20), order_ids: ["0"] }
}

test "an order that the index finds by another key's hash takes nothing" {
  (order, letter) = (anns_order(), Label { name: "ann lee", address: Place(house(1)).key })
  expect leg_of("0", order, letter, order.days) is not none
  other = each(Label { ..letter, name: "cy lee" }, Label { ..letter, address: "elsewhere" })
  expect leg_of("0", order, other, order.days) is none
}

test "orders overlap by any of their names, and the conflict has this order's" {
  orders = verified([pending(1, 2, 10, 20, other_names: ["A. Lee"])])
  name = each(Text("A LEE"), "ANN LEE")
  order =
    each(pending(1, 3, 20, 30, [name]), pending(1, 3, 20, 30, ["Al Lee"], other_names: [name]))
  expect conflict(orders, order)
    == Conflict { kind: :overlap, person: Person(name), day: march(20), order_ids: ["0"] }
  expect conflict(orders, pending(2, 3, 10, 20, ["Al Lee"], other_names: ["A. Lee"])) is none
}

// Ann Smith's mail for house 1 becomes Ann Lee's at house 2, and comes back to a spelling of
// house 1.
fn renaming_loop() -> List<Order> {
  [
    pending(1, 2, 1, 20, ["Ann Smith"], other_streets: [11]),
    pending(2, 3, 10, 31, other_names: ["Ann Smith"]),
    pending(3, 4, 5, 31),
    pending(4, 11, 1, 25),
  ]
}

test "a loop under two names is found wherever the order falls along it" {
  (ring, at) = (renaming_loop(), each(0..4))
  others = verified(ring[at + 1..] + ring[..at])
  person = Person(if at < 2 { "Ann Smith" } else { "Ann Lee" })
  expect conflict(others, ring[at])
    == Conflict { kind: :loop, person, day: march(10), order_ids: ["0", "1", "2"] }
}

test "such a loop needs a day on which the other name still runs" {
  (at, last) = (each(0..4), each(9, 10))
  var ring = renaming_loop()
  ring[1] = ended(ring[1], [(each(Text("ann smith"), "ann lee"), last)])
  expect (conflict(verified(ring[at + 1..] + ring[..at]), ring[at]) is none) == (last == 9)
}

test "a letter hasn't left an address that only another letter on the same way has" {
  orders = verified([pending(1, 2, 10, 20, ["Ann Smith"]), pending(5, 3, 10, 20, ["Cy Lee"])])
  onward = pending(2, 5, 10, 20, ["Ann Lee", "Cy Lee"], other_names: ["Ann Smith"])
  expect conflict(orders, onward) is none
  expect conflict(orders, pending(2, 1, 10, 20, ["Cy Lee", "Ann Lee"], other_names: ["C. Lee"]))
    is none
}

test "spellings that an upgrade has made the same don't multiply the search" {
  chain = List.filled_by(
    60,
    at => pending(at, at + 1, 10, 20, other_names: ["ANN LEE"], other_streets: [at]),
  )
  orders = verified(chain + [pending(99, 100, 10, 20, ["Cy Lee"])])
  expect conflict(orders, pending(60, 99, 10, 20)) is none
}
