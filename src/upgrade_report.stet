// The report that a refused upgrade logs, which lists all the conflicts among verified orders whose
// keys it would have changed. No route uses it.
//
// `conflict` is no use for that. It stops at the first, and takes it that the orders which it
// searches have none.
part of routing

// Verified orders that are in conflict, and a day on which they are. They're two that overlap, one
// that overlaps itself, or those of a loop, listed round it. The latest id comes first.
//
// A `Conflict` is what keeps one order out, under one of its names. A line is the same for all of
// its orders and names, and has no name, since it's for the log.
pub data ReportLine { order_ids: List<Text>, day: Date }

// Leaves out the loops through the later order of each overlap. A letter then has just one way to
// go, so there can't be a loop for each choice of ways.
pub fn upgrade_report(orders: Orders) -> List<ReportLine> {
  claim lists_every_overlap(orders, result)

  overlapping = report_overlaps(orders)
  var rest = copy orders

  // allow(lost-edit): The copy is only for the search.
  for line in overlapping { rest.remove(line.order_ids[0]) }
  (overlapping + report_loops(rest)).sorted_by(line => line.order_ids)
}

fn verified_ids(orders: Orders) -> List<Text> {
  claim every id: Text { result.has(id) == (orders.row(id)?.status == :verified) }

  orders.all_with_key(it => it.status, Status.verified.name).keys()
}

// ## Overlaps

// Whether the list has each pair of orders that would take the same letter on some day.
spec fn lists_every_overlap(orders: Orders, found: [ReportLine]) -> Bool {
  every id: Text { lists_overlaps_of(orders, id, found) }
}

spec fn lists_overlaps_of(orders: Orders, id: Text, found: [ReportLine]) -> Bool {
  every other: Text, day: Date, letter: Label {
    if other < id and diverts(orders, id, day, letter) and diverts(orders, other, day, letter) {
      any line in found { line.order_ids == [id, other] }
    }
  }
}

fn report_overlaps(orders: Orders) -> List<ReportLine> {
  claim lists_every_overlap(orders, result)

  var found = List<ReportLine>()
  ids = verified_ids(orders)
  for done, id in ids {
    invariant every tried in ids[..done] { lists_overlaps_of(orders, tried, found) }

    found.append(report_overlaps_of(orders, id))
  }

  found
}

// The order's overlaps with those that have earlier ids, and with itself.
fn report_overlaps_of(orders: Orders, id: Text) -> List<ReportLine> {
  claim lists_overlaps_of(orders, id, result)

  order = orders.get(id) else panic("the index lists only stored orders")
  var found = List<ReportLine>()
  for other, day in sharing_letters(orders, order) {
    if other < id { found.push(ReportLine { order_ids: [id, other], day }) }
  }

  if order.names().filter_map(named => self_overlap(order, named.key)).first() is some(day) {
    found.push(ReportLine { order_ids: [id], day })
  }

  found
}

// The verified orders that take any of this one's letters, each with a day on which it does.
fn sharing_letters(orders: Orders, order: Order) -> Map<Text, Date> {
  claim every id: Text, day: Date, letter: Label {
    if sent_on(order, day, letter) is not none and diverts(orders, id, day, letter) {
      result.has(id)
    }
  }

  var found = Map<Text, Date>()
  (names, old_addresses) = (order.names(), order.old_addresses())
  for done, named in names {
    invariant every tried in names[..done], id: Text, day: Date, letter: Label {
      if letter.name == tried.key
          and sent_on(order, day, letter) is not none
          and diverts(orders, id, day, letter) {
        found.has(id)
      }
    }

    days = order.days_for(named.key)
    prove every day: Date {
      if covers(order, named.key, day) { days.has(day) }
    }

    add_takers(edit found, orders, named.key, old_addresses, days)
  }

  found
}

// Adds the orders that take this name from any of the addresses on any of the days.
fn add_takers(
  edit found: Map<Text, Date>,
  orders: Orders,
  name: Text,
  addresses: [Place],
  days: Days,
) {
  claim every id: Text {
    if (old found).has(id) { found.has(id) }
  }

  claim every from in addresses, id: Text, day: Date {
    if days.has(day) and diverts(orders, id, day, Label { name, address: from.key }) {
      found.has(id)
    }
  }

  for from in addresses {
    spec before = found
    legs = legs_from(orders, Label { name, address: from.key }, days)
    for added, leg in legs {
      invariant every id: Text {
        if before.has(id) { found.has(id) }
      }

      invariant every earlier in legs[..added] { found.has(earlier.order_id) }

      found[leg.order_id] = leg.days.first
    }
  }
}

// ## Loops
//
// A letter is followed from each order in turn, so a chain of 1,000 moves for 50 people takes up to
// 50 million steps. To keep those quick, each id, name and address is first given a number.

const every_day = Days {
  first: Date { year: 0, month: 1, day: 1 },
  last: Date { year: 9999, month: 12, day: 31 },
}

data NumberedLeg { order: Size, name: Size, address: Size, days: Days }

type Network {
  texts: Set<Text> = Set(),                                   // by their numbers
  first_legs: List<NumberedLeg> = [],                         // for each person in each order
  onward_legs: Map<(Size, Size), List<NumberedLeg>> = Map(),  // by a letter's name and address
  old_addresses: Map<Size, List<Size>> = Map(),               // by order
}

fn Network.new(orders: Orders) -> Network {
  var network = Network {}
  for id in verified_ids(orders) {
    order = orders.get(id) else panic("the index lists only stored orders")
    from = order.old_addresses().map(place => network.number(place.key))
    network.old_addresses[network.number(id)] = from

    // A letter with an other name goes on as one with the full name does, and on no more days.
    for person in order.people {
      next = Label { name: person.key, address: order.to.key }
      first = network.numbered(Leg { order_id: id, next, days: order.days_for(person.key) })
      network.first_legs.push(first)
      if network.onward_legs.has((first.name, first.address)) { continue }
      onward = legs_from(orders, next, every_day).map(leg => network.numbered(leg))
      network.onward_legs[(first.name, first.address)] = onward
    }
  }

  network
}

fn Network.number(edit self, text: Text) -> Size {
  @texts.add(text)
  @texts.position(text) else panic("it was just added")
}

fn Network.numbered(edit self, leg: Leg) -> NumberedLeg {
  NumberedLeg {
    order: @number(leg.order_id),
    name: @number(leg.next.name),
    address: @number(leg.next.address),
    days: leg.days,
  }
}

// `way` has the orders that have taken a letter so far, in turn. A loop counts once, whichever of
// its orders a letter starts at and whoever it's for, so `found` goes by its orders when sorted.
type Walk { way: Set<Size> = Set(), found: Map<List<Size>, (List<Size>, Date)> = Map() }

// Takes the leg, and each that follows, until the letter is back at one of the addresses in
// `home`.
// allow(may-not-terminate): A way uses each order at most once.
fn Walk.follow(edit self, network: Network, leg: NumberedLeg, home: [Size]) {
  if leg.days.is_empty() or not @way.add(leg.order) { return }
  if home.has(leg.address) {
    way = @way.keys()
    _ = @found.get_or_insert(way.sorted(), (way, leg.days.first))
  } else {
    for next in network.onward_legs[(leg.name, leg.address)] {
      @follow(network, NumberedLeg { ..next, days: next.days.shared_with(leg.days) }, home)
    }
  }

  @way.swap_remove(leg.order)
}

fn report_loops(orders: Orders) -> List<ReportLine> {
  network = Network(orders)
  var walk = Walk {}
  for leg in network.first_legs { walk.follow(network, leg, network.old_addresses[leg.order]) }

  walk.found.values().map(((way, day)) => {
    ids = way.map(order => copy network.texts.key_at(order))
    latest = ids.find_max_by(id => id) else panic("a loop has an order")
    ReportLine { order_ids: ids[latest..] + ids[..latest], day }
  })
}
