// Compares the stored orders with a slow, plain model that's written from the spec's words. It
// lists each name's forwarding on each single day, and calls none of the real code.
import random
import ./days { Days }
import ./envelope { Name }
import ./samples { anns_order, decided, endings, house, march, other_name, with_old_keys }

// The world is small, so that orders often meet.
const month_end = 5
const all_names: List<Name> = ["Ann Lee", "Cy Lee", "A. Lee", "Ann Smith"]

// On that day, mail for `name` at any of the houses in `from` goes on as `person`'s.
data Forward { order_id: Text, name: Name, person: Name, day: Int, from: List<Int>, to: Int }

// An ending was for this very name, and gave it `last` as its own day.
data Cut { order_id: Text, name: Name, last: Int }

data Delivery { name: Name, at: Int, order_ids: List<Text> }

// Returns none if the letter comes back to a house that it has left, or could go two ways.
fn deliver(model: [Forward], name: Name, addressed_to: Int, day: Int) -> Delivery? {
  var letter = Delivery { name, at: addressed_to, order_ids: [] }, left = List<Int>()
  while not left.has(letter.at) {
    ways =
      model.filter(way => way.name == letter.name and way.day == day and way.from.has(letter.at))
    if ways.is_empty() { return letter }
    if ways.size > 1 { return none }
    way = ways[0]
    left.extend(way.from)
    letter = Delivery { name: way.person, at: way.to, order_ids: letter.order_ids + [way.order_id] }
  }

  none
}

fn is_sound(model: [Forward]) -> Bool {
  model.all(way => way.from.all(from => deliver(model, way.name, from, way.day) is not none))
}

type World {
  houses: Size,
  names: List<Name>,
  has_spellings: Bool,
  state: State = State {},
  model: List<Forward> = [],
  ended: List<Forward> = [],  // what was verified, and has been taken out of the model
  cuts: List<Cut> = [],
  rng: random.Rng,
}

fn as_clerk() -> Tx {
  saved_state.fake_tx("cleo", Moment.epoch(), Role.clerk.level)
}

// A random pending order, and what it would forward.
fn World.draw(edit self, id: Text) -> (Order, List<Forward>) {
  var names = copy @names, houses = List.filled_by(@houses, number => Int(number))
  @rng.shuffle(edit names)
  @rng.shuffle(edit houses)
  people = names[..if @rng.below(3) == 0 { 2 } else { 1 }]
  (other_names, other_streets) = if @has_spellings {
    (@rng.below(3), @rng.below(2))
  } else {
    (0, 0)
  }

  others = names[people.size..][..other_names].map(name => (copy name, @rng.below(people.size)))
  (to, from) = (houses[0], copy houses[1..2 + other_streets])
  first = 1 + @rng.below(month_end)
  last = first + @rng.below(month_end - first + 1)
  order = Order {
    ..anns_order(),
    people: people.map(name => Person(name)),
    other_names: others.map(((name, position)) => other_name(name, people[position], position)),
    from: Place(house(from[0])),
    other_streets: from[1..].map(number => Place(house(number))),
    to: Place(house(to)),
    days: Days { first: march(first), last: march(last) },
  }

  var ways = List<Forward>()
  for day in first..=last {
    for name in people {
      ways.push(Forward { order_id: id, name, person: name, day, from, to })
    }

    for (name, position) in others {
      ways.push(Forward { order_id: id, name, person: people[position], day, from, to })
    }
  }

  (order, ways)
}

// Files a random order, and usually tries to verify it.
fn World.move(edit self, id: Text) {
  (order, ways) = @draw(id)
  @state.orders.insert(id, order)
  if @rng.below(5) == 0 { return }
  wanted = @model + ways
  if is_sound(wanted) {
    _ = @state.verify(as_clerk(), id)
    @model = wanted
  } else {
    expect @state.verify(as_clerk(), id) fails routing.Conflict { .. }
  }
}

// Tries to end a random order, on one of its days or just before, for one, two or all of its names.
// They may have stopped by then already.
fn World.end(edit self) {
  ways = @model + @ended
  way = copy (@rng.choice(ways) else return)
  last = way.day - @rng.below(2)
  last_day = march(1).plus_days(last - 1) else panic("a date")
  is_for_all = @rng.below(2) == 0
  names: List<Name> = if is_for_all {
    ways.filter(other => other.order_id == way.order_id).map(other => other.person)
  } else if @rng.below(4) == 0 {
    [way.name, way.person]
  } else {
    [way.name]
  }

  only: List<Person>? = if is_for_all { none } else { some(names.map(name => Person(name))) }
  earlier = @cuts.filter(cut => cut.order_id == way.order_id and cut.last < last)
  if names.all(name => earlier.any(cut => cut.name == name)) {
    expect @state.end(as_clerk(), way.order_id, only, last_day) fails error.Error {
      status: 409,
      ..,
    }

    return
  }

  _ = @state.end(as_clerk(), way.order_id, only, last_day)
  for name in names { @cuts.push(Cut { order_id: way.order_id, name, last }) }
  lost = @model.filter(other => {
    other.order_id == way.order_id
      and (names.has(other.name) or names.has(other.person))
      and other.day > last
  })

  @model.retain(other => not lost.has(other))
  @ended.extend(lost)
}

// Tries to restore a random order that was ended, for some or all of its names.
fn World.restore(edit self) {
  id = copy (@rng.choice(@ended) else return).order_id
  ways = (@model + @ended).filter(way => way.order_id == id)
  is_for_all = @rng.below(3) == 0
  var names = Set.of(ways.map(way => way.name)).keys()
  @rng.shuffle(edit names)
  if not is_for_all { names.truncate(1 + @rng.below(2)) }
  only: List<Person>? = if is_for_all { none } else { some(names.map(name => Person(name))) }

  cuts = @cuts.filter(cut => not (cut.order_id == id and names.has(cut.name)))
  back = @ended.filter(way => {
    way.order_id == id
      and (names.has(way.person) or @model.has(Forward { ..way, name: way.person }))
      and not cuts.any(cut => cut.order_id == id and cut.name == way.name and way.day > cut.last)
  })

  if is_sound(@model + back) {
    _ = @state.restore(as_clerk(), id, only)
    @model.extend(back)
    @ended.retain(way => not back.has(way))
    @cuts = cuts
  } else {
    expect @state.restore(as_clerk(), id, only) fails routing.Conflict { .. }
  }
}

fn World.expect_same_deliveries(self) {
  sorter = Actor { id: "sam", role: :sorter }
  addressees = @names.map(name => Person(name))
  for at in 0..@houses {
    place = Place(house(at))
    for addressee in addressees {
      for day in 1..=month_end + 1 {
        expected = deliver(@model, addressee.name, at, day) else panic("the model is kept sound")
        chain = @state.look_up(sorter, addressee, place, march(day))
        expect chain.end.address == house(expected.at)
        expect chain.name == expected.name and chain.order_ids == expected.order_ids
      }
    }
  }
}

fn World.run(edit self) {
  for step in 0..28 {
    match @rng.below(7) {
      0 | 1 => @end()
      2 => @restore()
      else => @move("{step}")
    }

    @expect_same_deliveries()
  }
}

test "just the sound orders are verified or restored, and letters go where the model says" (
  seed: u64,
) {
  var world = World {
    houses: 4,
    names: all_names[..2],
    has_spellings: false,
    rng: random.new(seed),
  }

  world.run()
}

// Any name may be a full one in one order and an other in the next, and so may any house.
test "the same holds of orders with other names and streets" (seed: u64) {
  var world = World { houses: 6, names: all_names, has_spellings: true, rng: random.new(seed) }
  world.run()
}

// ## Upgrades

// Some orders that are in conflict on that day, in the order of their ids.
data Trouble { order_ids: List<Text>, day: Date }

fn overlaps(model: [Forward]) -> List<Trouble> {
  model.flat_map(one => model.filter_map(other => {
    takes_the_same =
      one.name == other.name and one.day == other.day and one.from.any(from => other.from.has(from))
    if not (takes_the_same and one.order_id < other.order_id) { return none }
    Trouble { order_ids: [one.order_id, other.order_id], day: march(one.day) }
  }))
}

// Each way in which a letter that has come by `taken` gets back to its first order's old house,
// without using an order twice.
fn loops_after(model: [Forward], taken: [Forward]) -> List<Trouble> {
  (first, last) = (taken[0], taken[taken.size - 1])
  order_ids = taken.map(way => way.order_id).sorted()
  if first.from.has(last.to) { return [Trouble { order_ids, day: march(first.day) }] }
  model
    .filter(way => way.name == last.person and way.day == last.day and way.from.has(last.to))
    .filter(way => not order_ids.has(way.order_id))
    .flat_map(way => loops_after(model, taken + [way]))
}

fn loops(model: [Forward]) -> List<Trouble> { model.flat_map(way => loops_after(model, [way])) }

// Saves a random order with old keys, whatever it would be in conflict with. Most are verified, and
// some of those were ended for one name.
fn World.save_with_old_keys(edit self, id: Text) {
  (drawn, ways) = @draw(id)
  var order = with_old_keys(decided(drawn, if @rng.below(6) == 0 { :rejected } else { :verified }))
  if order.status is :verified { @model.extend(ways) }
  if @rng.below(3) == 0 and @rng.choice(ways) is some(cut) {
    order.endings = endings([(cut.name, cut.day)])
    @model.retain(way => {
      not (way.order_id == id and [way.name, way.person].has(cut.name) and way.day > cut.day)
    })
  }

  @state.orders.insert(id, order)
}

fn expect_every_conflict_listed(edit world: World) {
  for id in 0..2 + world.rng.below(12) { world.save_with_old_keys("{id}") }
  var report = List<ReportLine>()
  world.state.rekey() catch UpgradeRefused(refusal) { report = refusal.report }
  expect report.is_empty() == is_sound(world.model)

  listed = report.map(line => Trouble { order_ids: line.order_ids.sorted(), day: line.day })
  pairs = overlaps(world.model)
  real = pairs + loops(world.model)
  expect listed.all(trouble => real.has(trouble))

  // A loop through an overlapping order may wait for the next try.
  apart = world.model.filter(way => not pairs.any(pair => pair.order_ids.has(way.order_id)))
  expect Set.of(listed.map(trouble => trouble.order_ids)).size == listed.size
  for wanted in pairs + loops(apart) {
    expect listed.any(trouble => trouble.order_ids == wanted.order_ids)
  }
}

test "a refused upgrade lists every overlap and every loop once, and nothing else" (seed: u64) {
  for round in 0..20 {
    var world = World {
      houses: 3 + round % 4,
      names: all_names,
      has_spellings: round % 2 == 0,
      state: State { key_version: 0 },
      rng: random.new(seed +% u64(round)),
    }

    expect_every_conflict_listed(edit world)
  }
}
