// Compares the stored orders with a slow, plain model that's written from the spec's words. It
// lists each person's forwarding on each single day, and calls none of the real code.
import random
import ./days { Days }
import ./envelope { Name }
import ./samples { anns_order, house, march }

// The world is small, so that orders often meet.
const houses = 4
const month_end = 5
const family: List<Name> = ["Ann Lee", "Cy Lee"]

data Forward { order_id: Text, name: Name, day: Int, from: Int, to: Int }

// Returns none if the letter is never delivered, or could go two ways.
fn deliver(model: [Forward], name: Str, addressed_to: Int, day: Int) -> Int? {
  var at = addressed_to
  for _ in 0..houses {
    ways = model.filter(way => way.name == name and way.day == day and way.from == at)
    if ways.is_empty() { return at }
    if ways.size > 1 { return none }
    at = ways[0].to
  }

  none
}

fn is_sound(model: [Forward]) -> Bool {
  model.all(way => deliver(model, way.name, way.from, way.day) is not none)
}

type World { state: State = State {}, model: List<Forward> = [], rng: random.Rng }

fn as_clerk() -> Tx {
  saved_state.fake_tx("cleo", Moment.epoch(), Role.clerk.level)
}

// Files a random order, and usually tries to verify it.
fn World.move(edit self, id: Text) {
  names = if @rng.below(3) == 0 { copy family } else { [family[@rng.below(2)]] }
  from = @rng.below(houses)
  to = (from + 1 + @rng.below(houses - 1)) % houses
  first = 1 + @rng.below(month_end)
  last = first + @rng.below(month_end - first + 1)
  @state.orders.insert(id, Order {
    ..anns_order(),
    people: names.map(name => Person(name)),
    from: Place(house(from)),
    to: Place(house(to)),
    days: Days { first: march(first), last: march(last) },
  })

  if @rng.below(5) == 0 { return }
  var wanted = copy @model
  for name in names {
    for day in first..=last { wanted.push(Forward { order_id: id, name, day, from, to }) }
  }

  if is_sound(wanted) {
    _ = @state.verify(as_clerk(), id)
    @model = wanted
  } else {
    expect @state.verify(as_clerk(), id) fails routing.Conflict { .. }
  }
}

// Ends a random order, on one of its days or just before, for one or all of its people.
fn World.end(edit self) {
  way = copy (@rng.choice(@model) else return)
  last = way.day - @rng.below(2)
  is_for_all = @rng.below(2) == 0
  only: List<Person>? = if is_for_all { none } else { some([Person(way.name)]) }
  _ = @state.end(as_clerk(), way.order_id, only, march(1).plus_days(last - 1) else panic("a date"))
  @model.retain(other => {
    not (other.order_id == way.order_id
      and (is_for_all or other.name == way.name)
      and other.day > last)
  })
}

fn World.expect_same_deliveries(self) {
  sorter = Actor { id: "sam", role: :sorter }
  for at in 0..houses {
    place = Place(house(at))
    for name in family {
      for day in 1..=month_end + 1 {
        expected = deliver(@model, name, at, day) else panic("the model is kept sound")
        expect @state.look_up(sorter, Person(name), place, march(day)).end.address
          == house(expected)
      }
    }
  }
}

test "just the sound orders are verified, and every letter goes where the model says" (seed: u64) {
  var world = World { rng: random.new(seed) }
  for step in 0..20 {
    if world.rng.below(5) == 0 { world.end() } else { world.move("{step}") }
    world.expect_same_deliveries()
  }
}
