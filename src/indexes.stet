// The indexes of the stored orders.
part of routing

pub data OrderIndexes {
  filer: store.Index<Text>,
  undecided: store.Index<Text>,  // by filer
  status: store.Index<Text>,
  leaving: store.Index<(u64, u64)>,   // by the hashes of each name and each old address
  left: store.Index<u64>,             // by the hash of each old address
  arriving: store.Index<(u64, u64)>,  // by the hashes of each full name and the new address
}

// An order has up to 550 pairs of a name and an old address, whose keys in full could take a
// megabyte. Two keys may have the same hash, so test each order that's found by one.
fn hash(key: Text) -> u64 { xxh.xxh64(key) }

pub OrderIndexes is store.Indexes<Text, Order> {
  fn add_keys(edit self, _id: Text, order: Order) {
    claim every name: u64, address: u64 {
      @leaving.has((name, address))
        == ((old @leaving).has((name, address))
          or (order.status is :verified
            and has_name_hash(order, name)
            and has_from_hash(order, address)))
    }

    claim every address: u64 {
      @left.has(address)
        == ((old @left).has(address)
          or (order.status is :verified and has_from_hash(order, address)))
    }

    claim every name: u64, address: u64 {
      @arriving.has((name, address))
        == ((old @arriving).has((name, address))
          or (order.status is :verified
            and has_person_hash(order, name)
            and hash(order.to.key) == address))
    }

    claim every key: Text {
      @filer.has(key) == ((old @filer).has(key) or key == order.filed_by)
    }

    claim every key: Text {
      @undecided.has(key)
        == ((old @undecided).has(key)
          or (key == order.filed_by and order.status is :pending | :withdrawn))
    }

    claim every key: Text {
      @status.has(key) == ((old @status).has(key) or key == order.status.name)
    }

    @filer.add(order.filed_by)
    if order.is_undecided() { @undecided.add(order.filed_by) }
    @status.add(order.status.name)

    // Anyone can file an order in any name, so the others are left out, and can't slow a lookup.
    if order.status is :verified {
      (people, addresses) = (person_hashes(order), from_hashes(order))
      add_pairs(edit @leaving, people, addresses)
      add_pairs(edit @leaving, other_name_hashes(order), addresses)
      add_each(edit @left, addresses)
      add_pairs(edit @arriving, people, [hash(order.to.key)])
    }
  }
}

fn add_each(edit index: store.Index<u64>, keys: [u64]) {
  claim every key: u64 { index.has(key) == ((old index).has(key) or keys.has(key)) }

  for key in keys { index.add(key) }
}

fn add_pairs(edit index: store.Index<(u64, u64)>, names: [u64], addresses: [u64]) {
  claim every name: u64, address: u64 {
    index.has((name, address))
      == ((old index).has((name, address)) or (names.has(name) and addresses.has(address)))
  }

  for name in names {
    spec before = index
    for added, address in addresses {
      invariant every one: u64, other: u64 {
        index.has((one, other))
          == (before.has((one, other)) or (one == name and addresses[..added].has(other)))
      }

      index.add((name, address))
    }
  }
}

fn person_hashes(order: Order) -> List<u64> {
  claim every key: u64 { result.has(key) == has_person_hash(order, key) }

  order.people.map(person => hash(person.key))
}

fn other_name_hashes(order: Order) -> List<u64> {
  claim every key: u64 { result.has(key) == has_other_name_hash(order, key) }

  order.other_names.map(other => hash(other.name.key))
}

fn from_hashes(order: Order) -> List<u64> {
  claim every key: u64 { result.has(key) == has_from_hash(order, key) }

  [hash(order.from.key)] + order.other_streets.map(other => hash(other.key))
}

spec fn has_person_hash(order: Order, key: u64) -> Bool {
  any person in order.people { hash(person.key) == key }
}

spec fn has_other_name_hash(order: Order, key: u64) -> Bool {
  any other in order.other_names { hash(other.name.key) == key }
}

spec fn has_name_hash(order: Order, key: u64) -> Bool {
  has_person_hash(order, key) or has_other_name_hash(order, key)
}

spec fn has_from_hash(order: Order, key: u64) -> Bool {
  hash(order.from.key) == key or any other in order.other_streets { hash(other.key) == key }
}

// The indexes find an order by each letter that it takes, and by the label that it gives it.
proof fn is_indexed(order: Order, day: Date, letter: Label) {
  claim if sent_on(order, day, letter) is some(sent) {
    has_name_hash(order, hash(letter.name))
      and has_from_hash(order, hash(letter.address))
      and has_person_hash(order, hash(sent.name))
      and order.to.key == sent.address
  }
}

// The ids of verified orders, among which is each that ever takes the letter.
fn ids_leaving(orders: Orders, letter: Label) -> List<Text> {
  claim every id in result { orders.row(id)?.status == :verified }
  claim every id: Text, day: Date {
    if diverts(orders, id, day, letter) { result.has(id) }
  } by {
    if orders.row(id) is some(order) { is_indexed(order, day, letter) }
  }

  orders.all_with_key(it => it.leaving, (hash(letter.name), hash(letter.address))).keys()
}

// The same, of those that ever give a letter this label.
fn ids_arriving(orders: Orders, sent: Label) -> List<Text> {
  claim every id in result { orders.row(id)?.status == :verified }
  claim every id: Text, day: Date, letter: Label {
    if sent_by(orders, id, day, letter) == sent { result.has(id) }
  } by {
    if orders.row(id) is some(order) { is_indexed(order, day, letter) }
  }

  orders.all_with_key(it => it.arriving, (hash(sent.name), hash(sent.address))).keys()
}

// Whether a verified order leaves an address that has this hash.
fn is_left(orders: Orders, address: u64) -> Bool {
  claim every id: Text {
    if orders.row(id) is some(order)
        and order.status is :verified
        and has_from_hash(order, address) {
      result
    }
  }

  orders.count_by(it => it.left, address) > 0
}
