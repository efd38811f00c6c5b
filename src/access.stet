// Who may do what with the stored orders. Handlers don't test the caller themselves.
part of state

// Who is asking. Only this module can set the fields, so a handler can't make one up.
pub check Actor { id: Text, pub readonly role: Role }

pub fn reader(caller: SignedIn<Text>) -> Actor {
  claim result.id == caller.id and result.role.level == caller.role

  Actor { id: caller.id, role: Role.at_level(caller.role) }
}

fn writer(tx: Tx) -> Actor { Actor { id: tx.user_id, role: Role.at_level(tx.role) } }

fn Actor.must_be_clerk(self) {
  if @role is not :clerk {
    fail error.forbidden("Only a clerk may do that.", code: "not_allowed")
  }
}

// ## Reading

// An order is for its filer and the clerks. Anyone else gets 404, as if it didn't exist.
pub fn State.order(self, actor: Actor, id: Str) -> Order {
  claim if succeeds { result.filed_by == actor.id or actor.role is :clerk }
  claim if succeeds { identical(@orders.row(id), some(result)) }
  claim succeeds
    == (@orders.row(id) is some(order) and (order.filed_by == actor.id or actor.role is :clerk))

  order = error.found(@orders.get(id))
  if order.filed_by != actor.id and actor.role is not :clerk { fail error.not_found() }
  order
}

pub type PageSize = Int where 1 <= it <= 200
pub data Paging is http.Query { cursor: Text = "", limit: PageSize = 50 }

// The orders that the actor filed, with their ids, oldest first.
pub fn State.own_orders(self, actor: Actor, paging: Paging) -> store.Page<(Text, Order)> {
  claim every (id, order) in result.items {
    order.filed_by == actor.id and identical(@orders.row(id), some(order))
  }

  rows = @orders.all_with_key(it => it.filer, actor.id)
  rows.page(paging.cursor, paging.limit, (id, order) => (copy id, copy order))
}

// The orders that are waiting for a clerk, oldest first.
pub fn State.queue(self, actor: Actor, paging: Paging) -> store.Page<(Text, Order)> {
  claim succeeds == (actor.role is :clerk)
  claim if succeeds {
    every (id, order) in result.items {
      order.status is :pending and identical(@orders.row(id), some(order))
    }
  }

  actor.must_be_clerk()
  rows = @orders.all_with_key(it => it.status, Status.pending.name)
  rows.page(paging.cursor, paging.limit, (id, order) => (copy id, copy order))
}

// Clerks may ask too, since they can read every order anyway.
pub fn State.look_up(self, actor: Actor, person: Person, address: Place, day: Date) -> Chain {
  claim succeeds == (actor.role is :sorter | :clerk)
  claim if succeeds {
    routing.is_whole_chain(@orders, person, address, day, result)
  }

  if actor.role is not (:sorter | :clerk) {
    fail error.forbidden("Only a sorter or a clerk may do that.", code: "not_allowed")
  }

  routing.follow(@orders, person, address, day)
}

// ## Changing

// Anyone who's signed in may file an order, since staff move house too. Returns the order's id.
pub fn State.file(edit self, edit tx: Tx, take order: Order) -> Text {
  proved require order.status is :pending
  claim succeeds == has_a_place(old tx, old @orders)
  claim if succeeds {
    (old @orders).row(result) is none and stores_only(old @orders, @orders, result, old order)
  }

  claim if routing.is_sound(old @orders) { routing.is_sound(@orders) }

  actor = writer(tx)
  if actor.role is :resident
      and @orders.count_by(it => it.undecided, actor.id) >= max_undecided_per_resident {
    fail error.conflict(
      "You have too many orders that no clerk has decided.",
      code: "too_many_undecided",
    )
  }

  id = tx.new_id()
  @orders.insert(id, order)
  proof routing.diverting_no_more_is_sound(old @orders, @orders, id)
  id
}

pub fn State.withdraw(edit self, tx: Tx, id: Str) -> Order {
  claim succeeds
    == ((old @orders).row(id) is some(was)
      and was.filed_by == tx.user_id
      and was.status is :pending)
  claim if succeeds and (old @orders).row(id) is some(was) {
    stores_only(old @orders, @orders, id, result)
      and identical(result, Order { ..was, status: :withdrawn })
  }

  claim if routing.is_sound(old @orders) { routing.is_sound(@orders) }

  var order = @order(writer(tx), id)
  if order.filed_by != tx.user_id {
    fail error.forbidden("Only its filer may withdraw an order.", code: "not_allowed")
  }

  must_be_pending(order)
  order.status = :withdrawn
  @orders.put(id, order)
  proof routing.diverting_no_more_is_sound(old @orders, @orders, id)
  order
}

// An order that's in conflict stays pending, and this fails with the `routing.Conflict`.
pub fn State.verify(edit self, tx: Tx, id: Str) -> Order {
  claim succeeds
    == ((old @orders).row(id) is some(was)
      and may_ask_to_decide(tx, was)
      and routing.is_clear(old @orders, was))
  claim if succeeds and (old @orders).row(id) is some(was) {
    stores_only(old @orders, @orders, id, result) and identical(result, Order {
      ..was,
      status: :verified,
      decision: Decision { clerk: tx.user_id, at: tx.now },
    })
  }

  // A conflict tells where someone has gone, so only a clerk hears of one.
  claim if fails routing.Conflict(found) {
    @orders.row(id) is some(order)
      and may_ask_to_decide(tx, order)
      and routing.is_real(@orders, order, found)
  }

  claim if fails { identical(self, old self) }
  claim if routing.is_sound(old @orders) { routing.is_sound(@orders) }

  var order = @order_to_decide(writer(tx), id)
  if routing.conflict(@orders, order) is some(conflict) { fail conflict }
  order.status = :verified
  order.decision = Decision { clerk: tx.user_id, at: tx.now }
  @orders.put(id, order)
  proof routing.verifying_is_sound(old @orders, @orders, id, order)
  order
}

pub fn State.reject(edit self, tx: Tx, id: Str, reason: Reason) -> Order {
  claim succeeds == ((old @orders).row(id) is some(was) and may_ask_to_decide(tx, was))
  claim if succeeds and (old @orders).row(id) is some(was) {
    stores_only(old @orders, @orders, id, result) and identical(result, Order {
      ..was,
      status: :rejected,
      decision: Decision { clerk: tx.user_id, at: tx.now, reason },
    })
  }

  claim if routing.is_sound(old @orders) { routing.is_sound(@orders) }

  var order = @order_to_decide(writer(tx), id)
  order.status = :rejected
  order.decision = Decision { clerk: tx.user_id, at: tx.now, reason }
  @orders.put(id, order)
  proof routing.diverting_no_more_is_sound(old @orders, @orders, id)
  order
}

// Ends a verified order early for the full or other names in `only`, or with none, for everyone.
// Its filer or a clerk may. That needs no verifying, since it can't divert any mail that wasn't
// diverted already.
pub fn State.end(edit self, tx: Tx, id: Str, only: List<Person>?, last_day: Date) -> Order {
  claim succeeds
    == ((old @orders).row(id) is some(was) and may_ask_to_end(tx, was, old only, last_day))
  claim if succeeds and (old @orders).row(id) is some(was) {
    stores_only(old @orders, @orders, id, result)
      and identical(result, Order { ..was, endings: result.endings })
  }

  // The names asked for, and the other names of the people asked for, lose just the days after
  // `last_day`. The rest lose none.
  claim if succeeds and (old @orders).row(id) is some(was) {
    every name: Text, day: Date {
      routing.covers(result, name, day)
        == (routing.covers(was, name, day)
          and not (is_ended_by(old only, was, name) and day > last_day))
    }
  }

  // A name that's listed stops by itself, so it stays ended whichever others are restored.
  claim if succeeds and (old only) is some(asked) {
    every named in asked, day: Date {
      if day > last_day { not routing.runs(result, named.key, day) }
    }
  }

  // A name's own ending changes only if it's asked for, and the new day is earlier.
  claim if succeeds and (old @orders).row(id) is some(was) {
    every name: Text {
      if not is_cut_short(old only, was, name, last_day) {
        result.endings.get(name) == was.endings.get(name)
      }
    }
  }

  claim if routing.is_sound(old @orders) { routing.is_sound(@orders) }

  var order = @order(writer(tx), id)
  must_be_verified(order, "end")
  names = only else copy order.people
  must_have_names(order, names)
  if names.all(named => order.own_days(named.key).last < last_day) {
    fail error.conflict(
      "It ends before that already. To go on longer, file a new order.",
      code: "ends_earlier",
    )
  }

  order.end_for(names, Ending { last_day, by: tx.user_id })
  @orders.put(id, order)
  proof routing.diverting_no_more_is_sound(old @orders, @orders, id)
  order
}

// Takes back the endings that were set for some of a verified order's names, or with none, for all
// of them. An order that was verified since may have taken those days, and then this fails with the
// `routing.Conflict`.
pub fn State.restore(edit self, tx: Tx, id: Str, only: List<Person>?) -> Order {
  claim if succeeds {
    (old @orders).row(id) is some(was)
      and may_ask_to_restore(tx, was, only)
      and is_restored(result, was, only)
  }

  claim if succeeds { stores_only(old @orders, @orders, id, result) }

  // No name loses a day, and none runs outside the days that were verified.
  claim if succeeds and (old @orders).row(id) is some(was) {
    every name: Text, day: Date {
      (if routing.covers(was, name, day) { routing.covers(result, name, day) })
        and (if routing.covers(result, name, day) { was.days.first <= day <= was.days.last })
    }
  }

  // Whoever may restore it is refused only for a real conflict, and nobody else hears of one.
  claim if fails error.Error(_) {
    not (@orders.row(id) is some(was) and may_ask_to_restore(tx, was, only))
  }

  claim if fails routing.Conflict(found) {
    @orders.row(id) is some(was) and may_ask_to_restore(tx, was, only) and any order: Order {
      is_restored(order, was, only) and routing.is_real(without(@orders, id), order, found)
    }
  }

  claim if fails { identical(self, old self) }
  claim if routing.is_sound(old @orders) { routing.is_sound(@orders) }

  saved = @order_for_another_clerk(writer(tx), id)
  must_be_verified(saved, "restore")
  var order = Order { ..saved, endings: Map() }
  if only is some(names) {
    must_have_names(saved, names)
    order.endings = saved.endings.filter((key, _) => not names.any(named => named.key == key))
  }

  if order.endings == saved.endings { return saved }
  others = without(@orders, id)
  if routing.conflict(others, order) is some(conflict) { fail conflict }
  @orders.put(id, order)
  proof routing.diverting_no_more_is_sound(old @orders, others, id)
  proof routing.verifying_is_sound(others, @orders, id, order)
  order
}

// The other orders, since a verified one would overlap itself. A table's copy shares its rows.
fn without(orders: Orders, id: Str) -> Orders {
  claim result.differs_only_at(orders, id) and result.row(id) is none

  var others = copy orders
  others.remove(id)
  others
}

// Removes the pending and withdrawn orders of an account that the postmaster has closed. It returns
// nothing, since a postmaster mustn't learn whether there were any.
pub fn State.erase_undecided(edit self, tx: Tx, filer: Str) {
  claim succeeds == (tx.role == Role.postmaster.level and is_closed(tx, filer))
  claim if succeeds { erases_only_undecided(old @orders, @orders, filer) }
  claim routing.delivers_alike(old @orders, @orders)
  claim if routing.is_sound(old @orders) { routing.is_sound(@orders) }

  if writer(tx).role is not :postmaster or not is_closed(tx, filer) { fail error.forbidden() }
  remove_undecided(edit @orders, filer)
  proof routing.same_verified_orders_deliver_alike(old @orders, @orders)
}

fn remove_undecided(edit orders: Orders, filer: Str) {
  claim erases_only_undecided(old orders, orders, filer)

  ids = orders.all_with_key(it => it.undecided, filer).keys()
  for done, id in ids {
    invariant every other: Text {
      if ids[..done].has(other) {
        orders.row(other) is none
      } else {
        identical(orders.row(other), (old orders).row(other))
      }
    }

    orders.remove(id)
  }
}

fn is_closed(tx: Tx, account_id: Str) -> Bool { tx.members.get(account_id)?.disabled == true }

fn State.order_to_decide(self, actor: Actor, id: Str) -> Order {
  order = @order_for_another_clerk(actor, id)
  must_be_pending(order)
  order
}

fn State.order_for_another_clerk(self, actor: Actor, id: Str) -> Order {
  actor.must_be_clerk()
  order = @order(actor, id)
  if order.filed_by == actor.id {
    fail error.forbidden("Another clerk has to decide on your own order.", code: "own_order")
  }

  order
}

fn must_be_pending(order: Order) {
  if order.status is not :pending {
    fail error.conflict("The order is already {order.status}.", code: "not_pending")
  }
}

fn must_be_verified(order: Order, action: Literal) {
  if order.status is not :verified {
    fail error.conflict(
      "The order is {order.status}, so there's nothing to {action}.",
      code: "not_verified",
    )
  }
}

fn must_have_names(order: Order, names: [Person]) {
  are_named = names.all(named => order.person_named(named.key) is not none)
  error.check(are_named, "The order doesn't name all of those people.", code: "not_named")
}
