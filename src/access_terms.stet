// Who may change an order and what that does, as terms for the claims in access.stet. Nothing here
// runs, and it calls none of the code that it describes.
//
// A `may_ask_to_` term is about a request. The `is_proper_` functions judge the finished change.
part of state

// Whether this change is made by staff, or by a resident who has fewer than 10 undecided orders.
spec fn has_a_place(tx: Tx, orders: Orders) -> Bool {
  tx.role != Role.resident.level or orders.rows_with(it => it.undecided, tx.user_id).size() < 10
}

// Whether this change is made by a clerk, and the order is someone else's and is still pending.
spec fn may_ask_to_decide(tx: Tx, order: Order) -> Bool {
  tx.role == Role.clerk.level and order.filed_by != tx.user_id and order.status is :pending
}

// Whether this change may end the order after `last_day`. It has to have each name in `only`, and
// run at least that long. One of the names that are asked for must have no earlier day of its own.
spec fn may_ask_to_end(tx: Tx, order: Order, only: List<Person>?, last_day: Date) -> Bool {
  asked = only else order.people
  (order.filed_by == tx.user_id or tx.role == Role.clerk.level)
    and order.status is :verified
    and (every named in asked { routing.full_name(order, named.key) is not none })
    and last_day <= order.days.last
    and any named in asked {
      if order.endings.get(named.key) is some(ending) { last_day <= ending.last_day }
    }
}

// Whether the list has this very name, and `last_day` is before the name's own day and the order's.
// No list means the full names.
spec fn is_cut_short(only: List<Person>?, order: Order, name: Text, last_day: Date) -> Bool {
  asked = only else order.people
  (any named in asked { named.key == name })
    and last_day < order.days.last
    and (if order.endings.get(name) is some(ending) { last_day < ending.last_day })
}

// Whether the list has this name, or the full name that it stands for. No list means everyone.
spec fn is_ended_by(only: List<Person>?, order: Order, name: Text) -> Bool {
  if only is some(asked) {
    any named in asked {
      named.key == name or routing.full_name(order, name) == named.key
    }
  }
}

// Whether this change is made by a clerk, and the order is someone else's, is verified and has each
// name in `only`.
spec fn may_ask_to_restore(tx: Tx, order: Order, only: List<Person>?) -> Bool {
  tx.role == Role.clerk.level
    and order.filed_by != tx.user_id
    and order.status is :verified
    and if only is some(asked) {
      every named in asked { routing.full_name(order, named.key) is not none }
    }
}

// Whether `order` is `was` without the endings that were set for the very names in the list. No
// list means every name.
spec fn is_restored(order: Order, was: Order, only: List<Person>?) -> Bool {
  identical(order, Order { ..was, endings: order.endings }) and every name: Text {
    if only is some(asked) and (every named in asked { named.key != name }) {
      order.endings.get(name) == was.endings.get(name)
    } else {
      order.endings.get(name) is none
    }
  }
}

// Whether `after` has `order` under this id, and is otherwise the same as `before`.
spec fn stores_only(before: Orders, after: Orders, id: Text, order: Order) -> Bool {
  after.differs_only_at(before, id) and identical(after.row(id), some(order))
}

// Whether `after` is `before` without the filer's pending and withdrawn orders.
spec fn erases_only_undecided(before: Orders, after: Orders, filer: Text) -> Bool {
  every id: Text {
    if before.row(id) is some(was)
        and was.filed_by == filer
        and was.status is :pending | :withdrawn {
      after.row(id) is none
    } else {
      identical(after.row(id), before.row(id))
    }
  }
}
