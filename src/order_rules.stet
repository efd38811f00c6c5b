// The rules that `State.rules` applies, by what a change does to an order.
//
// `keeps_rule` checks a rule as each change is saved. The `proved require` after it has every route
// prove the rule as well. That pair is repeated for each rule, so that a failed proof points at
// the one that may be broken.
//
// The functions that judge an order are kept apart from the code that makes the change, however
// alike they look, so that one slip can't change both.
part of state

// ## A new order

fn rules_for_new_orders(before: Orders, after: Orders, edit tx: Tx) {
  filed_honestly = tx.keeps_rule(
    "a new order is pending, and belongs to whoever filed it",
    all_new(before, after, order => is_fresh(order) and order.filed_by == tx.user_id),
  )
  proved require filed_honestly

  well_formed = tx.keeps_rule(
    "a new order moves someone for at least a day, and its spellings differ and aren't too many",
    all_new(before, after, order => is_well_formed(order)),
  )
  proved require well_formed

  // A clerk reads the names and addresses, but it's the keys that divert the mail.
  keys_match = tx.keeps_rule(
    "a new order's keys are those of its names and addresses",
    all_new(before, after, order => has_true_keys(order)),
  )
  proved require keys_match

  // Only filing is limited, since dismissed staff and older accounts may have more already.
  had_a_place = tx.keeps_rule(
    "no resident files their way past 10 undecided orders",
    all_new(before, after, order => {
      tx.role != Role.resident.level
        or after.count_by(it => it.undecided, order.filed_by) <= max_undecided_per_resident
    }),
  )
  proved require had_a_place
}

fn all_new(before: Orders, after: Orders, holds: fn(Order) -> Bool) -> Bool {
  after.all_changes(before, (_, was, now) => match (was, now) {
    (none, some(order)) => holds(order)
    else => true
  })
}

// Whether nobody has acted on the order yet.
fn is_fresh(order: Order) -> Bool {
  order.status is :pending and order.decision is none and order.endings.is_empty()
}

// The route that files an order has tests of its own, which tell the caller what's wrong.
fn is_well_formed(order: Order) -> Bool {
  (names, places) = (order.names(), order.addresses())
  1 <= order.people.size
    and names.size <= 50
    and (every i in 0..names.size, j in 0..i { names[i].key != names[j].key })
    and order.other_names.all(
      other => order.people.get(other.position)?.key == Person(other.person).key
    )
    and order.other_streets.size <= 10
    and order.other_streets.all(other => other.address.postcode == order.from.address.postcode)
    and (every i in 0..places.size, j in 0..i { places[i].key != places[j].key })
    and order.days.first <= order.days.last
}

fn has_true_keys(order: Order) -> Bool {
  order.people.all(person => person == Person(person.name))
    and order.other_names.all(other => other.name == Person(other.name.name))
    and order.from == Place(order.from.address)
    and order.other_streets.all(other => other == Place(other.address))
    and order.to == Place(order.to.address)
}

// ## A changed order

fn rules_for_changed_orders(before: Orders, after: Orders, edit tx: Tx) {
  terms_stand = tx.keeps_rule(
    "an order's terms never change",
    all_changed(before, after, (earlier, order) => order.has_terms_of(earlier)),
  )
  proved require terms_stand

  settled_properly = tx.keeps_rule(
    "an order is settled once: by its filer if withdrawn, or else by another clerk",
    all_changed(before, after, (earlier, order) => is_proper_settling(tx, earlier, order)),
  )
  proved require settled_properly

  ended_properly = tx.keeps_rule(
    "only its filer or a clerk ends an order, and only another clerk undoes that",
    all_changed(before, after, (earlier, order) => {
      is_proper_ending(tx, earlier, order) or is_proper_restoring(tx, earlier, order)
    }),
  )
  proved require ended_properly
}

fn all_changed(before: Orders, after: Orders, holds: fn(Order, Order) -> Bool) -> Bool {
  after.all_changes(before, (_, was, now) => match (was, now) {
    (some(earlier), some(order)) => holds(earlier, order)
    else => true
  })
}

// Whether this change may give `order` its status and its decision.
fn is_proper_settling(tx: Tx, earlier: Order, order: Order) -> Bool {
  if order.status == earlier.status { return order.decision == earlier.decision }
  if earlier.status is not :pending { return false }
  is_filer = earlier.filed_by == tx.user_id
  if order.status is :withdrawn { return is_filer and order.decision == earlier.decision }
  tx.role == Role.clerk.level and not is_filer and order.decision?.clerk == tx.user_id
}

// Whether this change may give `order` its endings, none of which is later than it was.
fn is_proper_ending(tx: Tx, earlier: Order, order: Order) -> Bool {
  if order.endings == earlier.endings { return true }
  (earlier.filed_by == tx.user_id or tx.role == Role.clerk.level)
    and earlier.status is :verified
    and (every key, ending in order.endings {
      ending.by == tx.user_id or earlier.endings.get(key) == ending
    })
    and earlier.names()
      .all(named => order.own_days(named.key).last <= earlier.own_days(named.key).last)
}

// Whether this change may take back the endings that `order` no longer has.
fn is_proper_restoring(tx: Tx, earlier: Order, order: Order) -> Bool {
  tx.role == Role.clerk.level
    and earlier.filed_by != tx.user_id
    and earlier.status is :verified
    and every key, ending in order.endings { earlier.endings.get(key) == ending }
}

// ## A removed order

fn rules_for_removed_orders(before: Orders, after: Orders, edit tx: Tx) {
  removed_properly = tx.keeps_rule(
    "only the postmaster removes an order, and only a closed account's undecided one",
    after.all_changes(before, (_, was, now) => match (was, now) {
      (some(order), none) => is_proper_removal(tx, order)
      else => true
    }),
  )
  proved require removed_properly
}

fn is_proper_removal(tx: Tx, order: Order) -> Bool {
  tx.role == Role.postmaster.level
    and is_closed(tx, order.filed_by)
    and order.status is :pending | :withdrawn
}

// ## An upgraded order

fn rules_for_upgraded_orders(before: Orders, after: Orders, edit tx: Tx) {
  has_no_caller = tx.keeps_rule("no account changes the keys' version", tx.user_id == "")
  proved require has_no_caller

  just_rekeyed = tx.keeps_rule(
    "an upgrade changes only which spellings match",
    after.all_changes(before, (_, was, now) => match (was, now) {
      (some(earlier), some(order)) => is_proper_upgrade(earlier, order)
      else => false  // It adds and removes none.
    }),
  )
  proved require just_rekeyed
}

fn is_proper_upgrade(earlier: Order, order: Order) -> Bool {
  order.reads_as(earlier) and order.ends_as(earlier) and has_true_keys(order)
}

// ## An account's orders

// A request may break this rule, so it isn't proved. It has a message, and gets 409.
fn rule_for_each_account(before: Orders, after: Orders, edit tx: Tx) {
  within_quota = after.all_new_values(
    before,
    order => order.filed_by,
    filer => after.count_by(it => it.filer, filer) <= max_orders_per_account,
  )
  tx.guard_rule(
    "an account has at most 1,000 orders",
    within_quota,
    message: "You have filed too many orders.",
  )
}
