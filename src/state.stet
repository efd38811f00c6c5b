// The stored data, and the rules that every change has to follow. The table is private, so routes
// reach an order only through access.stet.
part access, access_terms, postmaster, privacy, rekeying

import error
import settings
import time { Date }
import server/account
import server/http { SignedIn }
import server/members
import server/rules
import server/saved_state { Tx }
import server/store
import ./envelope { Person, Place }
import ./order { Decision, Ending, Order, Reason, Status }
import ./roles { Role }
import ./routing { Chain, Clash, Orders }

const max_orders_per_account = 1_000
const max_undecided_per_resident = 10

pub type State {
  orders: Orders = store.Table(),
  key_version: Int = 1,  // the `envelope.key_version` that the orders' keys were made by

  // The password that the settings last gave each postmaster, by their id. A start that has the
  // same one saves nothing, and so works on a full disk.
  postmaster_hashes: Map<Text, Text> = Map(),
}

pub State is store.Tables

pub const database = saved_state.Database<State>.new()

pub State is saved_state.Stored {
  keeps_members = true

  // This runs after every change, whichever route made it. If a rule is broken, nothing is saved.
  fn rules(before: State, after: State, edit tx: Tx) {
    State { orders, key_version, postmaster_hashes: _ } = after

    // This covers every day and every chain, so it can only be proved, and isn't tested here. The
    // `if` leaves out the tests that break a rule on purpose.
    if not tx.skips_proof {
      proved require if routing.is_sound(before.orders) { routing.is_sound(orders) }
    }

    // Only `update_keys` changes the version, before any request is served.
    if key_version != before.key_version {
      kept_no_caller = tx.keeps_rule("no account changes the keys' version", tx.user_id == "")
      proved require kept_no_caller

      just_rekeyed = orders.all_changes(before.orders, (_, was, now) => match (was, now) {
        (some(earlier), some(order)) => is_proper_upgrade(earlier, order)
        else => false
      })

      kept_just_rekeyed =
        tx.keeps_rule("an upgrade changes only which spellings match", just_rekeyed)
      proved require kept_just_rekeyed
      return
    }

    filed_honestly = orders.all_changes(before.orders, (_, was, now) => match (was, now) {
      (none, some(order)) => is_fresh(order) and order.filed_by == tx.user_id
      else => true
    })

    kept_filed_honestly =
      tx.keeps_rule("a new order is pending, and belongs to whoever filed it", filed_honestly)
    proved require kept_filed_honestly

    well_formed = orders.all_changes(before.orders, (_, was, now) => match (was, now) {
      (none, some(order)) => is_well_formed(order)
      else => true
    })

    kept_well_formed = tx.keeps_rule(
      "a new order moves someone for at least a day, and its spellings differ and aren't too many",
      well_formed,
    )
    proved require kept_well_formed

    // A clerk reads the names and addresses, but it's the keys that divert the mail.
    keys_match = orders.all_changes(before.orders, (_, was, now) => match (was, now) {
      (none, some(order)) => has_true_keys(order)
      else => true
    })

    kept_keys_match =
      tx.keeps_rule("a new order's keys are those of its names and addresses", keys_match)
    proved require kept_keys_match

    terms_stand = orders.all_changes(before.orders, (_, was, now) => match (was, now) {
      (some(earlier), some(order)) => order.has_terms_of(earlier)
      else => true
    })

    kept_terms_stand = tx.keeps_rule("an order's terms never change", terms_stand)
    proved require kept_terms_stand

    removed_properly = orders.all_changes(before.orders, (_, was, now) => match (was, now) {
      (some(order), none) => is_proper_removal(tx, order)
      else => true
    })

    kept_removed_properly = tx.keeps_rule(
      "only the postmaster removes an order, and only a closed account's undecided one",
      removed_properly,
    )
    proved require kept_removed_properly

    settled_properly = orders.all_changes(before.orders, (_, was, now) => match (was, now) {
      (some(earlier), some(order)) => is_proper_settling(tx, earlier, order)
      else => true
    })

    kept_settled_properly = tx.keeps_rule(
      "an order is settled once: by its filer if withdrawn, or else by another clerk",
      settled_properly,
    )
    proved require kept_settled_properly

    ended_properly = orders.all_changes(before.orders, (_, was, now) => match (was, now) {
      (some(earlier), some(order)) =>
        is_proper_ending(tx, earlier, order) or is_proper_restoring(tx, earlier, order)
      else => true
    })

    kept_ended_properly = tx.keeps_rule(
      "only its filer or a clerk ends an order, and only another clerk undoes that",
      ended_properly,
    )
    proved require kept_ended_properly

    // Only filing is limited, since dismissed staff and older accounts may have more already.
    had_a_place = orders.all_changes(before.orders, (_, was, now) => match (was, now) {
      (none, some(order)) => tx.role != Role.resident.level
        or orders.count_by(it => it.undecided, order.filed_by) <= max_undecided_per_resident
      else => true
    })

    kept_had_a_place =
      tx.keeps_rule("no resident files their way past 10 undecided orders", had_a_place)
    proved require kept_had_a_place

    // A request may break this rule, so it has a message, and gets 409.
    within_quota = orders.all_new_values(
      before.orders,
      order => order.filed_by,
      filer => orders.count_by(it => it.filer, filer) <= max_orders_per_account,
    )
    tx.guard_rule(
      "an account has at most 1,000 orders",
      within_quota,
      message: "You have filed too many orders.",
    )
  }
}

pub proof fn new_state_is_sound() { claim routing.is_sound(State {}.orders) }

// Whether nobody has acted on the order yet.
fn is_fresh(order: Order) -> Bool {
  order.status is :pending and order.decision is none and order.endings.is_empty()
}

// The route that files an order has tests of its own, which tell the caller what's wrong.
fn is_well_formed(order: Order) -> Bool {
  (names, places) = (order.names(), order.addresses())
  1 <= order.people.size
    and names.size <= 50
    and (every i in 0..names.size, j in 0..i { names[i].key != names[j].key })
    and order.other_names.all(
      other => order.people.get(other.position)?.key == Person(other.person).key
    )
    and order.other_streets.size <= 10
    and order.other_streets.all(other => other.address.postcode == order.from.address.postcode)
    and (every i in 0..places.size, j in 0..i { places[i].key != places[j].key })
    and order.days.first <= order.days.last
}

fn has_true_keys(order: Order) -> Bool {
  order.people.all(person => person == Person(person.name))
    and order.other_names.all(other => other.name == Person(other.name.name))
    and order.from == Place(order.from.address)
    and order.other_streets.all(other => other == Place(other.address))
    and order.to == Place(order.to.address)
}

fn is_proper_upgrade(earlier: Order, order: Order) -> Bool {
  order.reads_as(earlier) and order.ends_as(earlier) and has_true_keys(order)
}

fn is_proper_removal(tx: Tx, order: Order) -> Bool {
  tx.role == Role.postmaster.level
    and is_closed(tx, order.filed_by)
    and order.status is :pending | :withdrawn
}

// Whether this change may give `order` its status and its decision.
fn is_proper_settling(tx: Tx, earlier: Order, order: Order) -> Bool {
  if order.status == earlier.status { return order.decision == earlier.decision }
  if earlier.status is not :pending { return false }
  is_filer = earlier.filed_by == tx.user_id
  if order.status is :withdrawn { return is_filer and order.decision == earlier.decision }
  tx.role == Role.clerk.level and not is_filer and order.decision?.clerk == tx.user_id
}

// Whether this change may give `order` its endings, none of which is later than it was.
fn is_proper_ending(tx: Tx, earlier: Order, order: Order) -> Bool {
  if order.endings == earlier.endings { return true }
  (earlier.filed_by == tx.user_id or tx.role == Role.clerk.level)
    and earlier.status is :verified
    and (every key, ending in order.endings {
      ending.by == tx.user_id or earlier.endings.get(key) == ending
    })
    and earlier.names()
      .all(named => order.own_days(named.key).last <= earlier.own_days(named.key).last)
}

// Whether this change may take back the endings that `order` no longer has.
fn is_proper_restoring(tx: Tx, earlier: Order, order: Order) -> Bool {
  tx.role == Role.clerk.level
    and earlier.filed_by != tx.user_id
    and earlier.status is :verified
    and every key, ending in order.endings { earlier.endings.get(key) == ending }
}
