// The stored data, and the rules that every change has to follow. The table is private, so routes
// reach an order only through access.stet.
part access, access_terms, order_rules, postmaster, privacy, rekeying

import error
import settings
import time { Date }
import server/account
import server/http { SignedIn }
import server/members
import server/rules
import server/saved_state { Tx }
import server/store
import ./envelope { Person, Place }
import ./order { Decision, Ending, Order, Reason, Status }
import ./roles { Role }
import ./routing { Chain, Orders, ReportLine }

const max_orders_per_account = 1_000
const max_undecided_per_resident = 10

pub type State {
  orders: Orders = store.Table(),
  key_version: Int = 1,  // the `envelope.key_version` that the orders' keys were made by

  // The password that the settings last gave each postmaster, by their id. A start that has the
  // same one saves nothing, and so works on a full disk.
  postmaster_hashes: Map<Text, Text> = Map(),
}

pub State is store.Tables

pub const database = saved_state.Database<State>.new()

pub State is saved_state.Stored {
  keeps_members = true

  // This runs after every change, whichever route made it. If a rule is broken, nothing is saved.
  // Each group of rules is in order_rules.stet.
  fn rules(before: State, after: State, edit tx: Tx) {
    State { orders, key_version, postmaster_hashes: _ } = after

    // This covers every day and every chain, so it can only be proved, and isn't tested here. The
    // `if` leaves out the tests that break a rule on purpose.
    if not tx.skips_proof {
      proved require if routing.is_sound(before.orders) { routing.is_sound(orders) }
    }

    // Only `update_keys` changes the version, before any request is served.
    if key_version != before.key_version {
      rules_for_upgraded_orders(before.orders, orders, edit tx)
    } else {
      rules_for_new_orders(before.orders, orders, edit tx)
      rules_for_changed_orders(before.orders, orders, edit tx)
      rules_for_removed_orders(before.orders, orders, edit tx)
      rule_for_each_account(before.orders, orders, edit tx)
    }
  }
}

pub proof fn new_state_is_sound() { claim routing.is_sound(State {}.orders) }
