// These tests break each rule in `State.rules` on purpose. The routes never do, so nothing else
// would notice if a rule were weakened or removed.
import ./samples { anns_order }

// Returns whether the rules let `user_id` make this edit to a State that has only these orders,
// whose ids are "0", "1" and so on.
fn is_allowed(user_id: Str, orders: [Order], make_edit: fn(edit State)) -> Bool {
  var before = State {}
  for id, order in orders { before.orders.insert("{id}", order) }
  var after = copy before, tx = saved_state.fake_tx(user_id, Moment.epoch())
  make_edit(edit after)
  saved_state.run_rules(before, after, edit tx)
  tx.broken_rule is none
}

test "a new order belongs to whoever filed it" {
  expect is_allowed("ann", [], state => state.orders.insert("new", anns_order()))
  expect not is_allowed("bo", [], state => state.orders.insert("new", anns_order()))
}

test "an account has at most 1,000 orders" {
  orders = List.filled(1_000, anns_order())
  expect is_allowed("ann", orders[1..], state => state.orders.insert("new", anns_order()))
  expect not is_allowed("ann", orders, state => state.orders.insert("new", anns_order()))
}
