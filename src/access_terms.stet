// Who may change an order and what that does, as terms for the claims in access.stet. Nothing here
// runs, and it calls none of the code that it describes.
part of state

// Whether this change is made by a clerk, and the order is someone else's and is still pending.
spec fn may_decide(tx: Tx, order: Order) -> Bool {
  tx.role == Role.clerk.level and order.filed_by != tx.user_id and order.status is :pending
}

// Whether `after` has `order` under this id, and is otherwise the same as `before`.
spec fn stores_only(before: Orders, after: Orders, id: Text, order: Order) -> Bool {
  after.differs_only_at(before, id) and identical(after.row(id), some(order))
}
