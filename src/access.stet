// Who may do what with the stored orders. Handlers don't test the caller themselves.
part of state

// Anyone who's signed in may file an order, since staff move house too. Returns the order's id.
pub fn State.file(edit self, edit tx: Tx, take order: Order) -> Text {
  id = tx.new_id()
  @orders.insert(id, order)
  id
}
