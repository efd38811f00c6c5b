// Who may do what with the stored orders. Handlers don't test the caller themselves.
part of state

// Anyone who's signed in may file an order, since staff move house too. Returns the order's id.
pub fn State.file(edit self, edit tx: Tx, take order: Order) -> Text {
  id = tx.new_id()
  @orders.insert(id, order)
  id
}

// Someone else's order gets 404, as if it didn't exist.
pub fn State.order(self, caller: SignedIn<Text>, id: Str) -> Order {
  claim if succeeds { result.filed_by == caller.id }

  order = error.found(@orders.get(id))
  if order.filed_by != caller.id { fail error.not_found() }
  order
}

pub type PageSize = Int where 1 <= it <= 200
pub data Paging is http.Query { cursor: Text = "", limit: PageSize = 50 }

// The orders that the caller filed, with their ids, oldest first.
pub fn State.own_orders(self, caller: SignedIn<Text>, paging: Paging) -> store.Page<(Text, Order)> {
  rows = @orders.all_with_key(it => it.filer, caller.id)
  rows.page(paging.cursor, paging.limit, (id, order) => (copy id, copy order))
}
