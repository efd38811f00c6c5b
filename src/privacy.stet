// Proves that a request tells nothing about other people's orders, even by how it's refused.
// Nothing here runs.
part of state

// Each function in access.stet that a route calls, with its inputs. Add a case for each new one.
// `own_orders` and `file` have claims of their own instead, since a proof can't compare what two
// States have in an index.
pub type Ask =
  | show(id: Text)
  | queue(paging: Paging)
  | look_up(person: Person, address: Place, day: Date)
  | withdraw(id: Text)
  | verify(id: Text)
  | reject(id: Text, reason: Reason)
  | end(id: Text, only: List<Person>?, last_day: Date)
  | restore(id: Text, only: List<Person>?)
  | erase_undecided(filer: Text)

type Outcome =
  | done
  | order(Order)
  | page(store.Page<(Text, Order)>)
  | chain(Chain)
  | refused(error.Error)
  | conflict(routing.Conflict)

fn outcome(edit state: State, tx: Tx, ask: Ask) -> Outcome {
  actor = writer(tx)
  {
    match ask {
      :show(id) => Outcome.order(state.order(actor, id))
      :queue(paging) => :page(state.queue(actor, paging))
      :look_up(person, address, day) => :chain(state.look_up(actor, person, address, day))
      :withdraw(id) => :order(state.withdraw(tx, id))
      :verify(id) => :order(state.verify(tx, id))
      :reject(id, reason) => :order(state.reject(tx, id, reason))
      :end(id, only, last_day) => :order(state.end(tx, id, only, last_day))
      :restore(id, only) => :order(state.restore(tx, id, only))
      :erase_undecided(filer) => {
        state.erase_undecided(tx, filer)
        :done
      }
    }
  } catch failure {
    match failure {
      error.Error(refusal) => :refused(refusal)
      routing.Conflict(conflict) => :conflict(conflict)
    }
  }
}

spec fn own_order(state: State, user_id: Text, id: Text) -> Order? {
  order = try state.orders.row(id)
  if order.filed_by == user_id { order } else { none }
}

// If two States have the same orders of the caller's, the caller is told the same in both, whatever
// other orders they have and whatever has become of those. That doesn't go for a clerk, or for a
// sorter's lookup.
pub fn others_orders_change_no_outcome(
  edit one: State,
  edit other: State,
  tx: Tx,
  ask: Ask,
) -> ProofOnly<Bool> fails nothing {
  claim result

  if tx.role == Role.clerk.level or (tx.role == Role.sorter.level and ask is :look_up(_, _, _)) {
    return proof_only(true)
  }

  spec own_orders_agree = every id: Text {
    identical(own_order(one, tx.user_id, id), own_order(other, tx.user_id, id))
  }

  (first, second) = (outcome(edit one, tx, ask), outcome(edit other, tx, ask))
  proof_only(if own_orders_agree { identical(first, second) })
}
