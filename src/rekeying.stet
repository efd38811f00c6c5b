// Makes the saved keys again, after a release has changed which spellings count as the same.
//
// Spellings that were apart may now meet, and so put verified orders in conflict. That's why this
// is a change and not a row's `upgrade`, which sees one order at a time and can't be refused.
part of state

// Logs each conflict and fails, if verified orders would be in any. Nothing is saved then, so the
// last release can still start, and a clerk can end one of them there.
pub fn update_keys() {
  // Even a change that does nothing fails on a full disk, when the server should still start.
  if not database.state().has_old_keys() { return }
  database.change(rules.no_caller(), (state, _) => {
    if state.has_old_keys() { state.rekey() }
  }) catch UpgradeRefused(refusal) {
    for conflict in refusal.report { log_conflict(conflict) }
    fail refusal
  }
}

// It has no names or addresses. Each id is added by itself, since a log cuts a long text short.
fn log_conflict(conflict: ReportLine) {
  var line: LogLine = "in conflict:"
  for at, id in conflict.order_ids {
    line.add(if at == 0 { " {id}" } else { " and {id}" })
  }

  line.add(" on {conflict.day}")
  Log.line(line)
}

fn State.has_old_keys(self) -> Bool { @key_version != envelope.key_version }

data UpgradeRefused { report: List<ReportLine> }

UpgradeRefused is Shown {
  fn text(self) -> LogLine {
    noun = if @report.size == 1 { "conflict" } else { "conflicts" }
    "this release's spelling rules put verified orders in {@report.size} {noun}, listed above. End one order of each in the last release"
  }
}

// Whether a row was upgraded as `State.rules` asks, and was neither added nor removed.
spec fn is_upgraded(was: Order?, now: Order?) -> Bool {
  earlier = was else return now is none
  now is some(order) and is_proper_upgrade(earlier, order)
}

// `routing.conflict` takes it that the stored orders have no conflict, and might follow a loop
// forever if they had. So each order is taken out and checked against the rest, as when it was
// verified, and one that's in conflict is left out.
fn State.rekey(edit self) {
  claim if succeeds { @key_version == envelope.key_version }
  claim if succeeds {
    every id: Text { is_upgraded((old @orders).row(id), @orders.row(id)) }
  }

  claim if routing.is_sound(old @orders) { routing.is_sound(@orders) }

  var left_out = Map<Text, Order>()
  ids = @orders.all().keys()
  for done, id in ids {
    invariant every other: Text {
      if not ids[..done].has(other) {
        identical(@orders.row(other), (old @orders).row(other))
      } else if left_out.is_empty() {
        is_upgraded((old @orders).row(other), @orders.row(other))
      }
    }

    if @rekey_order(id) is some(order) { left_out[id] = order }
  }

  if not left_out.is_empty() {
    // The report needs every order. They go back in a copy, since the stored orders are proved
    // never to have a conflict, even when this fails.
    var all = copy @orders

    // allow(lost-edit): The copy is only for the report.
    for id, order in left_out { all.insert(id, order) }
    fail UpgradeRefused { report: routing.upgrade_report(all) }
  }

  @key_version = envelope.key_version
}

// Takes the order out, and puts it back with its new keys. If it's then in conflict, this returns
// it instead.
fn State.rekey_order(edit self, id: Text) -> Order? {
  claim if result is none { is_upgraded((old @orders).row(id), @orders.row(id)) }
  claim every other: Text {
    if other != id { identical(@orders.row(other), (old @orders).row(other)) }
  }

  claim if routing.is_sound(old @orders) { routing.is_sound(@orders) }

  saved = @orders.get(id) else panic("the id is a stored order's")
  order = saved.rekeyed()
  if order == saved { return none }

  @orders.remove(id)
  proof routing.diverting_no_more_is_sound(old @orders, @orders, id)
  if order.status is :verified and routing.conflict(@orders, order) is not none { return order }

  spec others = @orders
  spec rekeyed = order
  @orders.insert(id, order)
  proof if rekeyed.status is :verified {
    routing.verifying_is_sound(others, @orders, id, rekeyed)
  } else {
    routing.diverting_no_more_is_sound(others, @orders, id)
  }

  none
}

// An upgrade that the rules allow neither stops a name's forwarding nor starts it: the order runs
// on a day for a name just if it did so for each of the names that now match it.
pub proof fn upgrade_keeps_everyones_days(earlier: Order, order: Order, at: Size, day: Date) {
  spec names = order.names()

  require is_proper_upgrade(earlier, order), at < names.size

  claim routing.runs(order, names[at].key, day) == every i in 0..names.size {
    if names[i].key == names[at].key { routing.runs(earlier, earlier.names()[i].key, day) }
  }
}
