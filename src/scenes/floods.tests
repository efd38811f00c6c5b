// The limits on undecided orders, and on joining.
import tasks
import server/scenarios { start, wait }
import /src/main { with_server }
import ./helpers {
  account_id, elm, end, expect_refusal, file_many, file_once, Filing, hire, listed, log_in, quay,
  reject, set_role, sign_up, try_filing, try_joining, verify, withdraw,
}

test "a resident has ten places for undecided orders, and only a clerk's decision frees one"
    with scenarios {
  with_server(() => {
    (ann, mal, cleo) = (sign_up("ann"), sign_up("mal"), hire("cleo", "clerk"))
    expect file_many(mal, 10) == List.filled(10, 201)
    one_more = Filing { from: elm, to: quay }
    expect_refusal(try_filing(mal, one_more), 409, "too_many_undecided")
    expect file_many(ann, 1) == [201]

    ids = listed(mal, "/orders")
    expect withdraw(mal, ids[0]).status() == 200
    expect_refusal(try_filing(mal, one_more), 409, "too_many_undecided")
    expect file_many(ann, 1) == [201]

    expect reject(cleo, ids[1]).status() == 200 and verify(cleo, ids[2]).status() == 200
    expect file_many(mal, 3) == [201, 201, 409] and file_many(ann, 1) == [201]
    for staff in [hire("sam", "sorter"), cleo, log_in("pat")] {
      expect file_many(staff, 11) == List.filled(11, 201)
    }
  })
}

test "an order that makes no sense is refused as such, even with no place for it" with scenarios {
  with_server(() => {
    ann = sign_up("ann")
    expect file_many(ann, 10) == List.filled(10, 201)
    nowhere = Filing { from: elm, to: elm }
    expect_refusal(try_filing(ann, nowhere), 400, "same_address")
    away = Filing { from: elm, to: quay }
    expect_refusal(try_filing(ann, away), 409, "too_many_undecided")
  })
}

test "an account that's over the limit keeps its orders, and can withdraw and end them"
    with scenarios {
  with_server(() => {
    (mal, cleo) = (hire("mal", "sorter"), hire("cleo", "clerk"))
    expect file_many(mal, 13) == List.filled(13, 201)
    expect set_role(log_in("pat"), account_id("mal"), "resident").status() == 200
    start([])

    ids = listed(mal, "/orders")
    expect ids.size == 13 and file_many(mal, 1) == [409]
    expect verify(cleo, ids[0]).status() == 200 and end(mal, ids[0], "2027-03-15").status() == 200
    expect withdraw(mal, ids[1]).status() == 200
    expect file_many(mal, 1) == [409]
  })
}

test "when three orders race for the last place, one gets it, and can be repeated" with scenarios {
  with_server(() => {
    mal = sign_up("mal")
    expect file_many(mal, 9) == List.filled(9, 201)
    replies = simulate(only: [], () => tasks.map_index(3, key => file_once(mal, key)))
    expect replies.map(reply => reply.status()).sorted() == [201, 409, 409]
    for key, reply in replies {
      repeat = file_once(mal, key)
      expect repeat.status() == reply.status() and repeat.body == reply.body
    }

    expect listed(mal, "/orders").size == 10
  })
}

// Tries to make that many accounts, one after another, and returns each reply's status.
fn join_many(prefix: Str, count: Size) -> List<Int> {
  List.filled_by(count, i => try_joining("{prefix}{i}").status())
}

test "one network address joins 60 times at once, and then once a minute" with scenarios {
  with_server(() => {
    expect join_many("early", 70) == List.filled(60, 201) + List.filled(10, 429)
    wait(5m)
    expect join_many("late", 6) == List.filled(5, 201) + [429]
  })
}
