// Verifying, rejecting and withdrawing. What keeps an order from being verified is in
// conflicts.tests.
import json
import tasks
import server/scenarios { Reply, TestClient }
import /src/main { with_server }
import /src/samples { house }
import ./helpers {
  account_id, crash_and_restart, delivered, elm, end, expect_refusal, file, Filing, hire, listed,
  log_in, quay, reject, set_role, sign_up, verify, withdraw,
}

test "a clerk rejects an order from the queue, and its filer is told why" with scenarios {
  with_server(() => {
    (ann, cleo) = (sign_up("ann"), hire("cleo", "clerk"))
    ids = [2, 3].map(to => file(ann, Filing { from: house(1), to: house(to) }))
    expect cleo.get("/queue").text_at("orders.0.id") == ids[0]
    expect reject(cleo, ids[0]).text_at("decided_by") == account_id("cleo")

    rejected = ann.get("/orders/{ids[0]}")
    expect rejected.text_at("status") == "rejected"
      and rejected.text_at("reason") == "No proof of address."
    queue = cleo.get("/queue")
    expect queue.int_at("orders.size") == 1 and queue.text_at("orders.0.id") == ids[1]
    expect_refusal(reject(cleo, ids[0]), 409, "not_pending")
    expect_refusal(verify(cleo, ids[0]), 409, "not_pending")
  })
}

test "a rejection needs a reason, of up to 1,000 characters" with scenarios {
  with_server(() => {
    (id, cleo) = (file(sign_up("ann"), Filing { from: elm, to: quay }), hire("cleo", "clerk"))
    statuses = [" ", "a".repeat(1_001), "\u{e9}".repeat(1_000)].map(reason => {
      cleo.post("/orders/{id}/reject", json.object().put("reason", reason).finish()).status()
    })

    expect statuses == [400, 400, 200]
  })
}

test "only its filer withdraws an order, and only while it's pending" with scenarios {
  with_server(() => {
    (ann, cleo) = (sign_up("ann"), hire("cleo", "clerk"))
    id = file(ann, Filing { from: house(1), to: house(2) })
    expect withdraw(sign_up("bo"), id).status() == 404
    expect withdraw(cleo, id).status() == 403
    expect withdraw(ann, id).text_at("status") == "withdrawn"
    expect_refusal(withdraw(ann, id), 409, "not_pending")
    expect_refusal(reject(cleo, id), 409, "not_pending")
  })
}

test "only a clerk decides, and never on their own order" with scenarios {
  with_server(() => {
    (ann, cleo, dismissed) = (sign_up("ann"), hire("cleo", "clerk"), hire("dev", "clerk"))
    expect set_role(log_in("pat"), account_id("dev"), "resident").status() == 200
    id = file(ann, Filing { from: house(1), to: house(2) })
    for other in [ann, hire("sam", "sorter"), log_in("pat"), dismissed] {
      expect verify(other, id).status() == 403
      expect reject(other, id).status() == 403 and other.get("/queue").status() == 403
    }

    own = file(cleo, Filing { people: ["Cleo Diaz"], from: house(3), to: house(4) })
    expect_refusal(verify(cleo, own), 403, "own_order")
    expect_refusal(reject(cleo, own), 403, "own_order")
  })
}

test "a dismissed clerk can't see an order again by repeating a request" with scenarios {
  with_server(() => {
    id = file(sign_up("ann"), Filing { from: house(1), to: house(2) })
    cleo = hire("cleo", "clerk").with_header("idempotency-key", "k")
    expect verify(cleo, id).contains("2 Elm Road") and verify(cleo, id).contains("2 Elm Road")
    expect set_role(log_in("pat"), account_id("cleo"), "resident").status() == 200
    expect not verify(cleo, id).contains("2 Elm Road")
  })
}

test "when an order is verified, rejected and withdrawn at once, just one of them happens"
    with scenarios {
  with_server(() => {
    (ann, cleo, dev) = (sign_up("ann"), hire("cleo", "clerk"), hire("dev", "clerk"))
    id = file(ann, Filing { from: house(1), to: house(2) })
    replies = simulate(only: [], () => tasks.map_index(3, i => match i {
      0 => verify(cleo, id)
      1 => reject(dev, id)
      else => withdraw(ann, id)
    }))

    expect replies.map(reply => reply.status()).sorted() == [200, 409, 409]
    for reply in replies {
      if reply.status() == 200 { expect ann.get("/orders/{id}").body == reply.body }
    }
  })
}

// Verifies, rejects, withdraws or ends one of four orders. A repeat has the same idempotency key.
fn settle_once(filer: TestClient, clerk: TestClient, ids: [Text], at: Int) -> Reply {
  by = (if at < 2 { clerk } else { filer }).with_header("idempotency-key", "key-{at}")
  match at {
    0 => verify(by, ids[at])
    1 => reject(by, ids[at])
    2 => withdraw(by, ids[at])
    else => end(by, ids[at], "2027-03-14")
  }
}

test "whatever fails, an acknowledged decision or ending is kept, and lookups follow it"
    with scenarios {
  with_server(() => {
    (ann, cleo) = (sign_up("ann"), hire("cleo", "clerk"))
    ids = [0, 1, 2, 3].map(from => file(ann, Filing { from: house(from), to: house(9) }))
    expect verify(cleo, ids[3]).status() == 200

    replies = simulate(() => tasks.map_index(4, at => settle_once(ann, cleo, ids, at)))
    crash_and_restart()
    for at, reply in replies {
      if reply.end is :status(200) { expect ann.get("/orders/{ids[at]}").body == reply.body }
    }

    for at, id in ids {
      retry = settle_once(ann, cleo, ids, at)
      expect retry.status() == 200 and ann.get("/orders/{id}").body == retry.body
    }

    expect [0, 1, 2, 3].map(at => delivered(cleo, "Ann Lee", at, 14)) == [9, 1, 2, 9]
    expect [0, 1, 2, 3].map(at => delivered(cleo, "Ann Lee", at, 15)) == [9, 1, 2, 3]
    expect listed(cleo, "/queue").is_empty()
  })
}
