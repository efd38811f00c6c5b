// Undoing an ending.
import tasks
import server/scenarios { Reply, TestClient, anonymous }
import /src/main { with_server }
import /src/samples { house }
import ./helpers {
  account_id, close, crash_and_restart, delivered, elm, elm_rd, end, ended_column, expect_conflict,
  expect_refusal, file, file_verified, Filing, hill, hire, lees_move, log_in, look_up, quay, reject,
  renaming_loop, restore, sent, sign_up, stays, verify, withdraw,
}

// Expects `ended` to have just Ann's three names, each ended by her on 31 May.
fn expect_ann_ended_in_may(order: Reply) {
  expect ended_column(order, "name") == ["Ann Lee", "A. Lee", "Ann Smith"]
  expect ended_column(order, "last_day").all(day => day == "2027-05-31")
  expect ended_column(order, "by") == List.filled(3, account_id("ann"))
}

// The Lees' move, which the clerk has ended in March for "A. Lee", and then Ann in May for herself.
fn file_twice_ended(ann: TestClient, clerk: TestClient) -> Text {
  lees = file_verified(ann, clerk, lees_move())
  expect end(clerk, lees, "2027-03-31", ["A. Lee"]).status() == 200
  expect end(ann, lees, "2027-05-31", ["Ann Lee"]).status() == 200
  lees
}

test "a clerk restores an order that was cancelled by mistake, for just its own days"
    with scenarios {
  with_server(() => {
    (ann, cleo, sam) = (sign_up("ann"), hire("cleo", "clerk"), hire("sam", "sorter"))
    lees = file_verified(ann, cleo, lees_move())
    verified = ann.get("/orders/{lees}").body
    expect end(ann, lees, "2026-05-31").status() == 200 and stays(sam, "Cy Lee", elm)

    restored = restore(hire("dev", "clerk"), lees)
    expect restored.status() == 200 and restored.json_at("ended") == "[]"
    expect restored.body == verified
    for _ in 0..2 {
      expect ann.get("/orders/{lees}").body == verified
      for day in ["2027-03-01", "2027-08-31"] {
        expect look_up(sam, "Cy Lee", elm, day).body == sent("Cy Lee", quay, [lees])
        expect look_up(sam, "A. Lee", elm_rd, day).body == sent("Ann Lee", quay, [lees])
      }

      for day in ["2027-02-28", "2027-09-01"] {
        expect stays(sam, "Cy Lee", elm, day) and stays(sam, "A. Lee", elm_rd, day)
      }

      crash_and_restart()
    }
  })
}

test "one person is restored, a repeat changes nothing, and they can be ended again"
    with scenarios {
  with_server(() => {
    (ann, cleo, sam) = (sign_up("ann"), hire("cleo", "clerk"), hire("sam", "sorter"))
    lees = file_verified(ann, cleo, lees_move())
    expect end(ann, lees, "2027-05-31").status() == 200
    restored = restore(cleo, lees, ["cy lee"])
    expect_ann_ended_in_may(restored)
    expect look_up(sam, "Cy Lee", elm, "2027-06-01").body == sent("Cy Lee", quay, [lees])
    expect stays(sam, "Ann Lee", elm, "2027-06-01")

    again = restore(cleo, lees, ["cy lee"])
    expect again.status() == 200 and again.body == restored.body
    expect end(ann, lees, "2027-07-31", ["Cy Lee"]).status() == 200
    expect stays(sam, "Cy Lee", elm, "2027-08-01")
  })
}

test "a restored order joins its chain again, and the next order stays as it was" with scenarios {
  with_server(() => {
    (ann, cleo, sam) = (sign_up("ann"), hire("cleo", "clerk"), hire("sam", "sorter"))
    lees = file_verified(ann, cleo, lees_move())
    onward = file_verified(ann, cleo, Filing { from: quay, to: hill })
    shown = ann.get("/orders/{onward}").body
    expect end(ann, lees, "2027-03-31").status() == 200 and restore(cleo, lees).status() == 200
    expect look_up(sam, "Ann Smith", elm).body == sent("Ann Lee", hill, [lees, onward])
    expect ann.get("/orders/{onward}").body == shown
  })
}

// ## Other names

test "a full name comes back with the other names that ended only because it did" with scenarios {
  with_server(() => {
    (ann, cleo, sam) = (sign_up("ann"), hire("cleo", "clerk"), hire("sam", "sorter"))
    lees = file_twice_ended(ann, cleo)
    restored = restore(cleo, lees, ["Ann Lee"])
    expect ended_column(restored, "name") == ["A. Lee"]
      and ended_column(restored, "last_day") == ["2027-03-31"]
    expect look_up(sam, "Ann Smith", elm, "2027-06-01").body == sent("Ann Lee", quay, [lees])
    expect stays(sam, "A. Lee", elm, "2027-06-01")

    expect restore(cleo, lees).json_at("ended") == "[]"
    expect look_up(sam, "A. Lee", elm, "2027-06-01").body == sent("Ann Lee", quay, [lees])
  })
}

test "a restored other name still stops when its full name does" with scenarios {
  with_server(() => {
    (ann, cleo, sam) = (sign_up("ann"), hire("cleo", "clerk"), hire("sam", "sorter"))
    lees = file_twice_ended(ann, cleo)
    expect_ann_ended_in_may(restore(cleo, lees, ["A. Lee"]))
    expect look_up(sam, "A. Lee", elm, "2027-05-31").body == sent("Ann Lee", quay, [lees])
    expect stays(sam, "A. Lee", elm, "2027-06-01")
  })
}

test "an other name that's restored before its full name comes back with it" with scenarios {
  with_server(() => {
    (ann, cleo) = (sign_up("ann"), hire("cleo", "clerk"))
    lees = file_twice_ended(ann, cleo)
    shown = end(ann, lees, "2027-03-15", ["Ann Lee"]).body
    expect restore(cleo, lees, ["A. Lee"]).body == shown
    expect restore(cleo, lees, ["Ann Lee"]).json_at("ended") == "[]"
  })
}

// ## Who may restore, and what

test "only a clerk restores an order, and only names that it has" with scenarios {
  with_server(() => {
    (ann, cleo) = (sign_up("ann"), hire("cleo", "clerk"))
    lees = file_verified(ann, cleo, lees_move())
    shown = end(ann, lees, "2027-05-31").body
    for other in [ann, sign_up("bo"), hire("sam", "sorter"), log_in("pat")] {
      for id in [copy lees, "nothing"] { expect_refusal(restore(other, id), 403, "not_allowed") }
      expect ann.get("/orders/{lees}").body == shown
    }

    expect restore(anonymous(), lees).status() == 401 and restore(cleo, "nothing").status() == 404
    expect_refusal(restore(cleo, lees, ["Cy Lee", "Di Lee"]), 400, "not_named")
    expect ann.get("/orders/{lees}").body == shown
    for body in [`{"people":[]}`, `{"people":null}`, `{"person":["Cy Lee"]}`, ""] {
      expect cleo.post("/orders/{lees}/restore", body).status() == 400
      expect ann.get("/orders/{lees}").body == shown
    }
  })
}

test "a clerk restores only a verified order, and never their own" with scenarios {
  with_server(() => {
    (ann, cleo, dev) = (sign_up("ann"), hire("cleo", "clerk"), hire("dev", "clerk"))
    ids = [0; 3].map(_ => file(ann, lees_move()))
    expect reject(cleo, ids[1]).status() == 200
    expect withdraw(ann, ids[2]).status() == 200
    for id in ids { expect_refusal(restore(cleo, id), 409, "not_verified") }

    own = file_verified(cleo, dev, lees_move())
    expect_refusal(restore(cleo, own), 403, "own_order")
    shown = end(cleo, own, "2027-05-31").body
    expect_refusal(restore(cleo, own), 403, "own_order")
    expect cleo.get("/orders/{own}").body == shown
  })
}

test "a clerk restores an order whose filer's account is closed" with scenarios {
  with_server(() => {
    (ann, cleo) = (sign_up("ann"), hire("cleo", "clerk"))
    id = file_verified(ann, cleo, Filing { from: elm, to: quay })
    expect end(ann, id, "2027-03-31").status() == 200
    expect close(log_in("pat"), account_id("ann")).status() == 200
    expect stays(cleo, "Ann Lee", elm)

    restored = restore(cleo, id)
    expect restored.status() == 200 and restored.json_at("ended") == "[]"
    expect look_up(cleo, "Ann Lee", elm).body == sent("Ann Lee", quay, [id])
  })
}

test "restoring is refused if an order that was verified since would overlap it or close a loop"
    with scenarios {
  (from, to, code) = each((elm_rd, hill, "overlap"), (quay, elm_rd, "loop"))
  with_server(() => {
    (ann, cleo) = (sign_up("ann"), hire("cleo", "clerk"))
    lees = file_verified(ann, cleo, lees_move())
    shown = end(ann, lees, "2027-05-31").body
    cys_move = Filing {
      people: ["Cy Lee"],
      from,
      to,
      first_day: "2027-08-31",
      last_day: "2027-12-31",
    }

    cys = file_verified(ann, cleo, cys_move)

    refusal = restore(cleo, lees)
    expect_conflict(refusal, code, "Cy Lee", [cys])
    expect refusal.text_at("day") == "2027-08-31" and ann.get("/orders/{lees}").body == shown

    // The names that nothing is in the way of can come back, and the rest once it's settled.
    expect ended_column(restore(cleo, lees, ["Ann Lee"]), "name") == ["Cy Lee"]
    expect end(ann, cys, "2027-08-30").status() == 200
    expect restore(cleo, lees).json_at("ended") == "[]"
  })
}

// ## Races and faults

test "when the sides of a loop are restored and verified at once, one is refused" with scenarios {
  with_server(() => {
    ann = sign_up("ann")
    clerks = ["cleo", "dev", "eli"].map(name => hire(name, "clerk"))
    ids = renaming_loop().map(order => file(ann, order))
    for id in ids[..2] {
      expect verify(clerks[0], id).status() == 200 and end(ann, id, "2026-05-31").status() == 200
    }

    statuses = simulate(only: [], () => tasks.map_index(3, i => match i {
      2 => verify(clerks[i], ids[i]).status()
      else => restore(clerks[i], ids[i]).status()
    }))

    expect statuses.sorted() == [200, 200, 409]
  })
}

test "when names are restored and ended at once, none of the changes is lost" with scenarios {
  with_server(() => {
    (ann, cleo, dev) = (sign_up("ann"), hire("cleo", "clerk"), hire("dev", "clerk"))
    lees = file_twice_ended(ann, cleo)
    statuses = simulate(only: [], () => tasks.map_index(3, i => match i {
      0 => restore(cleo, lees, ["Ann Lee"]).status()
      1 => restore(dev, lees, ["A. Lee"]).status()
      else => end(ann, lees, "2027-07-31", ["Cy Lee"]).status()
    }))

    expect statuses == [200, 200, 200]
      and ended_column(ann.get("/orders/{lees}"), "name") == ["Cy Lee"]
  })
}

test "whatever fails, an acknowledged restoring is kept, and a retry doesn't undo a later ending"
    with scenarios {
  with_server(() => {
    (ann, cleo) = (sign_up("ann"), hire("cleo", "clerk"))
    id = file_verified(ann, cleo, Filing { from: house(1), to: house(2) })
    expect end(ann, id, "2027-02-28").status() == 200

    once = cleo.with_header("idempotency-key", "k")
    reply = simulate(() => restore(once, id))
    crash_and_restart()
    if reply.end is :status(200) { expect ann.get("/orders/{id}").body == reply.body }

    retry = restore(once, id)
    expect retry.status() == 200 and delivered(cleo, "Ann Lee", 1, 20) == 2
    expect end(ann, id, "2027-03-15").status() == 200
    expect restore(once, id).body == retry.body and delivered(cleo, "Ann Lee", 1, 20) == 1
  })
}
