// Ending a verified order early, for some or all of its names.
import tasks
import server/scenarios
import /src/main { with_server }
import /src/samples { house }
import ./helpers {
  account_id, aliases, crash_and_restart, delivered, elm, elm_rd, end, ended_column,
  expect_conflict, expect_refusal, file, file_verified, Filing, hill, hire, lees_move,
  lees_move_with_initial, log_in, look_up, quay, restore, sent, sign_up, stays, verify,
}

test "a verified order is ended by its filer or a clerk, for people that it names" with scenarios {
  with_server(() => {
    (ann, cleo, sam) = (sign_up("ann"), hire("cleo", "clerk"), hire("sam", "sorter"))
    id = file(ann, Filing {
      from: house(1),
      to: house(2),
      first_day: "2027-03-10",
      last_day: "2027-03-20",
    })

    expect_refusal(end(ann, id, "2027-03-15"), 409, "not_verified")
    expect verify(cleo, id).status() == 200
    for other in [sign_up("bo"), sam, log_in("pat")] {
      expect end(other, id, "2027-03-15").status() == 404
    }

    expect_refusal(end(ann, id, "2027-03-15", ["Ann Lee", "Cy Lee"]), 400, "not_named")
    expect_refusal(end(ann, id, "2027-03-21"), 409, "ends_earlier")
    for nobody in ["null", "[]"] {
      body = `{"last_day":"2027-03-15","people":NOBODY}`.replace("NOBODY", nobody)
      expect ann.post("/orders/{id}/end", body).status() == 400
    }

    expect delivered(sam, "Ann Lee", 1, 20) == 2

    // A last day before the first cancels it altogether.
    expect end(cleo, id, "2027-03-09").text_at("ended.0.by") == account_id("cleo")
    expect [9, 10].map(day => delivered(sam, "Ann Lee", 1, day)) == [1, 1]
    _ = file_verified(ann, cleo, Filing { from: house(2), to: house(1) })
  })
}

test "one of a family moves back home, once the first order has ended for her" with scenarios {
  with_server(() => {
    (ann, cleo, sam) = (sign_up("ann"), hire("cleo", "clerk"), hire("sam", "sorter"))
    both = Filing { people: ["Ann Lee", "Cy Lee"], from: house(1), to: house(2) }
    away = file_verified(ann, cleo, both)
    _ = file_verified(ann, cleo, Filing {
      ..both,
      from: house(2),
      to: house(3),
      first_day: "2027-03-05",
    })

    home = file(ann, Filing { from: house(3), to: house(1), first_day: "2027-03-15" })
    expect_refusal(verify(cleo, home), 409, "loop")

    // The last day counts, so this still leaves a loop on the 15th.
    expect end(ann, away, "2027-03-15", ["ann lee"]).text_at("ended.0.name") == "Ann Lee"
    expect verify(cleo, home).text_at("day") == "2027-03-15"
    expect end(ann, away, "2027-03-14", ["Ann Lee"]).int_at("ended.size") == 1
    expect verify(cleo, home).status() == 200

    expect [1, 2, 3].map(at => delivered(sam, "Ann Lee", at, 14)) == [3, 3, 3]
    expect [1, 2, 3].map(at => delivered(sam, "Ann Lee", at, 15)) == [1, 1, 1]
    expect [1, 2, 3].map(at => delivered(sam, "Cy Lee", at, 15)) == [3, 3, 3]

    // Ending it later for everyone doesn't bring Ann's loop back.
    expect_refusal(end(ann, away, "2027-03-20", ["Ann Lee"]), 409, "ends_earlier")
    expect end(ann, away, "2027-03-20").text_at("ended.0.last_day") == "2027-03-14"
    expect [20, 21].map(day => delivered(sam, "Cy Lee", 1, day)) == [3, 1]
    expect delivered(sam, "Ann Lee", 1, 15) == 1
  })
}

test "when an order is ended three ways at once, each person keeps their earliest day"
    with scenarios {
  with_server(() => {
    (ann, cleo, sam) = (sign_up("ann"), hire("cleo", "clerk"), hire("sam", "sorter"))
    family: List<Text> = ["Ann Lee", "Cy Lee", "Di Lee"]
    id = file_verified(ann, cleo, Filing {
      people: family,
      from: house(1),
      to: house(2),
      first_day: "2027-03-10",
      last_day: "2027-03-20",
    })

    statuses = simulate(only: [], () => tasks.map_index(3, i => match i {
      0 => end(ann, id, "2027-03-12", ["Ann Lee"]).status()
      1 => end(cleo, id, "2027-03-14", ["Cy Lee"]).status()
      else => end(ann, id, "2027-03-16").status()
    }))

    expect statuses == [200, 200, 200]
    for at, name in family {
      last = 12 + 2 * at
      expect [last, last + 1].map(day => delivered(sam, name, 1, day)) == [2, 1]
    }
  })
}

// ## Other names

test "an other name is ended by itself, so that a relative can have it" with scenarios {
  with_server(() => {
    (ann, cleo, sam) = (sign_up("ann"), hire("cleo", "clerk"), hire("sam", "sorter"))
    lees = file_verified(ann, cleo, lees_move())
    als = file(sign_up("al"), Filing {
      people: ["Al Lee"],
      other_names: aliases("Al Lee", ["A Lee"]),
      from: elm_rd,
      to: hill,
      first_day: "2027-05-01",
    })

    expect_conflict(verify(cleo, als), "overlap", "A Lee", [lees])
    expect ended_column(end(cleo, lees, "2027-04-30", ["A. Lee"]), "name") == ["A. Lee"]
    expect verify(cleo, als).status() == 200

    expect look_up(sam, "A. Lee", elm_rd, "2027-04-30").body == sent("Ann Lee", quay, [lees])
    expect look_up(sam, "A. Lee", elm_rd, "2027-05-01").body == sent("Al Lee", hill, [als])
    expect look_up(sam, "Ann Smith", elm_rd, "2027-05-01").body == sent("Ann Lee", quay, [lees])
    expect stays(sam, "A. Lee", elm, "2027-05-01")
  })
}

test "a full name ends a person under all of their names" with scenarios {
  with_server(() => {
    (ann, cleo, sam) = (sign_up("ann"), hire("cleo", "clerk"), hire("sam", "sorter"))
    lees = file_verified(ann, cleo, lees_move())
    back = Filing { from: quay, to: elm_rd, first_day: "2027-06-01" }
    home = file(ann, back)
    expect_conflict(verify(cleo, home), "loop", "Ann Lee", [lees])

    expect end(ann, lees, "2027-03-31", ["Ann Smith"]).status() == 200
    order = end(ann, lees, "2027-05-31", ["Ann Lee"])
    expect ended_column(order, "name") == ["Ann Lee", "A. Lee", "Ann Smith"]
    expect ended_column(order, "last_day") == ["2027-05-31", "2027-05-31", "2027-03-31"]
    expect end(ann, lees, "2027-06-15", ["A. Lee"]).body == order.body
    expect_refusal(end(ann, lees, "2027-05-15", ["Ann Smith"]), 409, "ends_earlier")
    expect_refusal(end(ann, lees, "2027-05-01", ["1 Elm Rd"]), 400, "not_named")

    expect verify(cleo, home).status() == 200
    expect stays(sam, "A. Lee", elm, "2027-06-01")
    expect look_up(sam, "Cy Lee", elm, "2027-06-01").body == sent("Cy Lee", quay, [lees])
  })
}

test "a name's ending is shown as set by whoever first gave it that day as its own" with scenarios {
  with_server(() => {
    (ann, cleo) = (sign_up("ann"), hire("cleo", "clerk"))
    (anns, cleos) = (account_id("ann"), account_id("cleo"))
    lees = file_verified(ann, cleo, lees_move())
    expect ended_column(end(ann, lees, "2027-08-31", ["A. Lee", "Ann Lee"]), "by").is_empty()
    expect ended_column(end(cleo, lees, "2027-05-31", ["A. Lee"]), "by") == [cleos]
    expect ended_column(end(ann, lees, "2027-05-31", ["Ann Lee"]), "by") == [anns, cleos, anns]
    expect ended_column(end(cleo, lees, "2027-05-31", ["Ann Smith"]), "by") == [anns, cleos, cleos]
    expect ended_column(end(ann, lees, "2027-05-31", ["Ann Smith"]), "by") == [anns, cleos, cleos]

    for_everyone = end(ann, lees, "2027-03-15")
    expect ended_column(for_everyone, "name") == ["Ann Lee", "Cy Lee", "A. Lee", "Ann Smith"]
    expect ended_column(for_everyone, "last_day").all(day => day == "2027-03-15")
    expect ended_column(for_everyone, "by").all(by => by == anns)
  })
}

// ## A name that an ending lists gets a day of its own

test "a relative keeps an other name that an ending listed, even along with its full name"
    with scenarios {
  with_server(() => {
    (ann, cleo, sam) = (sign_up("ann"), hire("cleo", "clerk"), hire("sam", "sorter"))
    lees = file_verified(ann, cleo, lees_move())
    expect end(ann, lees, "2027-03-31", ["Ann Lee", "A. Lee"]).status() == 200
    expect end(ann, lees, "2027-03-31", ["Ann Smith"]).status() == 200
    als_move = Filing { people: ["A Lee"], from: elm, to: hill, first_day: "2027-04-01" }
    als = file_verified(sign_up("al"), cleo, als_move)

    expect_conflict(restore(cleo, lees), "overlap", "A. Lee", [als])
    expect ended_column(restore(cleo, lees, ["Ann Lee"]), "name") == ["A. Lee", "Ann Smith"]
    expect_conflict(restore(cleo, lees, ["A. Lee"]), "overlap", "A. Lee", [als])
    expect look_up(sam, "A. Lee", elm).body == sent("A Lee", hill, [als])
  })
}

test "a relative keeps an other name that was ended on the day when its full name stops"
    with scenarios {
  with_server(() => {
    (ann, cleo) = (sign_up("ann"), hire("cleo", "clerk"))
    (anns, cleos) = (account_id("ann"), account_id("cleo"))
    lees = file_verified(ann, cleo, lees_move_with_initial())
    expect end(ann, lees, "2027-03-31").status() == 200
    order = end(cleo, lees, "2027-03-31", ["A. Lee"])
    expect ended_column(order, "last_day") == ["2027-03-31", "2027-03-31", "2027-03-31"]

    restored = restore(cleo, lees, ["Ann Lee"])
    for _ in 0..2 {
      expect look_up(cleo, "Ann Lee", elm).body == sent("Ann Lee", quay, [lees])
      expect stays(cleo, "A. Lee", elm)
      crash_and_restart()
    }

    expect ended_column(order, "by") == [anns, anns, cleos]
    expect ended_column(restored, "name") == ["Cy Lee", "A. Lee"]
      and ended_column(restored, "by") == [anns, cleos]
    expect ended_column(restored, "last_day") == ["2027-03-31", "2027-03-31"]
  })
}

test "an other name gets a day of its own, though its full name stops earlier" with scenarios {
  with_server(() => {
    (ann, cleo) = (sign_up("ann"), hire("cleo", "clerk"))
    lees = file_verified(ann, cleo, lees_move_with_initial())
    cancelled = end(ann, lees, "2026-05-31")
    expect ended_column(cancelled, "by") == List.filled(3, account_id("ann"))
    als_move = Filing { people: ["A. Lee"], from: elm, to: hill, first_day: "2027-04-01" }
    als = file_verified(sign_up("al"), cleo, als_move)

    expect end(cleo, lees, "2027-03-31", ["A. Lee"]).body == cancelled.body
    expect_refusal(end(cleo, lees, "2027-04-30", ["A. Lee"]), 409, "ends_earlier")

    restored = restore(cleo, lees, ["Ann Lee", "Cy Lee"])
    expect ended_column(restored, "name") == ["A. Lee"]
      and ended_column(restored, "last_day") == ["2027-03-31"]
    expect ended_column(restored, "by") == [account_id("cleo")]
    expect look_up(cleo, "A. Lee", elm, "2027-03-31").body == sent("Ann Lee", quay, [lees])
    expect look_up(cleo, "A. Lee", elm).body == sent("A. Lee", hill, [als])
  })
}
