// The overlaps and loops that keep an order from being verified.
import tasks
import server/scenarios
import /src/main { with_server }
import /src/samples { house }
import ./helpers {
  elm, expect_conflict, file, file_verified, Filing, hill, hire, quay, renaming_loop, sign_up,
  verify,
}

test "an order that's in conflict stays pending, and the clerk is told why" with scenarios {
  with_server(() => {
    (ann, cleo) = (sign_up("ann"), hire("cleo", "clerk"))
    away =
      file(ann, Filing { from: elm, to: quay, first_day: "2027-03-10", last_day: "2027-03-20" })
    expect verify(cleo, away).text_at("status") == "verified"

    for (from, to, code) in [(quay, elm, "loop"), (elm, hill, "overlap")] {
      id = file(ann, Filing { from, to, first_day: "2027-03-15", last_day: "2027-03-25" })
      refusal = verify(cleo, id)
      expect_conflict(refusal, code, "Ann Lee", [away])
      expect refusal.text_at("day") == "2027-03-15"
      expect ann.get("/orders/{id}").text_at("status") == "pending"
    }
  })
}

test "a conflict is reported for the first name that has one, and its overlap before its loop"
    with scenarios {
  with_server(() => {
    (ann, cleo) = (sign_up("ann"), hire("cleo", "clerk"))
    anns = file_verified(ann, cleo, Filing { from: elm, to: hill })
    cys = file_verified(ann, cleo, Filing { people: ["Cy Lee"], from: quay, to: elm })
    cy_first = file(ann, Filing { people: ["Cy Lee", "Ann Lee"], from: elm, to: quay })
    expect_conflict(verify(cleo, cy_first), "loop", "Cy Lee", [cys])

    _ = file_verified(ann, cleo, Filing { from: quay, to: elm })
    ann_first = file(ann, Filing { people: ["Ann Lee", "Cy Lee"], from: elm, to: quay })
    expect_conflict(verify(cleo, ann_first), "overlap", "Ann Lee", [anns])
  })
}

// With `only: []` there are no faults, and just the order of the server's tasks changes.
test "when three clerks verify the sides of a loop at once, one is refused" with scenarios {
  with_server(() => {
    ann = sign_up("ann")
    clerks = ["cleo", "dev", "eli"].map(name => hire(name, "clerk"))
    ids = [0, 1, 2].map(from => file(ann, Filing { from: house(from), to: house((from + 1) % 3) }))
    statuses = simulate(only: [], () => tasks.map_index(3, i => verify(clerks[i], ids[i]).status()))
    expect statuses.sorted() == [200, 200, 409]
  })
}

// ## A loop under two names

test "a letter can't come back under another name, whichever order is verified last"
    with scenarios {
  (last, step) = (each(0..3), each(1, 2))
  with_server(() => {
    (ann, cleo) = (sign_up("ann"), hire("cleo", "clerk"))
    ids = renaming_loop().map(order => file(ann, order))
    for turn in 1..=2 {
      expect verify(cleo, ids[(last + turn * step) % 3]).status() == 200
    }

    person = if last < 2 { "Ann Smith" } else { "Ann Lee" }
    expect_conflict(verify(cleo, ids[last]), "loop", person, ids[last + 1..] + ids[..last])
  })
}

test "those orders are all verified if they share no day" with scenarios {
  (last, step) = (each(0..3), each(1, 2))
  with_server(() => {
    (ann, cleo) = (sign_up("ann"), hire("cleo", "clerk"))
    [to_quay, to_hill, back] = renaming_loop()
    ids = [
      Filing { ..to_quay, last_day: "2027-05-31" },
      to_hill,
      Filing { ..back, first_day: "2027-06-01" },
    ].map(order => file(ann, order))

    for turn in 1..=3 {
      expect verify(cleo, ids[(last + turn * step) % 3]).status() == 200
    }
  })
}

test "when three clerks verify such a loop at once, one is refused" with scenarios {
  with_server(() => {
    ann = sign_up("ann")
    clerks = ["cleo", "dev", "eli"].map(name => hire(name, "clerk"))
    ids = renaming_loop().map(order => file(ann, order))
    statuses = simulate(only: [], () => tasks.map_index(3, i => verify(clerks[i], ids[i]).status()))
    expect statuses.sorted() == [200, 200, 409]
  })
}
