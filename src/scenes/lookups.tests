// Where a letter goes, and who may ask.
import server/scenarios { anonymous, set_disk_fault, start }
import /src/envelope { Address }
import /src/main { with_server }
import /src/samples { house }
import ./helpers {
  account_id, aliases, crash_and_restart, delivered, elm, elm_rd, end, file, file_verified, Filing,
  hill, hire, lees_move, log_in, look_up, mill, quay, renaming_loop, sent, set_role, sign_up, stays,
  verify,
}

test "an order diverts the people it names, from its first day to its last" with scenarios {
  with_server(() => {
    (ann, cleo, sam) = (sign_up("ann"), hire("cleo", "clerk"), hire("sam", "sorter"))
    _ = file_verified(ann, cleo, Filing {
      people: ["Ann Lee", "Cy Lee"],
      from: house(1),
      to: house(2),
      first_day: "2027-03-10",
      last_day: "2027-03-20",
    })

    expect [9, 10, 20, 21].map(day => delivered(sam, "ANN LEE", 1, day)) == [1, 2, 2, 1]
    expect delivered(sam, "Cy Lee", 1, 15) == 2 and delivered(sam, "Ann Lee", 3, 15) == 3
    expect look_up(sam, "Di Lee", Address { ..elm, postcode: "ab12cd" }, "2027-03-15").body
      == `{"name":"Di Lee","deliver_to":{"street":"1 Elm Road","postcode":"ab12cd"},"redirected":false,"orders":[]}`
  })
}

test "a chain is followed as far as its orders are verified, in force and name the person"
    with scenarios {
  with_server(() => {
    (ann, cleo, sam) = (sign_up("ann"), hire("cleo", "clerk"), hire("sam", "sorter"))
    both = Filing { people: ["Ann Lee", "Cy Lee"], from: house(1), to: house(2) }
    first = file_verified(ann, cleo, both)
    second = file_verified(ann, cleo, Filing {
      from: house(2),
      to: house(3),
      first_day: "2027-03-10",
      last_day: "2027-03-20",
    })

    third = file(ann, Filing { from: house(3), to: house(4) })
    expect [9, 10, 21].map(day => delivered(sam, "Ann Lee", 1, day)) == [2, 3, 2]
    expect delivered(sam, "Cy Lee", 1, 15) == 2

    expect verify(cleo, third).status() == 200
    crash_and_restart()
    expect [9, 10, 21].map(day => delivered(sam, "Ann Lee", 1, day)) == [2, 4, 2]
    reply = look_up(sam, "Ann Lee", elm, "2027-03-15")
    expect reply.json_at("redirected") == "true"
    expect [0, 1, 2].map(i => reply.text_at("orders.{i}")) == [first, second, third]
  })
}

test "the server starts on a full disk, and still answers sorters" with scenarios {
  with_server(() => {
    (ann, cleo) = (sign_up("ann"), hire("cleo", "clerk"))
    _ = file_verified(ann, cleo, Filing { from: house(1), to: house(2) })
    set_disk_fault(:full)
    start([])
    expect delivered(cleo, "Ann Lee", 1, 15) == 2
  })
}

// ## Other names and streets

test "once it's verified, an order takes each spelling that it states, and no other"
    with scenarios {
  with_server(() => {
    (ann, cleo, sam) = (sign_up("ann"), hire("cleo", "clerk"), hire("sam", "sorter"))
    lees = file(ann, lees_move())
    expect stays(sam, "A. Lee", elm_rd)
    expect verify(cleo, lees).status() == 200

    for _ in 0..2 {
      to_ann = sent("Ann Lee", quay, [lees])
      expect look_up(sam, "a lee", Address { ..elm, street: "1 ELM RD." }).body == to_ann
      expect look_up(sam, "Ann Smith", elm).body == to_ann
        and look_up(sam, "Ann Lee", elm_rd).body == to_ann
      expect look_up(sam, "Cy Lee", elm_rd).body == sent("Cy Lee", quay, [lees])
      expect stays(sam, "Al Lee", elm) and stays(sam, "C. Lee", elm)
      expect stays(sam, "Ann Lee", Address { ..elm_rd, postcode: "AB1 2CE" })
      crash_and_restart()
    }
  })
}

test "a letter goes on under the full name, and a spelling counts for its own order alone"
    with scenarios {
  with_server(() => {
    (ann, cleo, sam) = (sign_up("ann"), hire("cleo", "clerk"), hire("sam", "sorter"))
    [lees, onward, als] = [
      lees_move(),
      Filing { people: ["ANN LEE"], from: quay, to: hill },
      Filing {
        people: ["Al Lee"],
        other_names: aliases("Al Lee", ["A. Lee"]),
        from: quay,
        to: mill,
      },
    ].map(order => file_verified(ann, cleo, order)) else panic("there are three")

    expect look_up(sam, "A. Lee", elm_rd).body == sent("ANN LEE", hill, [lees, onward])
    expect look_up(sam, "A. Lee", quay).body == sent("Al Lee", mill, [als])
    expect stays(sam, "Ann Smith", quay)
  })
}

test "an order along the way takes a letter by an other name and an other street" with scenarios {
  with_server(() => {
    (ann, cleo, sam) = (sign_up("ann"), hire("cleo", "clerk"), hire("sam", "sorter"))
    [to_quay, to_hill, back] = renaming_loop()
    ids = [to_quay, to_hill, Filing { ..back, to: mill }].map(
      order => file_verified(ann, cleo, order)
    )
    expect look_up(sam, "Ann Smith", elm).body == sent("Ann Lee", mill, ids)
    expect look_up(sam, "Ann Smith", quay).body == sent("Ann Lee", mill, ids[1..])
  })
}

// ## Who may ask

test "only sorters and clerks look up, and a sorter can't read the order" with scenarios {
  with_server(() => {
    (ann, cleo, sam) = (sign_up("ann"), hire("cleo", "clerk"), hire("sam", "sorter"))
    id = file_verified(ann, cleo, Filing { from: house(1), to: house(2) })
    askers = [sam, cleo, ann, log_in("pat"), anonymous()]
    expect askers.map(asker => look_up(asker, "Ann Lee", elm).status()) == [200, 200, 403, 403, 401]
    expect sam.get("/orders/{id}").status() == 404
    expect sam.get("/destination?name=Ann+Lee&street=1+Elm+Road&postcode=ab12cd").status() == 400
  })
}

test "dismissed staff can't look up, but their decisions stand" with scenarios {
  with_server(() => {
    (ann, cleo, sam) = (sign_up("ann"), hire("cleo", "clerk"), hire("sam", "sorter"))
    id = file_verified(ann, cleo, Filing { from: house(1), to: house(2) })
    expect set_role(log_in("pat"), account_id("cleo"), "resident").status() == 200
    expect look_up(cleo, "Ann Lee", elm).status() == 403
      and end(cleo, id, "2027-03-12").status() == 404
    expect delivered(sam, "Ann Lee", 1, 15) == 2

    expect set_role(log_in("pat"), account_id("sam"), "resident").status() == 200
    expect look_up(sam, "Ann Lee", elm).status() == 403
  })
}
