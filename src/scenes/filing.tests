// Filing an order, and reading it back.
import json
import tasks
import server/scenarios { anonymous }
import /src/envelope { Address }
import /src/main { with_server }
import /src/samples { house }
import ./helpers {
  aliases, elm, elm_rd, end, expect_refusal, file, file_once, Filing, hire, lees_move, listed, quay,
  reject, sign_up, try_filing, verify, withdraw,
}

test "a resident files an order, which is pending" with scenarios {
  with_server(() => {
    order = Filing {
      people: ["Ann Lee", "Cy Lee"],
      from: house(1),
      to: house(2),
      first_day: "2027-03-10",
      last_day: "2027-03-20",
    }

    filed = try_filing(sign_up("ann"), order)
    expect filed.status() == 201 and filed.text_at("status") == "pending"
    expect filed.int_at("people.size") == 2
    expect filed.text_at("from.street") == "1 Elm Road"
      and filed.text_at("to.street") == "2 Elm Road"
    expect filed.text_at("first_day") == "2027-03-10" and filed.text_at("last_day") == "2027-03-20"
    expect try_filing(anonymous(), Filing { from: house(1), to: house(2) }).status() == 401
  })
}

test "an order shows its other names and streets as they were filed, or empty" with scenarios {
  with_server(() => {
    (ann, cleo) = (sign_up("ann"), hire("cleo", "clerk"))
    other_names = aliases("CY  LEE.", ["c lee"]) + aliases("Ann Lee", ["A. Lee", "Ann Smith"])
    filed = try_filing(ann, Filing { ..lees_move(), other_names })
    expect filed.json_at("other_names") == json.encode(other_names)
    expect filed.json_at("other_streets") == `["1 Elm Rd"]`
    expect cleo.get("/queue").json_at("orders.0") == filed.body

    plain = try_filing(ann, Filing { from: house(1), to: house(2) })
    expect plain.json_at("other_names") == "[]" and plain.json_at("other_streets") == "[]"
  })
}

// This runs many times, each with a different fault: a crash, a power loss or a bad disk.
test "whatever fails, an acknowledged order is kept and a retry doesn't file it twice"
    with scenarios {
  with_server(() => {
    ann = sign_up("ann")
    replies = simulate(() => tasks.map_index(3, key => file_once(ann, key)))
    saved = ann.get("/orders")
    for reply in replies {
      if reply.end is :status(201) { expect saved.contains(reply.text_at("id")) }
    }

    retries = tasks.map_index(3, key => file_once(ann, key))
    expect retries.all(reply => reply.status() == 201)
    expect ann.get("/orders").int_at("orders.size") == 3
  })
}

// ## What is refused

test "an order that makes no sense is refused" with scenarios {
  with_server(() => {
    (ann, order) = (sign_up("ann"), Filing { from: elm, to: quay })
    for (bad, code) in [
      (Filing { ..order, to: elm }, "same_address"),
      (Filing { ..order, to: Address { ..elm, street: "1, ELM ROAD" } }, "same_address"),
      (Filing { ..order, first_day: "2027-03-11", last_day: "2027-03-10" }, "dates_reversed"),
      (Filing { ..order, people: ["Ann Lee", "ANN LEE"] }, "named_twice"),
    ] {
      expect_refusal(try_filing(ann, bad), 400, code)
    }

    for bad in [
      Filing { ..order, people: [] },
      Filing { ..order, people: [" "] },
      Filing { ..order, people: List.filled_by(51, i => "Lee {i}") },
      Filing { ..order, first_day: "2027-02-30" },
    ] {
      expect try_filing(ann, bad).status() == 400
    }

    one_day = Filing { ..order, first_day: "2027-03-10", last_day: "2027-03-10" }
    expect try_filing(ann, one_day).status() == 201
  })
}

test "other names and streets that make no sense are refused" with scenarios {
  with_server(() => {
    (ann, lees) = (sign_up("ann"), lees_move())
    anns = aliases("Ann Lee", ["A. Lee", "Ann Smith"])
    for (order, code) in [
      (Filing { ..lees, other_names: anns + aliases("Di Lee", ["D. Lee"]) }, "not_named"),
      (Filing { ..lees, other_names: anns + aliases("A. Lee", ["Annie Lee"]) }, "not_named"),
      (Filing { ..lees, other_names: anns + aliases("Ann Lee", ["cy lee"]) }, "named_twice"),
      (Filing { ..lees, other_names: anns + aliases("Cy Lee", ["A Lee"]) }, "named_twice"),
      (Filing { ..lees, other_streets: ["1 Elm Rd", "1 elm road"] }, "same_address"),
      (Filing { ..lees, other_streets: ["1 Elm Rd", "1 ELM RD."] }, "same_address"),
      (Filing { ..lees, to: elm_rd }, "same_address"),
    ] {
      expect_refusal(try_filing(ann, order), 400, code)
    }

    for bad in [Text(" "), "Ann\nLee", "a".repeat(201)] {
      for order in [
        Filing { ..lees, other_names: aliases("Ann Lee", [bad]) },
        Filing { ..lees, other_streets: [bad] },
      ] {
        expect try_filing(ann, order).status() == 400
      }
    }
  })
}

// Text of `size` characters that each take four bytes, and is different for each number.
fn widest(number: Int, size: Int) -> Text {
  "{Char.of(u32(0x20000 + number)) else panic("it's an ideograph")}".repeat(size)
}

// An order with that many of each, all as long as they can be, and every character escaped.
fn longest_order(people: Size, other_names: Size, other_streets: Size) -> Text {
  postcode = widest(0, 20)
  order = Filing {
    people: List.filled_by(people, i => widest(i, 200)),
    other_names: aliases(widest(0, 200), List.filled_by(other_names, i => widest(people + i, 200))),
    from: Address { street: widest(0, 200), postcode },
    other_streets: List.filled_by(other_streets, i => widest(2 + i, 200)),
    to: Address { street: widest(1, 200), postcode },
  }

  var body = "", is_in_string = false
  for c in json.encode(order).chars {
    if c == '"' { is_in_string = not is_in_string }
    if c == '"' or not is_in_string {
      body.push_char(c)
    } else if Int(c) < 0x20000 {
      body.add(`\u` + Int(c).hex(4))
    } else {
      body.add(`\ud840\u` + (0xdc00 + Int(c) - 0x20000).hex(4))
    }
  }

  body
}

test "an order has up to 50 names and 10 other streets, however long they are" with scenarios {
  with_server(() => {
    ann = sign_up("ann")
    for people in [1, 2, 50] {
      expect ann.post("/orders", longest_order(people, 50 - people, 10)).status() == 201
      expect ann.post("/orders", longest_order(people, 51 - people, 10)).status() == 400
      expect ann.post("/orders", longest_order(people, 50 - people, 11)).status() == 400
    }
  })
}

// ## Lists

test "a resident reads their own orders, a page at a time, and nobody else's" with scenarios {
  with_server(() => {
    (ann, bo) = (sign_up("ann"), sign_up("bo"))
    ids = [2, 3, 4].map(to => file(ann, Filing { from: house(1), to: house(to) }))
    expect ann.get("/orders/{ids[1]}").text_at("to.street") == "3 Elm Road"
    expect bo.get("/orders/{ids[1]}").status() == 404
      and bo.get("/orders").int_at("orders.size") == 0

    first = ann.get("/orders?limit=2")
    expect first.int_at("orders.size") == 2 and first.text_at("orders.0.id") == ids[0]
    rest = ann.get("/orders?cursor={first.text_at("next")}")
    expect rest.int_at("orders.size") == 1 and rest.text_at("orders.0.id") == ids[2]
  })
}

test "a list leaves out none of its orders, whatever has become of the others" with scenarios {
  with_server(() => {
    (ann, bo, cleo) = (sign_up("ann"), sign_up("bo"), hire("cleo", "clerk"))
    var anns = List<Text>(), bos = List<Text>()
    for from in 1..=5 {
      anns.push(file(ann, Filing { from: house(from), to: house(9) }))
      bos.push(file(bo, Filing { people: ["Bo Ray"], from: house(from), to: house(9) }))
    }

    expect reject(cleo, anns[0]).status() == 200
    expect withdraw(ann, anns[1]).status() == 200
    expect verify(cleo, anns[2]).status() == 200 and verify(cleo, anns[3]).status() == 200
    expect end(ann, anns[3], "2027-02-28").status() == 200

    expect listed(ann, "/orders") == anns and listed(bo, "/orders") == bos
    expect listed(cleo, "/orders").is_empty()
    expect listed(cleo, "/queue") == bos[..4] + [anns[4], bos[4]]
  })
}
