// A field or a query parameter that an action on an order doesn't use.
import json
import server/scenarios { BodyType, served_routes, stored_rows, TestClient }
import /src/main { with_server }
import /src/samples { house }
import ./helpers {
  end, ended_column, expect_refusal, file, Filing, hire, lees_move_with_initial, sign_up, verify,
}

test "a list of names is refused where it would be ignored" with scenarios {
  with_server(() => {
    (ann, cleo) = (sign_up("ann"), hire("cleo", "clerk"))
    lees = file(ann, lees_move_with_initial())
    for (by, path) in [(cleo, "/orders/{lees}/verify"), (ann, "/orders/{lees}/withdraw")] {
      expect by.post(path, `{"people": ["Ann Lee"]}`).status() == 400
      expect by.post(path, `{"last_day": "2027-03-31"}`).status() == 400
      expect by.post("{path}?people=Ann+Lee", "").status() == 400
    }

    expect ann.get("/orders/{lees}").text_at("status") == "pending"
    expect cleo.post("/orders/{lees}/verify", `{}`).status() == 200

    expect ann.post("/orders/{lees}/end?people=Ann+Lee", `{"last_day": "2027-03-31"}`).status()
      == 400
    expect ann.get("/orders/{lees}").json_at("ended") == "[]"
    expect end(ann, lees, "2027-03-31").status() == 200
    expect cleo.post("/orders/{lees}/restore?people=Ann+Lee", `{}`).status() == 400
    expect ended_column(ann.get("/orders/{lees}"), "name") == ["Ann Lee", "Cy Lee", "A. Lee"]
  })
}

test "stray input is refused before the caller's role or the order is looked at" with scenarios {
  with_server(() => {
    (cleo, sam) = (hire("cleo", "clerk"), hire("sam", "sorter"))
    expect_refusal(verify(sam, "nothing"), 403, "not_allowed")
    expect sam.post("/orders/nothing/verify?people=Ann+Lee", "").status() == 400
    expect verify(cleo, "nothing").status() == 404
    expect cleo.post("/orders/nothing/verify", `{"people": ["Ann Lee"]}`).status() == 400
  })
}

// ## Every action

// The last word of each route that acts on an order, including any that's added later.
fn order_actions() -> List<Text> {
  served_routes().filter_map(((_, path)) => copy (try path.strip_prefix("/orders/:id/")))
}

// A request that would work, on an order that's filed for it.
data Action { by: TestClient, path: Text, body: Text }

fn prepare(action: Str, ann: TestClient, cleo: TestClient) -> Action {
  id = file(ann, Filing { people: ["{action} Lee", "{action} Ray"], from: house(1), to: house(2) })
  if action is "end" | "restore" { expect verify(cleo, id).status() == 200 }
  if action == "restore" { expect end(ann, id, "2027-03-15").status() == 200 }
  (by, body) = match action {
    "withdraw" => (ann, `{}`)
    "verify" | "restore" => (cleo, `{}`)
    "reject" => (cleo, `{"reason":"No proof of address."}`)
    "end" => (ann, `{"last_day":"2027-03-15"}`)
    else => panic("give a request that works for {action}")
  }

  Action { by, path: "/orders/{id}/{action}", body }
}

test "no action on an order goes ahead with a field or a parameter that it doesn't use" (
  name: Text,
  value: json.Sample,
) with scenarios {
  with_server(() => {
    (ann, cleo) = (sign_up("ann"), hire("cleo", "clerk"))
    actions = order_actions()
    expect actions.size >= 5
    for action in actions {
      Action { by, path, body } = prepare(action, ann, cleo)
      saved = stored_rows("orders")
      parameter = "{name.percent_encode()}={value.tree().json().percent_encode()}"
      expect by.post("{path}?{parameter}", body).status() == 400

      var fields = json.Tree.read_json(body) else panic("it's JSON")
      _ = fields.put("_{name}", value.tree())  // No field's name begins like that.
      expect by.post(path, fields.json()).status() == 400
      expect stored_rows("orders") == saved and by.post(path, body).status() == 200
    }
  })
}

test "verifying and withdrawing take no body or an empty object, whatever its type" with scenarios {
  (action, empty) = (each("verify", "withdraw"), each("", `{}`, " \{ }\n"))
  body_type = each(BodyType.json, BodyType.form, BodyType.text)
  with_server(() => {
    Action { by, path, body: _ } = prepare(action, sign_up("ann"), hire("cleo", "clerk"))
    for body in ["null", "[]", `""`, " ", `{`, `{}{}`, `{"people":null}`, "people=Ann+Lee"] {
      expect by.post(path, body, body_type).status() == 400
    }

    expect by.post("{path}?people", empty, body_type).status() == 400
    expect by.post("{path}?", empty, body_type).status() == 200
  })
}
