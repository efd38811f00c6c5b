// Closing an account, which erases its undecided orders.
import json
import tasks
import server/scenarios { anonymous, stored_rows }
import /src/main { with_server }
import /src/samples { house }
import ./helpers {
  account_id, close, crash_and_restart, delivered, elm, end, expect_refusal, file, file_many,
  file_once, Filing, hire, listed, log_in, look_up, quay, reject, sent, set_role, sign_up, stays,
  try_joining, try_login, verify, withdraw,
}

test "only the postmaster closes an account, and only a resident's" with scenarios {
  with_server(() => {
    (ann, mal, pat) = (sign_up("ann"), sign_up("mal"), log_in("pat"))
    mal_id = account_id("mal")
    for other in [ann, mal, hire("cleo", "clerk"), hire("sam", "sorter")] {
      expect close(other, mal_id).status() == 403 and close(other, "nobody").status() == 403
    }

    expect close(anonymous(), mal_id).status() == 401 and close(pat, "nobody").status() == 404
    for staff in ["cleo", "sam", "pat"] {
      expect_refusal(close(pat, account_id(staff)), 409, "is_staff")
    }

    closed = json.object()
      .put("id", mal_id)
      .put("name", "mal")
      .put("role", "resident")
      .put("closed", true)
      .finish()
    reply = close(pat, mal_id)
    expect reply.status() == 200 and reply.body == closed

    accounts = pat.get("/accounts")
    expect accounts.int_at("accounts.size") == 5
    for at in 0..5 {
      is_mal = accounts.text_at("accounts.{at}.id") == mal_id
      expect accounts.json_at("accounts.{at}.closed") == "{is_mal}"
    }

    expect try_joining("bo").json_at("closed") == "false"
  })
}

test "closing is final, and repeating it changes nothing" with scenarios {
  with_server(() => {
    (mal, pat) = (sign_up("mal"), log_in("pat"))
    (mal_id, other_device) = (account_id("mal"), log_in("mal"))
    first = close(pat, mal_id)
    saved = stored_rows()
    again = close(pat, mal_id)
    expect again.status() == 200 and again.body == first.body and stored_rows() == saved

    for _ in 0..2 {
      expect mal.get("/orders").status() == 401 and file_many(other_device, 1) == [401]
      expect try_login("mal", "mal password").status() == 403
      expect try_joining("mal").status() == 409 and try_joining("MAL").status() == 409
      for role in ["resident", "sorter", "clerk"] {
        expect_refusal(set_role(pat, mal_id, role), 409, "closed")
      }

      crash_and_restart()
    }
  })
}

test "closing erases the account's undecided orders, and leaves the rest as they are"
    with scenarios {
  with_server(() => {
    (ann, mal) = (sign_up("ann"), sign_up("mal"))
    (cleo, sam) = (hire("cleo", "clerk"), hire("sam", "sorter"))
    mals = Filing { people: ["Mal Ray"], from: elm, to: quay }
    [pending, withdrawn, rejected, verified] =
      [0; 4].map(_ => file(mal, mals)) else panic("there are four")
    expect withdraw(mal, withdrawn).status() == 200
    (rejection, verification) = (reject(cleo, rejected), verify(cleo, verified))
    anns = file(ann, Filing { from: elm, to: quay })

    reply = close(log_in("pat"), account_id("mal"))
    expect reply.status() == 200 and reply.json_at("closed") == "true"
    for _ in 0..2 {
      expect [pending, withdrawn].map(id => cleo.get("/orders/{id}").status()) == [404, 404]
      expect cleo.get("/orders/{rejected}").body == rejection.body
      expect cleo.get("/orders/{verified}").body == verification.body
      expect listed(cleo, "/queue") == [anns]
      expect look_up(sam, "Mal Ray", elm).body == sent("Mal Ray", quay, [verified])
      crash_and_restart()
    }

    expect end(cleo, verified, "2027-03-31").status() == 200
    expect stays(sam, "Mal Ray", elm)
  })
}

test "closing leaves no copy of an erased order among the replies kept for retries" with scenarios {
  with_server(() => {
    (mal, mal_id) = (sign_up("mal"), account_id("mal"))
    before = stored_rows("kit_keys_used").size
    for key in 0..3 { expect file_once(mal, key).status() == 201 }
    expect stored_rows("kit_keys_used").size == before + 3
    expect close(log_in("pat"), mal_id).status() == 200
    expect stored_rows("kit_keys_used").size == before and stored_rows("orders").is_empty()
  })
}

test "closing doesn't tell the postmaster whether there were orders" with scenarios {
  with_server(() => {
    (mal, mal_id, ann_id) = (sign_up("mal"), account_id("mal"), try_joining("ann").text_at("id"))
    expect file_many(mal, 3) == [201, 201, 201]
    pat = log_in("pat")
    expect close(pat, mal_id).body.replace(mal_id, ann_id).replace(`"mal"`, `"ann"`)
      == close(pat, ann_id).body
  })
}

// ## Races and faults

test "when an account is closed as it files and a clerk verifies, just a verified order is left"
    with scenarios {
  with_server(() => {
    (mal, cleo, pat) = (sign_up("mal"), hire("cleo", "clerk"), log_in("pat"))
    mal_id = account_id("mal")
    id = file(mal, Filing { people: ["Mal Ray"], from: house(1), to: house(2) })
    statuses = simulate(only: [], () => tasks.map_index(3, i => match i {
      0 => close(pat, mal_id).status()
      1 => verify(cleo, id).status()
      else => file_once(mal, 0).status()
    }))

    expect statuses[0] == 200 and statuses[1] is 200 | 404 and statuses[2] is 201 | 401 | 403
    expect listed(cleo, "/queue").is_empty()
    expect cleo.get("/orders/{id}").status() == statuses[1]
    expect delivered(cleo, "Mal Ray", 1, 15) == if statuses[1] == 200 { 2 } else { 1 }
  })
}

test "when an account is closed and appointed at once, just one of them happens" with scenarios {
  with_server(() => {
    (mal_id, pat) = (try_joining("mal").text_at("id"), log_in("pat"))
    statuses = simulate(only: [], () => tasks.map_index(2, i => match i {
      0 => close(pat, mal_id).status()
      else => set_role(pat, mal_id, "clerk").status()
    }))

    expect statuses.sorted() == [200, 409]
  })
}

test "whatever fails, an account is closed and its orders erased together, or neither"
    with scenarios {
  with_server(() => {
    (mal, cleo, pat) = (sign_up("mal"), hire("cleo", "clerk"), log_in("pat"))
    mal_id = account_id("mal")
    expect file_many(mal, 2) == [201, 201]
    reply = simulate(() => close(pat, mal_id))
    crash_and_restart()

    found = (mal.get("/orders").status(), listed(cleo, "/queue").size)
    expect found == (401, 0) or (found == (200, 2) and reply.end is not :status(200))
  })
}
