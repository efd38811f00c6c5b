// Joining, logging in and out, and appointing staff.
import server/scenarios { anonymous, as_user, start }
import /src/main { with_server }
import ./helpers {
  account_id, crash_and_restart, expect_refusal, hire, log_in, set_role, sign_up, try_joining,
}

test "everyone joins as a resident, and only the postmaster appoints staff" with scenarios {
  with_server(() => {
    joined = anonymous().post("/join", `{"name":"ann","password":"ann password","role":"clerk"}`)
    expect joined.status() == 201 and joined.text_at("role") == "resident"

    ann_id = joined.text_at("id")
    for other in [log_in("ann"), hire("sam", "sorter"), hire("cleo", "clerk")] {
      expect set_role(other, ann_id, "sorter").status() == 403
      expect other.get("/accounts").status() == 403
    }

    pat = log_in("pat")
    expect set_role(pat, ann_id, "postmaster").status() == 400
    expect set_role(pat, account_id("pat"), "clerk").status() == 403
    expect set_role(pat, "nobody", "clerk").status() == 404
    first = pat.get("/accounts?limit=3")
    expect first.int_at("accounts.size") == 3
    expect pat.get("/accounts?cursor={first.text_at("next")}").int_at("accounts.size") == 1
  })
}

test "joining and logging in take a form, as well as JSON" with scenarios {
  with_server(() => {
    form = "name=ann&password=ann+password"
    expect anonymous().post("/join", form, :form).status() == 201
    ann = as_user("ann").with_login(anonymous().post("/login", form, :form))
    expect ann.get("/orders").status() == 200
  })
}

test "logging out ends just that token, for good" with scenarios {
  with_server(() => {
    (first, second) = (sign_up("ann"), log_in("ann"))
    expect first.post("/logout", "").status() == 204
    for _ in 0..2 {
      expect first.get("/orders").status() == 401 and second.get("/orders").status() == 200
      crash_and_restart()
    }
  })
}

// ## Which names may join

test "an account can't pass for another by a look-alike letter" with scenarios {
  with_server(() => {
    expect try_joining("cleo").status() == 201
    for name in ["cl\u{435}o", "\u{ff50}\u{ff41}\u{ff54}", "a b"] {
      expect_refusal(try_joining(name), 400, "bad_name")
    }

    expect try_joining("ann.lee-2@post_office").status() == 201
  })
}

const name_chars = "abcdefghijklmnopqrstuvwxyzABCDEFGHIJKLMNOPQRSTUVWXYZ0123456789._-@"

// Expects the name to be taken as it's written if it's allowed, and to get `bad_name` if it isn't.
fn expect_joining(name: Str, is_allowed: Bool) {
  reply = try_joining(name)
  if is_allowed {
    expect reply.status() == 201 and reply.text_at("name") == name
  } else {
    expect_refusal(reply, 400, "bad_name")
  }
}

test "a name for joining has 1 to 64 ASCII letters, digits and . _ - @" with scenarios {
  with_server(() => {
    for size in [0, 1, 64, 65] { expect_joining("a".repeat(size), 1 <= size <= 64) }
    for dots in 1..=3 { expect_joining(".".repeat(dots), dots == 3) }
    for code in 0..128 {
      if code % 32 == 0 { start([]) }  // which forgets how often this address has joined
      c = Char(u8(code))
      expect_joining("a{c}{code}", name_chars.char_list().has(c))
    }
  })
}

test "no other character gets into a name, wherever it stands" (c: Char) with scenarios {
  if name_chars.char_list().has(c) { return }
  with_server(() => {
    for name in ["{c}", "{c}cleo", "cl{c}eo", "cleo{c}"] { expect_joining(name, false) }
  })
}
