// Replacing the postmaster's password, by starting the server with another.
import server/scenarios {
  anonymous, as_user, power_loss, set_disk_fault, start, start_command, TestClient,
}
import /src/main { with_server }
import ./helpers { hire, log_in, postmaster, sign_up, try_login }

test "a restart with a new password shuts out the postmaster's old one, and nobody else"
    with scenarios {
  with_server(() => {
    first = try_login("pat", "pat password")
    (pat, ann) = (as_user("pat").with_login(first), sign_up("ann"))

    start(postmaster("pat", "another long password"))
    expect pat.get("/accounts").status() == 401
    expect try_login("pat", "pat password").status() == 401
    again = try_login("pat", "another long password")
    expect again.text_at("id") == first.text_at("id") and again.text_at("role") == "postmaster"
    expect ann.get("/orders").status() == 200

    start(postmaster("", ""))
    expect try_login("pat", "another long password").status() == 200

    start(postmaster("ann", "not her password"))
    expect try_login("ann", "not her password").status() == 401
    expect try_login("ann", "ann password").text_at("role") == "resident"
  })
}

test "whatever fails as a password is replaced, the old one and its tokens go together"
    with scenarios {
  with_server(() => {
    pat = log_in("pat")
    simulate(() => start(postmaster("pat", "a second password")))
    power_loss()
    start(postmaster("", ""))
    expect pat.get("/accounts").status() == 401 and try_login("pat", "pat password").status() == 401
    expect try_login("pat", "a second password").status() == 200
  })
}

test "a start that can't save a new password stops, so that the old one isn't served"
    with scenarios {
  with_server(() => {
    power_loss()
    set_disk_fault(:full)
    expect start_command(postmaster("pat", "unheard-of").join(" ")).wait_for_exit(10s) == 1
  })
}

test "repeating a login with its retry key doesn't bring an old password back" with scenarios {
  with_server(() => {
    (thief, login) =
      (anonymous().with_header("idempotency-key", "k"), "name=pat&password=pat+password")
    expect thief.post("/login", login, :form).status() == 200
    start(postmaster("pat", "a second password"))
    expect thief.post("/login", login, :form).status() == 401
  })
}

// ## Any run of starts

// What a start may be given. Quinn is a new postmaster, Ann a resident and Cleo a clerk.
table GivenName | setting: Str {
  unset         | ""
  pat           | "pat"
  loud          | "PAT"
  quinn         | "quinn"
  ann           | "ann"
  cleo          | "cleo"
}

table GivenPassword | setting: Str {
  unset             | ""
  first             | "pat password"
  second            | "a second password"
  short             | "short"
  common            | "iloveyou"
}

type Starts = List<(GivenName, GivenPassword)> where it.size <= 5

// An account as it should be, with its tokens from before and since it got that password.
data Holder {
  password: Text,
  role: Text,
  ended: List<TestClient> = [],
  live: List<TestClient> = [],
}

// Expects just the holder's password and live tokens to work, and gives them one more of those.
fn Holder.expect_access(edit self, name: Str) {
  for client in @ended { expect client.get("/orders").status() == 401 }
  for client in @live { expect client.get("/orders").status() == 200 }
  for other in GivenPassword.all {
    if other.setting != @password { expect try_login(name, other.setting).status() == 401 }
  }

  reply = try_login(name, @password)
  expect reply.text_at("role") == @role
  @live.push(as_user(name).with_login(reply))
}

test "after any starts, a postmaster has just the last password given, and others keep theirs" (
  starts: Starts,
) with scenarios {
  with_server(() => {
    var holders = Map<Text, Holder>()
    holders["pat"] = Holder { password: "pat password", role: "postmaster", live: [log_in("pat")] }
    holders["ann"] = Holder { password: "ann password", role: "resident", live: [sign_up("ann")] }
    holders["cleo"] = Holder {
      password: "cleo password",
      role: "clerk",
      live: [hire("cleo", "clerk")],
    }

    for (given, password) in starts {
      name = given.setting.lower_ascii()
      settings = postmaster(given.setting, password.setting)
      is_postmaster = holders.get(name)?.role == "postmaster"
      power_loss()
      if is_postmaster and password is :short | :common {
        expect start_command(settings.join(" ")).wait_for_exit(10s) == 2  // a bad setting
        start(postmaster("", ""))
      } else {
        start(settings)
      }

      if password is :first | :second and (is_postmaster or given is :quinn) {
        edit holder = holders.get_or_insert(name, Holder { password: "", role: "postmaster" })
        if holder.password != password.setting {
          holder.password = password.setting
          holder.ended.extend(replace(edit holder.live, []))
        }
      }

      for account, edit holder in holders { holder.expect_access(account) }
    }
  })
}
