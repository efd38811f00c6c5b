// Signing up, logging in, appointing staff and closing accounts. Accounts are never removed, since
// orders refer to them. A closed one is what server/members calls disabled.
import error
import json { Json }
import server/http { Anyone, NoLimit, Request, Response, SignedIn, Staff }
import server/members { Member }
import server/verbs { Verbs }
import ./roles { Role }
import ./state { database, Paging }

// To the library, `Staff` is whoever may manage accounts, which here is only a postmaster.
pub fn add_routes(edit router: http.Router<Text>) {
  router.write("POST /logout", log_out)
  router.read("GET /accounts", list)
  router.write("PUT /accounts/:id/role", appoint)

  // An account may have 1,000 orders to erase, and 100,000 replies that were kept for retries.
  router.with(http.Options { cpu: 20s }, group => group.write("POST /accounts/:id/close", close))

  // These hash a password, so they get a longer time limit.
  router.with(members.slow, group => {
    group.write("POST /join", join)
    group.write("POST /login", log_in)
  })
}

data AccountView is Json { id: Text, name: Text, role: Role, closed: Bool }

fn view(member: Member) -> AccountView {
  AccountView {
    id: member.id,
    name: member.name,
    role: Role.at_level(member.role),
    closed: member.disabled,
  }
}

// Other alphabets have letters that look just like these, so one account could pass for another.
fn is_plain_name(name: Str) -> Bool {
  1 <= name.char_count() <= 64
    and name.chars.all(c => c is 'a'..='z' | 'A'..='Z' | '0'..='9' | '.' | '_' | '-' | '@')
}

// server/members limits these two itself, and adds the token to their replies. Only joining checks
// the name, since saved accounts may have others.
fn join(_: Anyone<NoLimit>, request: Request) -> Response {
  login = members.login_in(request, "name")
  error.check(
    is_plain_name(login.name),
    "A name has 1 to 64 characters, each an ASCII letter, a digit or one of . _ - @",
    code: "bad_name",
  )

  members.sign_up_and_log_in(request, login, database, (_, member) => {
    http.json_of(201, view(member.to_member()))
  })
}

fn log_in(_: Anyone<NoLimit>, request: Request) -> Response {
  login = members.login_in(request, "name")
  members.log_in(request, login, database, (_, member) => http.json_of(200, view(member)))
}

fn log_out(caller: SignedIn<Text>, request: Request) -> Response {
  members.log_out(request, caller, database)
}

data AccountList { accounts: List<AccountView>, next: Text? }
AccountList is Json { writes_null = true }

fn list(_: Staff<Text>, paging: Paging) -> AccountList {
  page = database.members().list(paging.cursor, paging.limit)
  AccountList { accounts: page.items.map(member => view(member)), next: page.next }
}

// One postmaster can't dismiss another, so appointing one by mistake couldn't be undone.
type GivenRole = Role where it is not :postmaster, "must be resident, sorter or clerk"

data Appointment is Json { role: GivenRole }

fn appoint(postmaster: Staff<Text>, request: Request, id: Str, new: Appointment) -> Response {
  database.write(request, postmaster, (_, tx) => {
    if error.found(tx.members.get(id)).disabled {
      fail error.conflict("That account is closed.", code: "closed")
    }

    members.set_role(edit tx, id, new.role.level, members.as_staff(postmaster), database)
    http.json_of(200, view(error.found(tx.members.get(id))))
  })
}

fn close(postmaster: Staff<Text>, request: Request, id: Str) -> Response {
  database.write(request, postmaster, (state, tx) => {
    if error.found(tx.members.get(id)).role != Role.resident.level {
      fail error.conflict("Only a resident's account can be closed.", code: "is_staff")
    }

    tx.allow_when_full()
    members.disable(edit tx, id, members.as_staff(postmaster), database)

    // The replies that are kept for retries have copies of the orders, and take room too.
    while tx.remove_idempotency_keys(id) {}
    state.erase_undecided(tx, id)
    http.json_of(200, view(error.found(tx.members.get(id))))
  })
}
