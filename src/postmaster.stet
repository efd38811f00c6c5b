// A postmaster's name and password come from the settings, and no route changes them.
part of state

// Does nothing if an account has that name already.
pub fn add_postmaster() {
  members.add_admin_from_env(
    "POSTMASTER_NAME",
    "POSTMASTER_PASSWORD",
    database,
    role: Role.postmaster.level,
  )
}

// server/members doesn't show its hash, so `own_hash` is for the next start to compare with.
pub type NewPassword { account_id: Text, for_login: members.PasswordHash, own_hash: Text }

// Returns none unless the settings name a postmaster, and give a password that may not be theirs
// yet. Fails if it's too weak.
pub fn new_postmaster_password() -> NewPassword? {
  member = try database.members().by_name(try settings.text("POSTMASTER_NAME"))
  if member.role != Role.postmaster.level { return none }
  password = try settings.secret("POSTMASTER_PASSWORD")

  strength = account.PasswordRules {}
  own_hash = if database.state().postmaster_hashes.get(member.id) is some(last) {
    try account.hash_env_password_if_changed("POSTMASTER_PASSWORD", strength, last)
  } else {
    account.hash_env_password("POSTMASTER_PASSWORD", strength)
  }

  for_login = members.hash_password(password.expose(), database)
  NewPassword { account_id: member.id, for_login, own_hash }
}

// Replaces the postmaster's password, and ends their tokens.
pub fn NewPassword.save(self) {
  database.change(rules.no_caller(), (state, tx) => {
    tx.allow_when_full()
    members.set_password(edit tx, @account_id, @for_login, members.allowed_by_app(), database)
    state.postmaster_hashes[@account_id] = @own_hash
  })
}
