// The kinds of account.
import json { Json }

// An account's role is saved as its `level`, so those can't change.
pub table Role | level: Int {
  resident     | 0
  sorter       | 1
  clerk        | 2
  postmaster   | 3
}

pub Role is Json

pub fn Role.at_level(level: Int) -> Role {
  claim result.level == level

  Role.all.first_where(role => role.level == level) else panic("only a Role's level is ever saved")
}
