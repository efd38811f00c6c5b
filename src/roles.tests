// If this fails, the accounts that are saved would wake up with other roles.
test "each role has the level that it was saved as" {
  expect [0, 1, 2, 3].map(level => Role.at_level(level).name)
    == ["resident", "sorter", "clerk", "postmaster"]
}
