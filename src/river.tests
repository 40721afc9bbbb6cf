test "the current is gentle, and changes little in a meter" (seed: u64, along: u16, across: u8) {
  river = River(seed)
  position = Vector { along: F64(along), across: F64(across) }
  current = river.current_at(position)
  expect 0.049 < current.along < 0.551 and current.across.abs() < 0.081

  change = river.current_at(position + 1.0) - current
  expect change.along.abs() < 0.03 and change.across.abs() < 0.01
}

test "another seed gives another river" {
  position = Vector { along: 500.0, across: 20.0 }
  expect River(1).current_at(position) != River(2).current_at(position)
}
