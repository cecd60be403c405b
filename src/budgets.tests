const limits = Limits { budget: 1000, margin: 100 }

test "a breach starts one byte over the budget" {
  expect not limits.is_breached(1000, was_in_breach: false)
  expect limits.is_breached(1001, was_in_breach: false)
}

test "a breach ends at the budget minus the margin" {
  expect limits.is_breached(each(901, 1000, 1001), was_in_breach: true)
  expect not limits.is_breached(900, was_in_breach: true)
}

test "with no margin, a breach ends at the budget" {
  strict = Limits { budget: 1000, margin: 0 }
  expect strict.is_breached(1001, was_in_breach: true)
  expect not strict.is_breached(1000, was_in_breach: true)
}
