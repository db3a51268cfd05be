fn march(day: Int) -> Date { Date.of(2027, 3, day) else panic("March has no such day") }

test "a license includes its first and last day" {
  licenses = [License { countries: ["US"], from: march(10), through: march(12) }]
  expect [9, 10, 11, 12, 13].filter(day => allow(licenses, "US", march(day))) == [10, 11, 12]
}

test "one license's country doesn't combine with another's dates" {
  licenses = [
    License { countries: ["GB", "IE"], from: march(20), through: march(25) },
    License { countries: ["US"], from: march(1), through: march(5) },
  ]

  expect allow(licenses, "IE", march(22)) and allow(licenses, "US", march(3))
  expect not allow(licenses, "IE", march(3)) and not allow(licenses, "US", march(22))
}

test "with no license, nothing is allowed" { expect not allow([], "US", march(1)) }
