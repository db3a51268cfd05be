// Days around the end of February in a leap year.
type Day = Int where 0 <= it <= 9

fn days_between(a: Day, b: Day) -> Days {
  first = Date { year: 2028, month: 2, day: 25 }.day_number()
  Days {
    from: Date.from_day_number(first + min(a, b)),
    through: Date.from_day_number(first + max(a, b)),
  }
}

const codes: List<Country> = ["US", "GB", "FR"]
type Code = Int where 0 <= it <= 2

test "a calendar has just the days that a pick would allow" (
  grants: List<(Code, Code, Day, Day)>,
  a: Day,
  b: Day,
) {
  licenses = grants.map(((first, second, c, d)) => {
    term = days_between(c, d)
    License { countries: [codes[first], codes[second]], from: term.from, through: term.through }
  })

  days = days_between(a, b)
  expect by_country(licenses, codes[..2], days) == Map.of(codes[..2], country => {
    (country, days.from.through(days.through).map(day => licensing.allow(licenses, country, day)))
  })
}

test "a range may be at either end of the calendar" {
  (first, last) = (Date { year: 0, month: 1, day: 1 }, Date { year: 9999, month: 12, day: 31 })
  day = each(first, last)
  license = License { countries: ["US"], from: first, through: last }
  expect by_country([license], ["US"], Days { from: day, through: day })["US"] == [true]
}
