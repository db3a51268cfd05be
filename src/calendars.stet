// Works out an image's licenses for many countries and days at once.
import time { Date }
import ./licensing { Country, License, is_licensed }

// Both `from` and `through` are included.
pub data Days { from: Date, through: Date } where from <= through

// How many days after the first one this day is. It may be outside the range.
pub fn Days.position(self, day: Date) -> Int { day.day_number() - @from.day_number() }

pub fn Days.count(self) -> Int { @position(@through) + 1 }

// Whether an image is licensed in one country, on each day of a range.
pub type Calendar = List<Bool>

pub spec fn is_calendar(
  calendar: [Bool],
  licenses: [License],
  country: Country,
  days: Days,
) -> Bool {
  calendar.size == days.count() and every day: Date {
    if 0 <= days.position(day) < calendar.size {
      calendar[days.position(day)] == is_licensed(licenses, country, day)
    }
  }
}

pub fn by_country(licenses: [License], countries: [Country], days: Days) -> Map<Country, Calendar> {
  claim every country in countries {
    result.get(country) is some(calendar) and is_calendar(calendar, licenses, country, days)
  }

  var calendars = Map.of(countries, country => (country, List.filled(days.count(), false)))
  for done, license in licenses {
    invariant every country in countries {
      calendars.get(country) is some(calendar)
        and is_calendar(calendar, licenses[..done], country, days)
    }

    start = max(days.position(license.from), 0)
    end = min(days.position(license.through) + 1, days.count())
    if start < end { mark(edit calendars, license.countries, start, end) }
  }

  calendars
}

// Marks the days from `start` up to `end`, for each of the countries that has a calendar.
fn mark(edit calendars: Map<Country, Calendar>, countries: [Country], start: Size, end: Size) {
  claim are_marked(calendars, old calendars, countries, start, end)

  for country in countries {
    if edit calendars.get(country) is some(calendar) { calendar[start..end].fill(true) }
  }
}

spec fn are_marked(
  after: Map<Country, Calendar>,
  before: Map<Country, Calendar>,
  countries: [Country],
  start: Int,
  end: Int,
) -> Bool {
  every country: Country {
    if before.get(country) is some(was) {
      after.get(country) is some(now) and now.size == was.size and every day_at in 0..now.size {
        now[day_at] == (was[day_at] or (countries.has(country) and start <= day_at < end))
      }
    }
  }
}
