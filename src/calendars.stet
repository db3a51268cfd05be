// Works out an image's licenses for many countries and days at once.
import time { Date }
import ./licensing { Country, License }

// Both `from` and `through` are included.
pub data Days { from: Date, through: Date } where from <= through

// How many days after the first one this day is. It may be outside the range.
pub fn Days.position(self, day: Date) -> Int { day.day_number() - @from.day_number() }

pub fn Days.count(self) -> Int { @position(@through) + 1 }

// Whether an image is licensed in one country, on each day of a range.
pub type Calendar = List<Bool>

pub fn by_country(licenses: [License], countries: [Country], days: Days) -> Map<Country, Calendar> {
  var calendars = Map.of(countries, country => (country, List.filled(days.count(), false)))
  for license in licenses {
    start = max(days.position(license.from), 0)
    end = min(days.position(license.through) + 1, days.count())
    if start >= end { continue }
    for country in license.countries {
      if edit calendars.get(country) is some(calendar) { calendar[start..end].fill(true) }
    }
  }

  calendars
}
