// Where and when a picture may be shown.
import json { Json }
import time { Date }

pub type Country = Text
  where it.size == 2 and it.bytes.all(letter => letter is 'A'..='Z'),
    "must be two capital letters, such as US"

pub type Countries = List<Country> where 1 <= it.size <= 300

// Both `from` and `through` are included.
pub data License { countries: Countries, from: Date, through: Date }
  where from <= through, "can't end before it begins"

pub License is Json

pub type Licenses = List<License> where it.size <= 50

pub spec fn is_licensed(licenses: [License], country: Country, day: Date) -> Bool {
  any license in licenses {
    license.countries.has(country) and not (day < license.from) and not (license.through < day)
  }
}

// One license has to cover both the country and the day.
pub fn allow(licenses: [License], country: Country, day: Date) -> Bool {
  claim result == is_licensed(licenses, country, day)

  licenses.any(license => license.from <= day <= license.through and license.countries.has(country))
}
