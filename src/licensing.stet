// Where and when a picture may be shown.
import json { Json }
import time { Date }
import ./countries { is_listed }

const max_countries = 300
const max_licenses = 50

pub type Country = Text
  where it.size == 2 and it.bytes.all(letter => letter is 'A'..='Z'),
    "must be two capital letters, such as US"

pub type Countries = List<Country> where 1 <= it.size <= max_countries

// Both `from` and `through` are included.
pub data License { countries: Countries, from: Date, through: Date }
  where from <= through, "can't end before it begins"

pub License is Json

pub type Licenses = List<License> where it.size <= max_licenses

// UK isn't listed either, but it's the likeliest slip, so it has its own message.
pub type ListedCountry = Country
  where it != "UK", "isn't a country code, so use GB for the United Kingdom",
    is_listed(it), "isn't a country code in ISO 3166-1"

// A license as a designer enters it. A stored `License` may be older than the list of countries.
pub data NewLicense {
  countries: List<ListedCountry> where 1 <= it.size <= max_countries,
  from: Date,
  through: Date,
} where from <= through, "can't end before it begins"

pub NewLicense is Json

pub type NewLicenses = List<NewLicense> where it.size <= max_licenses

pub fn to_stored(licenses: NewLicenses) -> Licenses {
  licenses.map(license => License {
    countries: license.countries.map(code => Country(code)),
    from: license.from,
    through: license.through,
  })
}

pub spec fn is_licensed(licenses: [License], country: Country, day: Date) -> Bool {
  any license in licenses {
    license.countries.has(country) and not (day < license.from) and not (license.through < day)
  }
}

// One license has to cover both the country and the day.
pub fn allow(licenses: [License], country: Country, day: Date) -> Bool {
  claim result == is_licensed(licenses, country, day)

  licenses.any(license => license.from <= day <= license.through and license.countries.has(country))
}
