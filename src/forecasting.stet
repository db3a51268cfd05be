// Works out what pages will show over a range of days, and why other artwork won't be shown.
import json { Json }
import time { Date }
import ./calendars { Days }
import ./fitting { Reason }
import ./geometry { Rect, Slot }
import ./licensing { Country }
import ./state { State }
import ./subjects { Number, ShowName, Source, Subject }
import ./surveys { Survey }

pub data Page { season: Number? = none, episode: Number? = none }
  where episode is none or season is not none, "can't have an episode without a season"

pub Page is Json { null_is_none = false }

pub data NamedSlot { name: Text, slot: Slot }

pub data Question {
  show: ShowName,
  pages: List<Page>,
  slots: List<NamedSlot>,
  countries: List<Country>,
  days: Days,
  only_gaps: Bool = false,
}

fn Question.subject_of(self, page: Page) -> Subject {
  Subject { show: @show, season: page.season, episode: page.episode }
}

pub data Row { page: Page, slot: Text, country: Country, periods: List<Period> }

pub data Period { from: Date, through: Date, picture: Picture?, passed_over: List<PassedOver> }
pub Period is Json { writes_null = true }

pub data Picture { id: Text, source: Source, crop: Rect }
pub data PassedOver { id: Text, reason: Reason }

pub data TooLarge {}

// Fails as soon as the rows hold more than `max_entries` periods and passed-over images.
pub fn forecast(state: State, question: Question, max_entries: Size) -> List<Row> {
  slots = question.slots.map(named => named.slot)

  // Pages share their season's and their show's surveys.
  var surveyed = Map<Subject, Frozen<Survey>>(), rows = List<Row>(), entries = 0
  for page in question.pages {
    var searched = List<Frozen<Survey>>()
    for subject in question.subject_of(page).lineage() {
      searched.push(surveyed.get_or_insert_by(subject, () => {
        Frozen.of(surveys.survey(state, subject, slots, question.countries, question.days))
      }))
    }

    for slot, named in question.slots {
      for country, code in question.countries {
        found = spells(searched, slot, country, question.days)
        if question.only_gaps and found.all(spell => spell.choice is not none) { continue }
        periods = found.map(spell => explain(spell, searched, slot))
        entries += periods.sum(period => 1 + period.passed_over.size)
        if entries > max_entries { fail TooLarge {} }
        rows.push(Row { page, slot: named.name, country: code, periods })
      }
    }
  }

  rows
}

// Positions among the surveys that a page searches, and among that survey's images.
data Choice { survey: Size, image: Size }

fn choice_on(day: Size, searched: [Frozen<Survey>], slot: Size, country: Size) -> Choice? {
  for at, survey in searched {
    if survey.winners[country][slot][day] is some(image) { return Choice { survey: at, image } }
  }

  none
}

// A run of days that have the same picture, or none.
data Spell { from: Date, through: Date, choice: Choice? }

fn spells(searched: [Frozen<Survey>], slot: Size, country: Size, days: Days) -> List<Spell> {
  var found = List<Spell>()
  for at, day in days.from.through(days.through) {
    choice = choice_on(at, searched, slot, country)
    if edit found.last() is some(last) and last.choice == choice {
      last.through = day
    } else {
      found.push(Spell { from: day, through: day, choice })
    }
  }

  found
}

fn explain(spell: Spell, searched: [Frozen<Survey>], slot: Size) -> Period {
  picture = spell.choice.map(choice => {
    survey = searched[choice.survey]
    image = survey.images[choice.image]
    crop = image.fits[slot].crop else panic("a winner has a crop")
    Picture { id: image.id, source: survey.subject.source(), crop }
  })

  fruitless = searched[..(spell.choice?.survey else searched.size)]
  var passed_over = List<PassedOver>()
  for survey in fruitless {
    for image in reverse survey.images {
      passed_over.push(PassedOver { id: image.id, reason: image.fits[slot].reason })
    }
  }

  Period { from: spell.from, through: spell.through, picture, passed_over }
}
