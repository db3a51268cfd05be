// Works out what pages will show over a range of days, and why other artwork won't be shown.
part forecast_rules, forecast_lemmas

import json { Json }
import time { Date }
import ./calendars { Days }
import ./cropping
import ./fitting { Reason, is_first_reason }
import ./geometry { Rect, Slot, Zoom, no_zoom }
import ./licensing { Country, is_licensed }
import ./picking { Pick, Wanted }
import ./state { State }
import ./subjects { Number, ShowName, Source, Subject }
import ./surveys { Survey, is_accurate }
import ./winner_lemmas

pub data Page { season: Number? = none, episode: Number? = none }
  where episode is none or season is not none, "can't have an episode without a season"

pub Page is Json { null_is_none = false }

pub data NamedSlot { name: Text, slot: Slot, zoom: Zoom = no_zoom }

pub data Question {
  show: ShowName,
  pages: List<Page>,
  slots: List<NamedSlot>,
  countries: List<Country>,
  days: Days,
  only_gaps: Bool = false,
}

fn Question.subject_of(self, page: Page) -> Subject {
  Subject { show: @show, season: page.season, episode: page.episode }
}

fn Question.unnamed_slots(self) -> List<Slot> { @slots.map(named => named.slot) }

pub data Row { page: Page, slot: Text, country: Country, periods: List<Period> }

pub data Period { from: Date, through: Date, picture: Picture?, passed_over: List<PassedOver> }
pub Period is Json { writes_null = true }

pub data Picture { id: Text, source: Source, crop: Rect }
pub data PassedOver { id: Text, reason: Reason }

pub data TooLarge {}

// Fails as soon as the rows hold more than `max_entries` periods and passed-over images.
pub fn forecast(state: State, question: Question, max_entries: Size) -> List<Row> {
  claim if succeeds {
    every row in result { is_right(row, state, question) }
  }

  var surveyed = Surveyed(), zoomed = Zoomed(), rows = List<Row>(), entries = 0
  for page in question.pages {
    searched = surveys_for(question.subject_of(page), edit surveyed, state, question)
    for slot, named in question.slots {
      for country, code in question.countries {
        choices = daily_choices(searched, slot, country, question.days)
        if question.only_gaps and not choices.has(none) { continue }
        runs = spells(choices, question.days)
        var periods = runs.map(spell => explain(spell, searched, slot))
        entries += periods.sum(period => 1 + period.passed_over.size)
        if entries > max_entries { fail TooLarge {} }

        spec plain = periods
        if named.zoom != no_zoom {
          zoom_pictures(edit periods, slot, edit zoomed, state, question)
        }

        row = Row { page, slot: named.name, country: code, periods }
        proof row_is_right(row, plain, runs, choices, searched, slot, country, state, question)
        rows.push(row)
      }
    }
  }

  rows
}

// Pages share their season's and their show's surveys, so each is kept once it's made.
type Surveyed = Map<Subject, Frozen<Survey>>

// Returns a survey of each subject that a pick for the page searches, in order.
fn surveys_for(
  page: Subject,
  edit surveyed: Surveyed,
  state: State,
  question: Question,
) -> List<Frozen<Survey>> {
  proved require are_accurate(surveyed, state, question)

  claim are_accurate(surveyed, state, question) and are_surveys_for(page, result, state, question)

  lineage = page.lineage()
  var searched = List<Frozen<Survey>>()
  for done, subject in lineage {
    invariant are_accurate(surveyed, state, question) and searched.size == done
    invariant every at, survey in searched { is_survey_of(lineage[at], survey, state, question) }

    if not surveyed.has(subject) {
      surveyed[subject] = Frozen.of(
        surveys.survey(state, subject, question.unnamed_slots(), question.countries, question.days)
      )
    }

    searched.push(surveyed[subject])
  }

  searched
}

// Positions among the surveys that a page searches, and among that survey's images.
data Choice { survey: Size, image: Size }

fn daily_choices(
  searched: [Frozen<Survey>],
  slot: Size,
  country: Size,
  days: Days,
) -> List<Choice?> {
  claim result.size == days.count()
  claim every day, choice in result { is_first_winner(choice, day, searched, slot, country) }

  List.filled_by(days.count(), day => choice_on(day, searched, slot, country))
}

fn choice_on(day: Size, searched: [Frozen<Survey>], slot: Size, country: Size) -> Choice? {
  claim is_first_winner(result, day, searched, slot, country)

  for at, survey in searched {
    if survey.winners[country][slot][day] is some(image) { return Choice { survey: at, image } }
  }

  none
}

// A run of days that have the same picture, or none.
data Spell { from: Date, through: Date, choice: Choice? }

fn spells(choices: [Choice?], days: Days) -> List<Spell> {
  require choices.size == days.count()

  claim are_spells_of(result, choices, days)

  var found = List<Spell>()
  for at, day in days.from.through(days.through) {
    invariant are_spells_of(found, choices[..at], days)

    choice = choices[at]
    if edit found.last() is some(last) and last.choice == choice {
      last.through = day
    } else {
      found.push(Spell { from: day, through: day, choice })
    }
  }

  found
}

fn explain(spell: Spell, searched: [Frozen<Survey>], slot: Size) -> Period {
  claim describes(result, spell, searched, slot)

  picture = spell.choice.map(choice => {
    survey = searched[choice.survey]
    image = survey.images[choice.image]
    crop = image.fits[slot].crop else panic("a winner has a crop")
    Picture { id: image.id, source: survey.subject.source(), crop }
  })

  fruitless = searched[..(spell.choice?.survey else searched.size)]
  Period {
    from: spell.from,
    through: spell.through,
    picture,
    passed_over: pass_over(fruitless, slot),
  }
}

fn pass_over(fruitless: [Frozen<Survey>], slot: Size) -> List<PassedOver> {
  claim lists_all(result, fruitless, slot)

  fruitless.flat_map(survey => {
    survey.images
      .map(image => PassedOver { id: image.id, reason: image.fits[slot].reason })
      .reversed()
  })
}

// Many periods show the same picture in the same slot, so its zoomed crop is kept once it's found.
type Zoomed = Map<(Picture, Size), Rect>

fn zoom_pictures(
  edit periods: [Period],
  slot: Size,
  edit zoomed: Zoomed,
  state: State,
  question: Question,
) {
  proved require are_zoomed_crops(zoomed, state, question)

  claim are_zoomed_crops(zoomed, state, question)
  claim are_zoomed_from(old periods, periods, question.slots[slot], state)

  named = question.slots[slot]
  for edit period in periods {
    edit picture = period.picture else continue
    picture.crop = zoomed.get_or_insert_by((picture, slot), () => {
      artwork = state.artwork.get(picture.id) else panic("a winner is stored")
      cropping.zoom_in(picture.crop, named.zoom, artwork.composition, named.slot)
    })
  }
}
