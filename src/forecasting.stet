// Works out what pages will show over a range of days, and why other artwork won't be shown.
//
// Here and in the surveys, `slot_at`, `country_at` and `day_at` are positions among the question's
// slots, countries and days.
part forecast_rules, forecast_lemmas

import json { Json }
import time { Date }
import ./calendars { Days }
import ./cropping
import ./fitting { Reason, is_first_reason }
import ./geometry { Rect, Slot, Zoom, no_zoom }
import ./licensing { Country, is_licensed }
import ./picking { Pick, Wanted }
import ./state { State }
import ./subjects { Number, ShowName, Source, Subject }
import ./surveys { Survey, is_accurate }
import ./winner_lemmas

pub data Page { season: Number? = none, episode: Number? = none }
  where episode is none or season is not none, "can't have an episode without a season"

pub Page is Json { null_is_none = false }

// A slot's name only labels its rows. It's written as a show's is.
pub type SlotName = Text
  where ShowName.of(it) is not none, "must be 1 to 100 lower-case letters, digits and hyphens"

// One of the slots that a forecast is asked about, and how close its crops should be.
pub data AskedSlot { name: SlotName, slot: Slot, zoom: Zoom = no_zoom }

pub data Question {
  show: ShowName,
  pages: List<Page>,
  slots: List<AskedSlot>,
  countries: List<Country>,
  days: Days,
  only_gaps: Bool = false,
}

fn Question.subject_of(self, page: Page) -> Subject {
  Subject { show: @show, season: page.season, episode: page.episode }
}

// The slots without their names and zooms, which is all that a survey is told.
fn Question.plain_slots(self) -> List<Slot> { @slots.map(asked => asked.slot) }

pub data Row { page: Page, slot: SlotName, country: Country, periods: List<Period> }

pub data Period { from: Date, through: Date, picture: Picture?, passed_over: List<PassedOver> }
pub Period is Json { writes_null = true }

pub data Picture { id: Text, source: Source, crop: Rect }
pub data PassedOver { id: Text, reason: Reason }

pub data TooLarge {}

// Fails as soon as the rows hold more than `max_entries` periods and passed-over images.
pub fn forecast(state: State, question: Question, max_entries: Size) -> List<Row> {
  claim if succeeds {
    every row in result { is_right(row, state, question) }
  }

  var surveyed = Surveyed(), zoomed = Zoomed(), rows = List<Row>(), entries = 0
  for page in question.pages {
    searched = surveys_for(question.subject_of(page), edit surveyed, state, question)
    for slot_at, asked in question.slots {
      for country_at, country in question.countries {
        choices = daily_choices(searched, slot_at, country_at, question.days)
        if question.only_gaps and not choices.has(none) { continue }
        runs = runs_of(choices, question.days)
        var periods = runs.map(run => explain(run, searched, slot_at))
        entries += periods.sum(period => 1 + period.passed_over.size)
        if entries > max_entries { fail TooLarge {} }

        spec plain = periods
        if asked.zoom != no_zoom {
          zoom_pictures(edit periods, slot_at, edit zoomed, state, question)
        }

        row = Row { page, slot: asked.name, country, periods }
        proof row_is_right(
          row, plain, runs, choices, searched, slot_at, country_at, state, question,
        )
        rows.push(row)
      }
    }
  }

  rows
}

// Pages share their season's and their show's surveys, so each is kept once it's made.
type Surveyed = Map<Subject, Frozen<Survey>>

// Returns a survey of each subject that a pick for the page searches, in order.
fn surveys_for(
  page: Subject,
  edit surveyed: Surveyed,
  state: State,
  question: Question,
) -> List<Frozen<Survey>> {
  proved require are_accurate(surveyed, state, question)

  claim are_accurate(surveyed, state, question) and are_surveys_for(page, result, state, question)

  lineage = page.lineage()
  var searched = List<Frozen<Survey>>()
  for done, subject in lineage {
    invariant are_accurate(surveyed, state, question) and searched.size == done
    invariant every at, survey in searched { is_survey_of(lineage[at], survey, state, question) }

    if not surveyed.has(subject) {
      surveyed[subject] = Frozen.of(
        surveys.survey(state, subject, question.plain_slots(), question.countries, question.days)
      )
    }

    searched.push(surveyed[subject])
  }

  searched
}

// Positions among the surveys that a page searches, and among that survey's images.
data Choice { survey: Size, image: Size }

fn daily_choices(
  searched: [Frozen<Survey>],
  slot_at: Size,
  country_at: Size,
  days: Days,
) -> List<Choice?> {
  claim result.size == days.count()
  claim every day_at, choice in result {
    is_first_winner(choice, day_at, searched, slot_at, country_at)
  }

  List.filled_by(days.count(), day_at => choice_on(day_at, searched, slot_at, country_at))
}

fn choice_on(day_at: Size, searched: [Frozen<Survey>], slot_at: Size, country_at: Size) -> Choice? {
  claim is_first_winner(result, day_at, searched, slot_at, country_at)

  for at, survey in searched {
    if survey.winners[country_at][slot_at][day_at] is some(image) {
      return Choice { survey: at, image }
    }
  }

  none
}

// Consecutive days that have the same picture, or none.
data Run { from: Date, through: Date, choice: Choice? }

fn runs_of(choices: [Choice?], days: Days) -> List<Run> {
  require choices.size == days.count()

  claim are_runs_of(result, choices, days)

  var found = List<Run>()
  for at, day in days.from.through(days.through) {
    invariant are_runs_of(found, choices[..at], days)

    choice = choices[at]
    if edit found.last() is some(last) and last.choice == choice {
      last.through = day
    } else {
      found.push(Run { from: day, through: day, choice })
    }
  }

  found
}

fn explain(run: Run, searched: [Frozen<Survey>], slot_at: Size) -> Period {
  claim describes(result, run, searched, slot_at)

  picture = run.choice.map(choice => {
    survey = searched[choice.survey]
    image = survey.images[choice.image]
    crop = image.fits[slot_at].crop() else panic("a winner has a crop")
    Picture { id: image.id, source: survey.subject.source(), crop }
  })

  fruitless = searched[..(run.choice?.survey else searched.size)]
  Period {
    from: run.from,
    through: run.through,
    picture,
    passed_over: pass_over(fruitless, slot_at),
  }
}

fn pass_over(fruitless: [Frozen<Survey>], slot_at: Size) -> List<PassedOver> {
  claim lists_all(result, fruitless, slot_at)

  fruitless.flat_map(survey => {
    survey.images
      .map(image => PassedOver {
        id: image.id,
        reason: image.fits[slot_at].reason_if_passed_over(),
      })
      .reversed()
  })
}

// Many periods show the same picture in the same slot, so its zoomed crop is kept once it's found.
type Zoomed = Map<(Picture, Size), Rect>

fn zoom_pictures(
  edit periods: [Period],
  slot_at: Size,
  edit zoomed: Zoomed,
  state: State,
  question: Question,
) {
  proved require are_zoomed_crops(zoomed, state, question)

  claim are_zoomed_crops(zoomed, state, question)
  claim are_zoomed_from(old periods, periods, question.slots[slot_at], state)

  asked = question.slots[slot_at]
  for edit period in periods {
    edit picture = period.picture else continue
    picture.crop = zoomed.get_or_insert_by((picture, slot_at), () => {
      artwork = state.artwork.get(picture.id) else panic("a winner is stored")
      cropping.zoom_in(picture.crop, asked.zoom, artwork.composition, asked.slot)
    })
  }
}
