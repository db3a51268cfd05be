// Works out what pages will show over a range of days, and why other artwork won't be shown.
//
// Here and in the surveys, `slot_at`, `country_at` and `day_at` are positions among the question's
// slots, countries and days.
part forecast_rules, forecast_lemmas

import json { Json }
import time { Date }
import ./calendars { Days }
import ./cropping
import ./fitting { Reason, is_first_reason }
import ./geometry { Rect, Slot, Zoom, no_zoom }
import ./licensing { Country, is_licensed }
import ./picking { Pick, Wanted }
import ./state { State }
import ./subjects { Number, ShowName, Source, Subject }
import ./surveys { Image, Survey, is_accurate }
import ./winner_lemmas

pub data Page { season: Number? = none, episode: Number? = none }
  where episode is none or season is not none, "can't have an episode without a season"

pub Page is Json { null_is_none = false }

// A slot's name only labels its rows. It's written as a show's is.
pub type SlotName = Text
  where ShowName.of(it) is not none, "must be 1 to 100 lower-case letters, digits and hyphens"

// One of the slots that a forecast is asked about, and how close its crops should be.
pub data AskedSlot { name: SlotName, slot: Slot, zoom: Zoom = no_zoom }

pub data Question {
  show: ShowName,
  pages: List<Page>,
  slots: List<AskedSlot>,
  countries: List<Country>,
  days: Days,
  only_gaps: Bool = false,
}

fn Question.subject_of(self, page: Page) -> Subject {
  Subject { show: @show, season: page.season, episode: page.episode }
}

// The slots without their names and zooms, which is all that a survey is told.
fn Question.plain_slots(self) -> List<Slot> { @slots.map(asked => asked.slot) }

pub data Row { page: Page, slot: SlotName, country: Country, periods: List<Period> }

pub data Period { from: Date, through: Date, picture: Picture?, passed_over: List<PassedOver> }
pub Period is Json { writes_null = true }

pub data Picture { id: Text, source: Source, crop: Rect }
pub data PassedOver { id: Text, reason: Reason }

pub data TooLarge {}

// Fails as soon as the rows hold more than `max_entries` periods and passed-over images.
pub fn forecast(state: State, question: Question, max_entries: Size) -> List<Row> {
  claim if succeeds {
    every row in result { is_right(row, state, question) }
  }

  var surveyed = Surveyed(), zoomed = Zoomed(), rows = List<Row>(), entries = 0
  for page in question.pages {
    searched = surveys_for(question.subject_of(page), edit surveyed, state, question)
    for slot_at, asked in question.slots {
      for country_at, country in question.countries {
        choices = daily_choices(searched, slot_at, country_at, question.days)
        if question.only_gaps and not choices.has(none) { continue }

        // A row is counted before it's built, so that no time goes into zooming one that won't fit.
        runs = runs_of(choices, question.days)
        entries += runs.sum(run => 1 + run.fruitless(searched).sum(survey => survey.images.size))
        if entries > max_entries { fail TooLarge {} }

        periods = runs.map(run => explain(run, searched, slot_at, edit zoomed, state, question))
        row = Row { page, slot: asked.name, country, periods }
        proof row_is_right(row, runs, choices, searched, slot_at, country_at, state, question)
        rows.push(row)
      }
    }
  }

  rows
}

// Pages share their season's and their show's surveys, so each is kept once it's made.
type Surveyed = Map<Subject, Frozen<Survey>>

// Returns a survey of each subject that a pick for the page searches, in order.
fn surveys_for(
  page: Subject,
  edit surveyed: Surveyed,
  state: State,
  question: Question,
) -> List<Frozen<Survey>> {
  proved require are_accurate(surveyed, state, question)

  claim are_accurate(surveyed, state, question) and are_surveys_for(page, result, state, question)

  lineage = page.lineage()
  var searched = List<Frozen<Survey>>()
  for done, subject in lineage {
    invariant are_accurate(surveyed, state, question) and searched.size == done
    invariant every at, survey in searched { is_survey_of(lineage[at], survey, state, question) }

    if not surveyed.has(subject) {
      surveyed[subject] = Frozen.of(
        surveys.survey(state, subject, question.plain_slots(), question.countries, question.days)
      )
    }

    searched.push(surveyed[subject])
  }

  searched
}

// Positions among the surveys that a page searches, and among that survey's images.
data Choice { survey: Size, image: Size }

fn daily_choices(
  searched: [Frozen<Survey>],
  slot_at: Size,
  country_at: Size,
  days: Days,
) -> List<Choice?> {
  claim result.size == days.count()
  claim every day_at, choice in result {
    is_first_winner(choice, day_at, searched, slot_at, country_at)
  }

  List.filled_by(days.count(), day_at => choice_on(day_at, searched, slot_at, country_at))
}

fn choice_on(day_at: Size, searched: [Frozen<Survey>], slot_at: Size, country_at: Size) -> Choice? {
  claim is_first_winner(result, day_at, searched, slot_at, country_at)

  for at, survey in searched {
    if survey.winners[country_at][slot_at][day_at] is some(image) {
      return Choice { survey: at, image }
    }
  }

  none
}

// Consecutive days that have the same picture, or none.
data Run { from: Date, through: Date, choice: Choice? }

// The surveys that are searched in vain on these days.
fn Run.fruitless(self, searched: [Frozen<Survey>]) -> [Frozen<Survey>] {
  searched[..(@choice?.survey else searched.size)]
}

fn runs_of(choices: [Choice?], days: Days) -> List<Run> {
  require choices.size == days.count()

  claim are_runs_of(result, choices, days)

  var found = List<Run>()
  for at, day in days.from.through(days.through) {
    invariant are_runs_of(found, choices[..at], days)

    choice = choices[at]
    if edit found.last() is some(last) and last.choice == choice {
      last.through = day
    } else {
      found.push(Run { from: day, through: day, choice })
    }
  }

  found
}

fn explain(
  run: Run,
  searched: [Frozen<Survey>],
  slot_at: Size,
  edit zoomed: Zoomed,
  state: State,
  question: Question,
) -> Period {
  proved require are_zoomed_crops(zoomed, state, question)
  proved require every survey in searched { is_survey_of(survey.subject, survey, state, question) }

  claim are_zoomed_crops(zoomed, state, question)
  claim describes(result, run, searched, slot_at)
    and has_zoomed_crop(result.picture, slot_at, state, question)

  picture = run.choice.map(choice => {
    survey = searched[choice.survey]
    image = survey.images[choice.image]
    crop = crop_of(image, survey, slot_at, edit zoomed, state, question)
    Picture { id: image.id, source: survey.subject.source(), crop }
  })

  passed_over = pass_over(run.fruitless(searched), slot_at)
  Period { from: run.from, through: run.through, picture, passed_over }
}

fn pass_over(fruitless: [Frozen<Survey>], slot_at: Size) -> List<PassedOver> {
  claim lists_all(result, fruitless, slot_at)

  fruitless.flat_map(survey => {
    survey.images
      .map(image => PassedOver {
        id: image.id,
        reason: image.fits[slot_at].reason_if_passed_over(),
      })
      .reversed()
  })
}

// A zoom can be slow to find, and many periods show the same image in the same slot. So each zoomed
// crop is kept, by its image's id and its slot's position.
type Zoomed = Map<(Text, Size), Rect>

// Returns a winning image's crop, at the slot's zoom. Only the claims read `state`.
fn crop_of(
  image: Image,
  survey: Survey,
  slot_at: Size,
  edit zoomed: Zoomed,
  state: State,
  question: Question,
) -> Rect {
  proved require are_zoomed_crops(zoomed, state, question)
  proved require surveys.is_fitted(image, state, question.plain_slots())
  proved require surveys.are_stored(survey.compositions, state)

  claim are_zoomed_crops(zoomed, state, question)
  claim is_zoomed_crop(result, image.id, slot_at, state, question)

  asked = question.slots[slot_at]
  :fits(largest) = image.fits[slot_at] else panic("a winner fits")

  // Zooming would give this too, but a lookup for every period would slow a large forecast.
  if asked.zoom == no_zoom { return largest }
  zoomed.get_or_insert_by((image.id, slot_at), () => {
    cropping.zoom_in(largest, asked.zoom, survey.compositions[image.id], asked.slot)
  })
}
