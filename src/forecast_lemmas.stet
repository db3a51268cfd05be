// The steps that lead from a page's surveys to what a pick would give.
part of forecasting

spec fn is_survey_of(subject: Subject, survey: Survey, state: State, question: Question) -> Bool {
  opaque
  survey.subject == subject
    and is_accurate(survey, state, question.plain_slots(), question.countries, question.days)
}

spec fn are_accurate(surveyed: Surveyed, state: State, question: Question) -> Bool {
  every subject, survey in surveyed { is_survey_of(subject, survey, state, question) }
}

spec fn is_lineage_of(page: Subject, searched: [Frozen<Survey>]) -> Bool {
  searched.size == page.depth() + 1 and every at, survey in searched {
    survey.subject.includes(page) and survey.subject.depth() == page.depth() - at
  }
}

spec fn are_surveys_for(
  page: Subject,
  searched: [Frozen<Survey>],
  state: State,
  question: Question,
) -> Bool {
  is_lineage_of(page, searched)
    and every survey in searched { is_survey_of(survey.subject, survey, state, question) }
}

spec fn winner_in(survey: Survey, day_at: Int, slot_at: Int, country_at: Int) -> u16? {
  try survey.winners.get(country_at)?.get(slot_at)?.get(day_at)
}

// How many of the surveys come before the choice.
spec fn count_before(choice: Choice?, searched: [Frozen<Survey>]) -> Int {
  choice?.survey else searched.size
}

spec fn is_first_winner(
  choice: Choice?,
  day_at: Int,
  searched: [Frozen<Survey>],
  slot_at: Int,
  country_at: Int,
) -> Bool {
  is_a_winner = if choice is some(it) {
    it.survey < searched.size
      and winner_in(searched[it.survey], day_at, slot_at, country_at) is some(image)
      and image == it.image
  } else {
    true
  }

  is_a_winner and every at in 0..count_before(choice, searched) {
    winner_in(searched[at], day_at, slot_at, country_at) is none
  }
}

spec fn are_runs_of(runs: [Run], choices: [Choice?], days: Days) -> Bool {
  end = if runs.is_empty() { 0 } else { days.position(runs[runs.size - 1].through) + 1 }
  end == choices.size and every at, run in runs {
    (first, last) = (days.position(run.from), days.position(run.through))
    start = if at == 0 { 0 } else { days.position(runs[at - 1].through) + 1 }
    first == start
      and 0 <= first <= last < choices.size
      and every day_at in first..=last { choices[day_at] == run.choice }
  }
}

spec fn lists_all(entries: [PassedOver], fruitless: [Frozen<Survey>], slot_at: Int) -> Bool {
  are_theirs = every entry in entries {
    any survey in fruitless {
      any image in survey.images {
        image.id == entry.id and image.fits.get(slot_at)?.reason_if_passed_over() == entry.reason
      }
    }
  }

  are_theirs and every survey in fruitless {
    every image in survey.images {
      any entry in entries { entry.id == image.id }
    }
  }
}

spec fn is_zoomed_crop(
  crop: Rect,
  id: Text,
  slot_at: Int,
  state: State,
  question: Question,
) -> Bool {
  state.artwork.row(id) is some(artwork)
    and question.slots.get(slot_at) is some(asked)
    and cropping.find_crop(artwork.composition, asked.slot) is some(largest)
    and crop == cropping.zoom_in(largest, asked.zoom, artwork.composition, asked.slot)
}

spec fn are_zoomed_crops(zoomed: Zoomed, state: State, question: Question) -> Bool {
  every (id, slot_at), crop in zoomed { is_zoomed_crop(crop, id, slot_at, state, question) }
}

spec fn is_picture_of(choice: Choice?, picture: Picture?, searched: [Frozen<Survey>]) -> Bool {
  it = choice else return picture is none
  picture is some(shown)
    and searched.get(it.survey) is some(survey)
    and survey.images.get(it.image)?.id == shown.id
    and shown.source.depth() == survey.subject.depth()
}

spec fn has_zoomed_crop(picture: Picture?, slot_at: Int, state: State, question: Question) -> Bool {
  shown = picture else return true
  is_zoomed_crop(shown.crop, shown.id, slot_at, state, question)
}

spec fn describes(period: Period, run: Run, searched: [Frozen<Survey>], slot_at: Int) -> Bool {
  period.from == run.from
    and period.through == run.through
    and is_picture_of(run.choice, period.picture, searched)
    and lists_all(period.passed_over, searched[..count_before(run.choice, searched)], slot_at)
}

// The choice wins among its subject's images, and no subject before it has one that's usable.
spec fn is_first_usable(
  choice: Choice?,
  searched: [Frozen<Survey>],
  state: State,
  wanted: Wanted,
) -> Bool {
  wins = if choice is some(it) {
    searched.get(it.survey) is some(survey)
      and survey.images.get(it.image) is some(image)
      and winner_lemmas.wins(image.id, survey.subject, state, wanted)
  } else {
    true
  }

  wins and every at in 0..count_before(choice, searched) {
    winner_lemmas.has_nothing_usable(searched[at].subject, state, wanted)
  }
}

proof fn row_is_right(
  row: Row,
  runs: [Run],
  choices: [Choice?],
  searched: [Frozen<Survey>],
  slot_at: Size,
  country_at: Size,
  state: State,
  question: Question,
) {
  require are_surveys_for(question.subject_of(row.page), searched, state, question)
  require question.slots.get(slot_at)?.name == row.slot
    and question.countries.get(country_at) == row.country
  require choices.size == question.days.count() and are_runs_of(runs, choices, question.days)
  require every day_at, choice in choices {
    is_first_winner(choice, day_at, searched, slot_at, country_at)
  }

  require row.periods.size == runs.size and every at, period in row.periods {
    describes(period, runs[at], searched, slot_at)
      and has_zoomed_crop(period.picture, slot_at, state, question)
  }

  claim is_right(row, state, question)

  subject = question.subject_of(row.page)
  prove cover_in_order(row.periods, question.days)
  prove every at, period in row.periods {
    is_true_throughout(period, state, subject, question.slots[slot_at], row.country)
  } by {
    prove every day: Date {
      if period.from.day_number() <= day.day_number() <= period.through.day_number() {
        is_true_on(
          period,
          state,
          Wanted { subject, slot: question.slots[slot_at].slot, country: row.country, day },
          question.slots[slot_at].zoom,
        )
      }
    } by {
      wanted = Wanted { subject, slot: question.slots[slot_at].slot, country: row.country, day }
      prove choices[question.days.position(day)] == runs[at].choice
      first_winner_is_first_usable(
        runs[at].choice,
        searched,
        slot_at,
        country_at,
        state,
        question,
        wanted,
      )
      first_usable_is_picked(
        runs[at].choice,
        period.picture,
        searched,
        slot_at,
        state,
        question,
        wanted,
      )
      reasons_are_true(period, runs[at], searched, question.plain_slots(), slot_at, state, wanted)
    }
  }
}

spec fn have_images_for(
  wanted: Wanted,
  searched: [Frozen<Survey>],
  slots: [Slot],
  slot_at: Int,
  state: State,
) -> Bool {
  is_lineage_of(wanted.subject, searched)
    and slots.get(slot_at) == wanted.slot
    and every survey in searched {
      surveys.are_images_of(survey.images, survey.subject, state, slots)
    }
}

proof fn first_winner_is_first_usable(
  choice: Choice?,
  searched: [Frozen<Survey>],
  slot_at: Size,
  country_at: Size,
  state: State,
  question: Question,
  wanted: Wanted,
) {
  require are_surveys_for(wanted.subject, searched, state, question)
  require question.slots.get(slot_at)?.slot == wanted.slot
    and question.countries.get(country_at) == wanted.country
  require 0 <= question.days.position(wanted.day) < question.days.count()
  require is_first_winner(choice, question.days.position(wanted.day), searched, slot_at, country_at)

  claim have_images_for(wanted, searched, question.plain_slots(), slot_at, state)
  claim is_first_usable(choice, searched, state, wanted)

  prove every survey in searched {
    winner = winner_in(survey, question.days.position(wanted.day), slot_at, country_at)
    surveys.is_winner(winner, survey.images, survey.subject, state, wanted)
  }
}

proof fn first_usable_is_picked(
  choice: Choice?,
  picture: Picture?,
  searched: [Frozen<Survey>],
  slot_at: Size,
  state: State,
  question: Question,
  wanted: Wanted,
) {
  require have_images_for(wanted, searched, question.plain_slots(), slot_at, state)
  require is_first_usable(choice, searched, state, wanted)
  require is_picture_of(choice, picture, searched)
    and has_zoomed_crop(picture, slot_at, state, question)

  claim is_picked(picture, state, wanted, question.slots[slot_at].zoom)

  if picking.pick(state, wanted) returns some(picked) {
    at = wanted.subject.depth() - picked.artwork.subject.depth()
    prove searched[at].subject == picked.artwork.subject
    prove count_before(choice, searched) == at
  }
}

proof fn reasons_are_true(
  period: Period,
  run: Run,
  searched: [Frozen<Survey>],
  slots: [Slot],
  slot_at: Size,
  state: State,
  wanted: Wanted,
) {
  require have_images_for(wanted, searched, slots, slot_at, state)
  require is_first_usable(run.choice, searched, state, wanted)
    and describes(period, run, searched, slot_at)

  claim is_explained(period, state, wanted)

  prove every id: Text {
    if state.artwork.row(id) is some(artwork)
        and comes_before(artwork.subject, period.picture, wanted.subject) {
      any entry in period.passed_over { entry.id == id }
    }
  } by {
    if state.artwork.row(id) is some(artwork) {
      at = wanted.subject.depth() - artwork.subject.depth()
      prove searched[..count_before(run.choice, searched)][at].subject == artwork.subject
    }
  }
}
