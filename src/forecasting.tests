// Compares a forecast with a plain model, which makes a pick for every day.
import ./cropping { find_crop, zoom_in }
import ./geometry { Composition }
import ./picking { Wanted }
import ./small_world { Sketches }

fn model_reason(image: Composition, slot: Slot) -> Reason {
  if image.size.width < slot.size.width or image.size.height < slot.size.height {
    return :too_small
  }

  if find_crop(image, Slot { size: slot.size }) is none { return :cuts_protected }
  if find_crop(image, slot) is none { :under_text } else { :not_licensed }
}

fn model_day(state: State, wanted: Wanted, zoom: Zoom) -> Period {
  Subject { show, season, episode } = wanted.subject
  var searched = List<(Source, Subject)>()
  if episode is not none { searched.push((:episode, wanted.subject)) }
  if season is not none { searched.push((:season, Subject { show, season })) }
  searched.push((:show, Subject { show }))

  picked = picking.pick(state, wanted)
  var period = Period { from: wanted.day, through: wanted.day, picture: none, passed_over: [] }
  for (source, subject) in searched {
    if picked is some(choice) and choice.artwork.subject == subject {
      crop = zoom_in(choice.crop, zoom, choice.artwork.composition, wanted.slot)
      period.picture = Picture { id: choice.id, source, crop }
      break
    }

    for (id, artwork) in state.artwork_of(subject).reversed() {
      reason = model_reason(artwork.composition, wanted.slot)
      expect reason != :not_licensed
        or not licensing.allow(artwork.licenses, wanted.country, wanted.day)
      period.passed_over.push(PassedOver { id, reason })
    }
  }

  period
}

fn model_periods(
  state: State,
  subject: Subject,
  asked: AskedSlot,
  country: Country,
  days: Days,
) -> List<Period> {
  daily = days.from.through(days.through)
    .map(day => model_day(state, Wanted { subject, slot: asked.slot, country, day }, asked.zoom))
  daily.chunks_by(day => day.picture).map(run => {
    expect run.all(day => day.passed_over == run[0].passed_over)
    Period { ..run[0], through: run[run.size - 1].through }
  })
}

fn model_rows(state: State, question: Question) -> List<Row> {
  var rows = List<Row>()
  for page in question.pages {
    subject = Subject { show: question.show, season: page.season, episode: page.episode }
    for asked in question.slots {
      for country in question.countries {
        periods = model_periods(state, subject, asked, country, question.days)
        rows.push(Row { page, slot: asked.name, country, periods })
      }
    }
  }

  rows
}

const everything = Question {
  show: "harbor",
  pages: [
    Page { season: 0, episode: 0 },
    Page { season: 1, episode: 0 },
    Page {},
    Page { season: 0 },
    Page { season: 0, episode: 1 },
  ],
  slots: List.filled_by(small_world.slots.size, at => AskedSlot {
    name: "{at}",
    slot: small_world.slots[at],
  }),
  countries: small_world.countries,
  days: small_world.days,
}

// The rows are given if there's just room for them, and are otherwise refused.
fn expect_forecast(state: State, question: Question, rows: List<Row>) {
  periods = rows.flat_map(row => row.periods)
  room = periods.size + periods.flat_map(period => period.passed_over).size
  expect forecast(state, question, room) == rows
  if room > 0 { expect forecast(state, question, room - 1) fails TooLarge {} }
}

test "a forecast agrees with a pick on each day, and its reasons hold on each" (
  sketches: Sketches,
  zooms: [Zoom?; 3],
) {
  set_time_limit(5m)
  state = small_world.state_of(sketches)
  var question = everything
  for at, zoom in zooms { question.slots[at].zoom = zoom else no_zoom }
  rows = model_rows(state, question)
  with_gaps = rows.filter(row => row.periods.any(period => period.picture is none))
  expect_forecast(state, question, rows)
  expect_forecast(state, Question { ..question, only_gaps: true }, with_gaps)
}
