// The route by which designers see what pages will show.
import error
import json { Json }
import time { Date }
import server/http { Request, Response, Staff }
import server/verbs { Verbs }
import ./calendars { Days }
import ./field_errors { bad_field }
import ./forecasting { AskedSlot, Page, Question, Row, SlotName, TooLarge }
import ./geometry { Dimensions, Length, Rect, Slot, Zoom, no_zoom }
import ./licensing { Country, ListedCountry }
import ./state { State, database }
import ./subjects { ShowName }

const max_pages = 100
const max_slots = 20
const max_combinations = 10_000
const max_days = 366
const max_entries = 200_000

// This leaves room for `without` to name all 40,200 images that a forecast may search.
const forecast_limits = http.Options { max_body: 4 << 20 }

pub fn add_routes(edit router: http.Router<Text>) {
  claim before http.Router.adds(_, route, _) { route.entry is :staff and not route.writes }

  router.with(forecast_limits, group => group.read("POST /forecast", forecast))
}

data SlotRequest {
  name: SlotName,
  width: Length,
  height: Length,
  text: Rect?,
  zoom: Zoom = no_zoom,
}

// A null is refused, as a pick's blank `text=` is.
SlotRequest is Json { null_is_none = false }

data ForecastRequest is Json {
  show: ShowName,
  pages: List<Page> where 1 <= it.size <= max_pages,
  slots: List<SlotRequest> where 1 <= it.size <= max_slots,
  countries: List<ListedCountry> where it.size >= 1,
  from: Date,
  through: Date,
  without: List<Text> = [],
  only_gaps: Bool = false,
}

data ForecastResponse is Json { rows: List<Row> }

fn forecast(_: Staff<Text>, request: Request, sent: ForecastRequest) -> Response {
  question = read_question(sent)

  // The reply is written in here too, since a large one would hold up the picks on this core.
  database.read(request, state => {
    trial = as_if_deleted(state, sent.show, sent.without)
    rows = forecasting.forecast(trial, question, max_entries) catch TooLarge(_) {
      fail error.bad_request(
        "the forecast would have over {max_entries} entries, so ask for less",
        code: "forecast_too_large",
      )
    }

    http.json_of(200, ForecastResponse { rows })
  })
}

spec fn lacks_just(trial: State, ids: [Text], state: State) -> Bool {
  every id: Text {
    trial.artwork.row(id) == if ids.has(id) { none } else { state.artwork.row(id) }
  }
}

// Returns a copy of the state, which shares its rows and is never saved.
fn as_if_deleted(state: State, show: ShowName, ids: [Text]) -> State {
  claim if succeeds { lacks_just(result, ids, state) }

  var trial = copy state
  for at, id in ids {
    if state.artwork.get(id)?.subject.show != show {
      fail bad_field("without[{at}]", "isn't artwork of this show")
    }

    trial.artwork.remove(id)
  }

  trial
}

fn read_question(sent: ForecastRequest) -> Question {
  if first_repeat(sent.pages) is some(at) { fail bad_field("pages[{at}]", "is repeated") }
  if first_repeat(sent.slots.map(slot => slot.name)) is some(at) {
    fail bad_field("slots[{at}].name", "is repeated")
  }

  if first_repeat(sent.countries) is some(at) { fail bad_field("countries[{at}]", "is repeated") }
  if sent.pages.size * sent.slots.size * sent.countries.size > max_combinations {
    fail error.bad_request(
      "pages, slots and countries may make {max_combinations} combinations at most"
    )
  }

  Question {
    show: sent.show,
    pages: sent.pages,
    slots: List.filled_by(sent.slots.size, at => read_slot(sent.slots[at], at)),
    countries: sent.countries.map(code => Country(code)),
    days: read_days(sent.from, sent.through),
    only_gaps: sent.only_gaps,
  }
}

fn read_slot(sent: SlotRequest, at: Int) -> AskedSlot {
  size = Dimensions { width: sent.width, height: sent.height }
  if sent.text is some(area) and not size.holds(area) {
    fail bad_field("slots[{at}].text", "must lie within the slot")
  }

  AskedSlot { name: sent.name, slot: Slot { size, text: sent.text }, zoom: sent.zoom }
}

fn read_days(from: Date, through: Date) -> Days {
  if through < from { fail bad_field("through", "can't be before the first day") }
  days = Days { from, through }
  if days.count() > max_days {
    fail bad_field("through", "makes a range of over {max_days} days")
  }

  days
}

fn first_repeat<T: Equal>(items: [T]) -> Int? {
  for at, item in items {
    if items[..at].has(item) { return at }
  }

  none
}
