// How scenes ask for a forecast.
import json
import server/scenarios { Reply }
import ./callers { designer }
import ./drafts { show }

pub const square_slot = `{"name":"a","width":50,"height":50}`

pub const episode_page = `{"season":2,"episode":5}`

pub const only_gaps = `,"only_gaps":true`

pub fn without(ids: List<Text>) -> Text { ",\"without\":{json.encode(ids)}" }

// What a designer sends for a forecast, with each part as JSON.
pub data Inquiry {
  subject: Str = show,
  pages: Str = `{}`,
  slots: Str = square_slot,
  countries: Str = `"US"`,
  from: Str = "2027-03-01",
  through: Str = "2027-03-31",
  more: Str = "",
}

pub fn Inquiry.json(self) -> Text {
  lists = "\"pages\":[{@pages}],\"slots\":[{@slots}],\"countries\":[{@countries}]"
  "\{{@subject},{lists},\"from\":\"{@from}\",\"through\":\"{@through}\"{@more}}"
}

pub fn forecast(inquiry: Inquiry) -> Reply { designer().post("/forecast", inquiry.json()) }
