// How scenes ask for a forecast, and read it.
import json
import server/scenarios { Reply }
import ./callers { designer }
import ./drafts { show }

pub const square_slot = `{"name":"a","width":50,"height":50}`

pub const episode_page = `{"season":2,"episode":5}`

pub const only_gaps = `,"only_gaps":true`

pub fn without(ids: List<Text>) -> Text { ",\"without\":{json.encode(ids)}" }

// What a designer sends for a forecast, with each part as JSON.
pub data Inquiry {
  subject: Str = show,
  pages: Str = `{}`,
  slots: Str = square_slot,
  countries: Str = `"US"`,
  from: Str = "2027-03-01",
  through: Str = "2027-03-31",
  more: Str = "",
}

pub fn Inquiry.json(self) -> Text {
  lists = "\"pages\":[{@pages}],\"slots\":[{@slots}],\"countries\":[{@countries}]"
  "\{{@subject},{lists},\"from\":\"{@from}\",\"through\":\"{@through}\"{@more}}"
}

pub fn forecast(inquiry: Inquiry) -> Reply { designer().post("/forecast", inquiry.json()) }

// Returns a line for each row, such as "1-4 S, E not_licensed; 5-31 E". Each id is given the letter
// at its position.
pub fn outline(reply: Reply, ids: [Text], letters: Str) -> List<Text> {
  List.filled_by(reply.int_at("rows.size"), row => {
    periods = "rows.{row}.periods"
    var line = List
      .filled_by(reply.int_at("{periods}.size"), at => outline_period(reply, "{periods}.{at}"))
      .join("; ")
    for at, id in ids { line = line.replace(id, letters[at..at + 1]) }
    line
  })
}

fn outline_period(reply: Reply, path: Str) -> Text {
  days = ["from", "through"].map(
    end => reply.text_at("{path}.{end}").replace("2027-03-0", "").replace("2027-03-", "")
  )
  picture = if reply.json_at("{path}.picture") == "null" {
    "gap"
  } else {
    reply.text_at("{path}.picture.id")
  }

  var line = "{days.join("-")} {picture}"
  for at in 0..reply.int_at("{path}.passed_over.size") {
    entry = "{path}.passed_over.{at}"
    line += ", {reply.text_at("{entry}.id")} {reply.text_at("{entry}.reason")}"
  }

  line
}
