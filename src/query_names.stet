// Refuses a query parameter that its route doesn't read. The server library would ignore it, so a
// misspelled `text` would get a crop that puts the text over a face.
import url
import server/http
import ./field_errors { unknown_name }

// These are the fields of each route's `http.Query` record. A route that isn't listed has none.
fn is_known(route: Str, name: Str) -> Bool {
  match route {
    "GET /picture" =>
      name is "show" | "season" | "episode" | "country" | "width" | "height" | "text" | "zoom"
    "GET /artwork/:id/file" => name == "country"
    "GET /artwork" => name is "show" | "from" | "limit"
    else => false
  }
}

pub data KnownNamesOnly {}

pub KnownNamesOnly is http.Order<Text> {
  fn answer(self, edit arrived: http.Arrived<Text>, steps: http.OrderSteps<Text>) -> http.Response {
    arrived.require_path()
    found = arrived.require_route()
    if found.needs_caller { arrived.require_caller() }

    method = if found.method == "HEAD" { "GET" } else { found.method }
    route = "{method} {arrived.pattern(found)}"
    (_, query) = arrived.request().target().cut('?')
    for param in url.parse_query(query else "") {
      if not is_known(route, param.name) { fail unknown_name(param.name) }
    }

    arrived.run(steps, found)
  }
}
