// The routes by which designers list, see, amend and delete stored artwork.
import error
import json { Json }
import server/http { Request, Response, Staff }
import server/verbs { Verbs }
import ./artwork_details { ArtworkResponse, compose, describe, respond_with }
import ./artwork_files
import ./geometry { ProtectedRects }
import ./licensing { NewLicenses }
import ./state { Artwork, State, database }
import ./subjects { ShowName }

pub fn add_routes(edit router: http.Router<Text>) {
  router.read("GET /artwork", list)
  router.read("GET /artwork/:id", show)
  router.stream("GET /artwork/:id/original", original)
  router.write("PATCH /artwork/:id", amend)
  router.write("DELETE /artwork/:id", delete)
}

type PageSize = Int where 1 <= it <= 200

data ListQuery { show: ShowName?, from: Text = "", limit: PageSize = 50 }

// A blank `show=` is refused, since a script that clears one show would otherwise clear them all.
ListQuery is http.Query { null_is_none = false }

data ListResponse { artwork: List<ArtworkResponse>, next: Text? }
ListResponse is Json { writes_null = true }

// Lists artwork by show, season and episode.
fn list(_: Staff<Text>, request: Request, query: ListQuery) -> ListResponse {
  database.read(request, state => {
    all = state.artwork.all_by(it => it.subject)
    rows = if query.show is some(name) { all.under(name) } else { all }
    page = rows.page(query.from, query.limit, (id, artwork) => describe(id, artwork))
    ListResponse { artwork: page.items, next: page.next }
  })
}

fn show(_: Staff<Text>, id: Str) -> Response {
  respond_with(200, id, error.found(database.state().artwork.get(id)))
}

// Designers may see a file whatever its licenses say, since they prepare it before those begin.
fn original(_: Staff<Text>, edit out: http.Stream, request: Request, id: Str) {
  artwork_files.send(request, id, edit out, _ => {})
}

// Returns the artwork, unless the request's If-Match is out of date. Call it inside the write that
// makes the change, or two requests could both pass with one tag.
//
// `request.check_preconditions` would also refuse a list of over 2 KB, and some requests that have
// no If-Match.
fn artwork_to_change(state: State, request: Request, id: Str) -> Artwork {
  artwork = error.found(state.artwork.get(id))
  if_match = request.header_bytes("if-match") else return artwork
  current = describe(id, artwork).etag()
  if if_match != "*" and not if_match.split(',').any(tag => tag.trim() == current.bytes) {
    fail error.new(412, "the artwork has changed, so read it again", code: "stale")
  }

  artwork
}

// This has only what was sent, so that licenses that an edit leaves alone aren't checked again.
data Amendment { protected: ProtectedRects? = none, licenses: NewLicenses? = none }
Amendment is Json { null_is_none = false }

fn amend(
  designer: Staff<Text>,
  request: Request,
  id: Str,
  patch: http.Patch<Amendment>,
) -> Response {
  database.write(request, designer, (state, _) => {
    var artwork = artwork_to_change(state, request, id)
    sent = patch.applied_to(Amendment {})
    if sent.protected is some(protected) {
      artwork.composition = compose(artwork.composition.size, protected)
    }

    if sent.licenses is some(licenses) { artwork.licenses = licensing.to_stored(licenses) }
    state.artwork.put(id, artwork)
    respond_with(200, id, artwork)
  })
}

fn delete(designer: Staff<Text>, request: Request, id: Str) -> Response {
  database.write(request, designer, (state, _) => {
    _ = artwork_to_change(state, request, id)
    state.artwork.remove(id)
    http.empty(204)
  })
}
