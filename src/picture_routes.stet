// The routes by which page servers get pictures.
import error
import json { Json }
import time
import server/attachments
import server/http { Request, SignedIn }
import server/verbs { Verbs }
import ./geometry { Dimensions, Length, Offset, Rect, Slot }
import ./licensing { Country }
import ./picking { Pick, Wanted }
import ./state { database }
import ./subjects { Number, ShowName }

pub fn add_routes(edit router: http.Router<Text>) {
  router.read("GET /picture", picture)
  router.stream("GET /artwork/:id/file", licensed_file)
}

data PictureQuery {
  show: ShowName,
  season: Number?,
  episode: Number?,
  country: Country,
  width: Length,
  height: Length,
  text: Text?,
}

// A blank `text=` is refused, since taking it for no text could put the text over a face.
PictureQuery is http.Query { null_is_none = false }

data PictureResponse is Json {
  id: Text,
  source: Source,
  file: Text,
  media_type: Text,
  width: Int,
  height: Int,
  crop: Rect,
}

type Source = episode | season | show

fn picture(_: SignedIn<Text>, request: Request, query: PictureQuery) -> PictureResponse {
  wanted = Wanted {
    subject: subjects.from_request(query.show, query.season, query.episode),
    slot: read_slot(query),
    country: query.country,
    day: today(),
  }

  choice = database.read(request, state => picking.pick(state, wanted))
    else fail error.new(404, "no licensed artwork fits this slot", code: "no_picture")
  describe(choice, query.country)
}

// Callers can't name a day, so they can't get a picture ahead of its license or after it.
fn today() -> time.Date { time.date(Clock.now()) }

fn read_slot(query: PictureQuery) -> Slot {
  size = Dimensions { width: query.width, height: query.height }
  text = query.text else return Slot { size }
  if parse_rect(text) is some(area) and size.holds(area) { return Slot { size, text: area } }
  fail error.with_field(error.bad_request("must be x,y,width,height within the slot"), "text")
}

fn parse_rect(text: Str) -> Rect? {
  [x, y, width, height] = text.split(',').list() else return none
  Rect {
    x: try Offset.of(try x.to_int()),
    y: try Offset.of(try y.to_int()),
    width: try Length.of(try width.to_int()),
    height: try Length.of(try height.to_int()),
  }
}

fn describe(choice: Pick, country: Country) -> PictureResponse {
  Pick { id, artwork, crop } = choice
  subject = artwork.subject
  PictureResponse {
    id,
    source: if subject.episode is not none {
      :episode
    } else if subject.season is not none {
      :season
    } else {
      :show
    },
    file: "/artwork/{id}/file?country={country}",
    media_type: artwork.format.media_type,
    width: artwork.composition.size.width,
    height: artwork.composition.size.height,
    crop,
  }
}

data FileQuery is http.Query { country: Country }

// The license is checked again here, so that a link doesn't outlast it.
fn licensed_file(
  _: SignedIn<Text>,
  edit out: http.Stream,
  request: Request,
  id: Str,
  query: FileQuery,
) {
  artwork = error.found(database.state().artwork.get(id))
  if not licensing.allow(artwork.licenses, query.country, today()) {
    fail error.forbidden("it isn't licensed for that country today", code: "not_licensed")
  }

  attachments.show(
    request,
    database.upload_folder(),
    artwork.file,
    artwork.format.media_type,
    edit out,
  )
}
