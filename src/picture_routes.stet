// The routes by which page servers get pictures.
import error
import json { Json }
import time
import server/attachments
import server/http { Request, SignedIn }
import server/saved_state
import server/verbs { Verbs }
import ./artwork_files
import ./cropping
import ./field_errors { bad_field }
import ./geometry { Dimensions, Length, Offset, Rect, Slot, Zoom, no_zoom }
import ./licensing { Country, is_licensed }
import ./picking { Pick, Wanted }
import ./state { State, database }
import ./subjects { Number, ShowName, Source }

pub fn add_routes(edit router: http.Router<Text>) {
  router.read("GET /picture", picture)
  router.stream("GET /artwork/:id/file", licensed_file)
}

data PictureQuery {
  show: ShowName,
  season: Number?,
  episode: Number?,
  country: Country,
  width: Length,
  height: Length,
  text: Text?,
  zoom: Zoom = no_zoom,
}

// A blank `text=` is refused, since taking it for no text could put the text over a face.
PictureQuery is http.Query { null_is_none = false }

data PictureResponse is Json {
  id: Text,
  source: Source,
  file: Text,
  media_type: Text,
  width: Int,
  height: Int,
  crop: Rect,
}

spec fn is_asked_by(wanted: Wanted, query: PictureQuery) -> Bool {
  (subject, slot) = (wanted.subject, wanted.slot)
  has_same_text = match (query.text, slot.text) {
    (none, none) => true
    (some(text), some(area)) => spells(text, area)
    else => false
  }

  (subject.show, subject.season, subject.episode) == (query.show, query.season, query.episode)
    and (slot.size.width, slot.size.height) == (query.width, query.height)
    and has_same_text
    and wanted.country == query.country
}

spec fn spells(text: Str, area: Rect) -> Bool {
  parts = text.parts(',')
  parts.size == 4
    and parsed_int(parts[0]) == area.x
    and parsed_int(parts[1]) == area.y
    and parsed_int(parts[2]) == area.width
    and parsed_int(parts[3]) == area.height
}

spec fn describes(reply: PictureResponse, choice: Pick, slot: Slot, query: PictureQuery) -> Bool {
  artwork = choice.artwork
  reply.id == choice.id
    and reply.crop == cropping.zoom_in(choice.crop, query.zoom, artwork.composition, slot)
    and reply.file.bytes
      == "/artwork/".bytes + choice.id.bytes + "/file?country=".bytes + query.country.bytes
    and reply.media_type == artwork.format.media_type
    and reply.width == artwork.composition.size.width
    and reply.height == artwork.composition.size.height
    and reply.source.depth() == artwork.subject.depth()
}

fn picture(_: SignedIn<Text>, request: Request, query: PictureQuery) -> PictureResponse {
  // The picker is asked just what the caller asked, for today.
  claim before picking.pick(_, wanted) {
    is_asked_by(wanted, query) and any Clock.now returned now { wanted.day == time.date(now) }
  }

  // The reply is the picker's answer, zoomed as the caller asked.
  claim if succeeds {
    any picking.pick(_, wanted) returned picked {
      picked is some(choice) and describes(result, choice, wanted.slot, query)
    }
  }

  wanted = Wanted {
    subject: subjects.from_request(query.show, query.season, query.episode),
    slot: read_slot(query),
    country: query.country,
    day: today(),
  }

  // Zooming is done in here too, since a slow search would hold up the other picks on this core.
  database.read(request, state => {
    choice = picking.pick(state, wanted)
      else fail error.new(404, "no licensed artwork fits this slot", code: "no_picture")
    crop = cropping.zoom_in(choice.crop, query.zoom, choice.artwork.composition, wanted.slot)
    describe(Pick { ..choice, crop }, query.country)
  })
}

// Callers can't name a day, so they can't get a picture ahead of its license or after it.
fn today() -> time.Date { time.date(Clock.now()) }

fn read_slot(query: PictureQuery) -> Slot {
  size = Dimensions { width: query.width, height: query.height }
  text = query.text else return Slot { size }
  if parse_rect(text) is some(area) and size.holds(area) { return Slot { size, text: area } }
  fail bad_field("text", "must be x,y,width,height within the slot")
}

fn parse_rect(text: Str) -> Rect? {
  [x, y, width, height] = text.split(',').list() else return none
  Rect {
    x: try Offset.of(try x.to_int()),
    y: try Offset.of(try y.to_int()),
    width: try Length.of(try width.to_int()),
    height: try Length.of(try height.to_int()),
  }
}

fn describe(choice: Pick, country: Country) -> PictureResponse {
  Pick { id, artwork, crop } = choice
  PictureResponse {
    id,
    source: artwork.subject.source(),
    file: "/artwork/{id}/file?country={country}",
    media_type: artwork.format.media_type,
    width: artwork.composition.size.width,
    height: artwork.composition.size.height,
    crop,
  }
}

data FileQuery is http.Query { country: Country }

// The license is checked again here, so that a link doesn't outlast it.
fn licensed_file(
  _: SignedIn<Text>,
  edit out: http.Stream,
  request: Request,
  id: Str,
  query: FileQuery,
) {
  // Only that artwork's file is sent, and only if it's licensed for that country today.
  claim before attachments.show(_, _, file, _, _) {
    any saved_state.Database<State>.state(_) returned state {
      state.artwork.row(id) is some(artwork)
        and artwork.file == file
        and any Clock.now returned now {
          is_licensed(artwork.licenses, query.country, time.date(now))
        }
    }
  }

  // No file leaves by another way.
  claim never uses files except [attachments.show]

  artwork_files.send(request, id, edit out, artwork => {
    if not licensing.allow(artwork.licenses, query.country, today()) {
      fail error.forbidden("it isn't licensed for that country today", code: "not_licensed")
    }
  })
}
