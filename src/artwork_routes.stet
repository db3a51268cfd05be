// The routes by which designers manage artwork.
import codec
import error
import json { Json }
import multipart
import sha256
import server/attachments
import server/http { Request, Response, Staff }
import server/saved_state { Tx }
import server/verbs { Verbs }
import ./artwork_files
import ./field_errors { bad_field, unknown_name }
import ./geometry { Composition, Dimensions, Length, ProtectedRects }
import ./image_files { Format }
import ./image_refusals { Refusal }
import ./licensing { Licenses, NewLicenses }
import ./png_profiles
import ./state { Artwork, State, database }
import ./subjects { Number, ShowName }

const upload_limits = http.Options { max_body: 64 << 20, memory: 512 << 20, cpu: 5s }

pub fn add_routes(edit router: http.Router<Text>) {
  router.with(upload_limits, group => group.write("POST /artwork", upload))
  router.read("GET /artwork", list)
  router.read("GET /artwork/:id", show)
  router.stream("GET /artwork/:id/original", original)
  router.write("PATCH /artwork/:id", amend)
  router.write("DELETE /artwork/:id", delete)
}

// `protected` has no default, since forgetting it would let a crop cut through anything.
data Details is Json {
  show: ShowName,
  season: Number?,
  episode: Number?,
  width: Length,
  height: Length,
  protected: ProtectedRects,
  licenses: NewLicenses,
}

data ArtworkResponse is Json {
  id: Text,
  show: Text,
  season: Int?,
  episode: Int?,
  media_type: Text,
  width: Int,
  height: Int,
  protected: ProtectedRects,
  licenses: Licenses,
}

fn describe(id: Str, artwork: Artwork) -> ArtworkResponse {
  ArtworkResponse {
    id,
    show: artwork.subject.show,
    season: artwork.subject.season,
    episode: artwork.subject.episode,
    media_type: artwork.format.media_type,
    width: artwork.composition.size.width,
    height: artwork.composition.size.height,
    protected: artwork.composition.protected,
    licenses: artwork.licenses,
  }
}

// The tag is a hash, so it needn't be stored, and can't fall out of step with the details.
fn ArtworkResponse.etag(self) -> Text { "\"{codec.hex(sha256.sha256(json.encode(self)))}\"" }

fn respond_with(status: http.Success, id: Str, artwork: Artwork) -> Response {
  details = describe(id, artwork)
  http.json_of(status, details).header("etag", details.etag())
}

fn compose(size: Dimensions, protected: ProtectedRects) -> Composition {
  if protected.find_where(rect => not size.holds(rect)) is some(at) {
    fail bad_field("protected[{at}]", "must lie within the image")
  }

  Composition { size, protected }
}

// A part that was ignored, such as an `episode` beside the details, would misfile the artwork.
fn refuse_unknown_parts(form: multipart.Form) {
  for (name, _) in form.fields.all {
    if name != "details" { fail unknown_name(name) }
  }

  for file in form.files {
    if file.header.field_name != "image" { fail unknown_name(file.header.field_name) }
  }
}

fn read_details(form: multipart.Form) -> Details {
  text = error.check_field("details", form.fields.get("details"), "is needed")
  json.decode_strict<Details>(text) catch e {
    fail e.copy_path_to(error.bad_request(e.reason_as_sentence()))
  }
}

// Crops are worked out from the size that the designer gave, so it has to be the file's real one.
fn check_image(file: [u8], size: Dimensions) -> Format {
  info = image_files.validate(file) catch refusal { fail error_for(refusal) }
  if info.width != size.width or info.height != size.height {
    fail bad_field("image", "is really {info.width} by {info.height}")
  }

  info.format
}

fn error_for(refusal: Refusal) -> error.Error {
  match refusal {
    :unknown_format => error.with_field(
      error.new(415, "must be a PNG, JPEG or WebP file", code: "bad_type"),
      "image",
    )
    :damaged => bad_field("image", "is damaged")
    :no_pixels => bad_field("image", "has no pixel data")
    :turned => bad_field("image", "is rotated or mirrored by its Exif data, so save it upright")
    :garbled_exif => bad_field("image", "has Exif data that can't be read, so strip it")
    :profiles_too_large => bad_field(
      "image",
      "has compressed Exif or APP1 profiles that expand to over {png_profiles.max_expanded_mib} MiB",
    )
  }
}

fn upload(designer: Staff<Text>, form: multipart.Form) -> Response {
  details = read_details(form)
  subject = subjects.from_request(details.show, details.season, details.episode)
  size = Dimensions { width: details.width, height: details.height }
  composition = compose(size, details.protected)
  image = form.file("image") else fail bad_field("image", "is needed")
  refuse_unknown_parts(form)
  format = check_image(image.content, size)

  folder = database.upload_folder()
  attachments.create_many(
    designer,
    designer.id,
    folder,
    [image.content],
    database,
    (state, tx, files) => {
      licenses = licensing.to_stored(details.licenses)
      artwork = Artwork { subject, file: files[0], format, composition, licenses }
      save_once(edit state, edit tx, artwork)
    },
  )
}

// A subject has each file once, so an upload whose reply was lost can safely be sent again.
fn save_once(edit state: State, edit tx: Tx, artwork: Artwork) -> Response {
  for (id, stored) in state.artwork_of(artwork.subject) {
    if stored.file.sha256 != artwork.file.sha256 { continue }
    if stored.composition != artwork.composition or stored.licenses != artwork.licenses {
      fail error.conflict("that image is already there with other details", code: "duplicate")
    }

    // The stored file may have been lost, so the new copy takes its place.
    state.artwork.put(id, Artwork { ..stored, file: artwork.file })
    return respond_with(200, id, stored)
  }

  id = tx.new_id()
  state.artwork.insert(id, artwork)
  respond_with(201, id, artwork)
}

type PageSize = Int where 1 <= it <= 200

data ListQuery { show: ShowName?, from: Text = "", limit: PageSize = 50 }

// A blank `show=` is refused, since a script that clears one show would otherwise clear them all.
ListQuery is http.Query { null_is_none = false }

data ListResponse { artwork: List<ArtworkResponse>, next: Text? }
ListResponse is Json { writes_null = true }

// Lists artwork by show, season and episode.
fn list(_: Staff<Text>, request: Request, query: ListQuery) -> ListResponse {
  database.read(request, state => {
    all = state.artwork.all_by(it => it.subject)
    rows = if query.show is some(name) { all.under(name) } else { all }
    page = rows.page(query.from, query.limit, (id, artwork) => describe(id, artwork))
    ListResponse { artwork: page.items, next: page.next }
  })
}

fn show(_: Staff<Text>, id: Str) -> Response {
  respond_with(200, id, error.found(database.state().artwork.get(id)))
}

// Designers may see a file whatever its licenses say, since they prepare it before those begin.
fn original(_: Staff<Text>, edit out: http.Stream, request: Request, id: Str) {
  loop {
    artwork = error.found(database.state().artwork.get(id))
    if artwork_files.send(request, id, artwork, edit out) { return }
  }
}

// Returns the artwork, unless the request's If-Match is out of date. Call it inside the write that
// makes the change, or two requests could both pass with one tag.
//
// `request.check_preconditions` would also refuse a list of over 2 KB, and some requests that have
// no If-Match.
fn artwork_to_change(state: State, request: Request, id: Str) -> Artwork {
  artwork = error.found(state.artwork.get(id))
  if_match = request.header_bytes("if-match") else return artwork
  current = describe(id, artwork).etag()
  if if_match != "*" and not if_match.split(',').any(tag => tag.trim() == current.bytes) {
    fail error.new(412, "the artwork has changed, so read it again", code: "stale")
  }

  artwork
}

// This has only what was sent, so that licenses that an edit leaves alone aren't checked again.
data Amendment { protected: ProtectedRects? = none, licenses: NewLicenses? = none }
Amendment is Json { null_is_none = false }

fn amend(
  designer: Staff<Text>,
  request: Request,
  id: Str,
  patch: http.Patch<Amendment>,
) -> Response {
  database.write(request, designer, (state, _) => {
    var artwork = artwork_to_change(state, request, id)
    sent = patch.applied_to(Amendment {})
    if sent.protected is some(protected) {
      artwork.composition = compose(artwork.composition.size, protected)
    }

    if sent.licenses is some(licenses) { artwork.licenses = licensing.to_stored(licenses) }
    state.artwork.put(id, artwork)
    respond_with(200, id, artwork)
  })
}

fn delete(designer: Staff<Text>, request: Request, id: Str) -> Response {
  database.write(request, designer, (state, _) => {
    _ = artwork_to_change(state, request, id)
    state.artwork.remove(id)
    http.empty(204)
  })
}
