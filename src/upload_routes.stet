// The route by which designers upload artwork.
import error
import json { Json }
import multipart
import server/attachments
import server/http { Response, Staff }
import server/saved_state { Tx }
import server/verbs { Verbs }
import ./artwork_details { compose, respond_with }
import ./field_errors { bad_field, unknown_name }
import ./geometry { Dimensions, Length, ProtectedRects }
import ./image_files { Format }
import ./image_refusals { Refusal }
import ./licensing { NewLicenses }
import ./png_profiles
import ./state { Artwork, State, database }
import ./subjects { Number, ShowName }

const upload_limits = http.Options { max_body: 64 << 20, memory: 512 << 20, cpu: 5s }

pub fn add_routes(edit router: http.Router<Text>) {
  router.with(upload_limits, group => group.write("POST /artwork", upload))
}

// `protected` has no default, since forgetting it would let a crop cut through anything.
data Details is Json {
  show: ShowName,
  season: Number?,
  episode: Number?,
  width: Length,
  height: Length,
  protected: ProtectedRects,
  licenses: NewLicenses,
}

fn upload(designer: Staff<Text>, form: multipart.Form) -> Response {
  details = read_details(form)
  subject = subjects.from_request(details.show, details.season, details.episode)
  size = Dimensions { width: details.width, height: details.height }
  composition = compose(size, details.protected)
  image = form.file("image") else fail bad_field("image", "is needed")
  refuse_unknown_parts(form)
  format = check_image(image.content, size)

  folder = database.upload_folder()
  attachments.create_many(
    designer,
    designer.id,
    folder,
    [image.content],
    database,
    (state, tx, files) => {
      licenses = licensing.to_stored(details.licenses)
      artwork = Artwork { subject, file: files[0], format, composition, licenses }
      save_once(edit state, edit tx, artwork)
    },
  )
}

fn read_details(form: multipart.Form) -> Details {
  text = error.check_field("details", form.fields.get("details"), "is needed")
  json.decode_strict<Details>(text) catch e {
    fail e.copy_path_to(error.bad_request(e.reason_as_sentence()))
  }
}

// A part that was ignored, such as an `episode` beside the details, would misfile the artwork.
fn refuse_unknown_parts(form: multipart.Form) {
  for (name, _) in form.fields.all {
    if name != "details" { fail unknown_name(name) }
  }

  for file in form.files {
    if file.header.field_name != "image" { fail unknown_name(file.header.field_name) }
  }
}

// Crops are worked out from the size that the designer gave, so it has to be the file's real one.
fn check_image(file: [u8], size: Dimensions) -> Format {
  info = image_files.validate(file) catch refusal { fail error_for(refusal) }
  if info.width != size.width or info.height != size.height {
    fail bad_field("image", "is really {info.width} by {info.height}")
  }

  info.format
}

fn error_for(refusal: Refusal) -> error.Error {
  match refusal {
    :unknown_format => error.with_field(
      error.new(415, "must be a PNG, JPEG or WebP file", code: "bad_type"),
      "image",
    )
    :damaged => bad_field("image", "is damaged")
    :no_pixels => bad_field("image", "has no pixel data")
    :turned => bad_field("image", "is rotated or mirrored by its Exif data, so save it upright")
    :garbled_exif => bad_field("image", "has Exif data that can't be read, so strip it")
    :profiles_too_large => bad_field(
      "image",
      "has compressed Exif or APP1 profiles that expand to over {png_profiles.max_expanded_mib} MiB",
    )
  }
}

// A subject has each file once, so an upload whose reply was lost can safely be sent again.
fn save_once(edit state: State, edit tx: Tx, artwork: Artwork) -> Response {
  for (id, stored) in state.artwork_of(artwork.subject) {
    if stored.file.sha256 != artwork.file.sha256 { continue }
    if stored.composition != artwork.composition or stored.licenses != artwork.licenses {
      fail error.conflict("that image is already there with other details", code: "duplicate")
    }

    // The stored file may have been lost, so the new copy takes its place.
    state.artwork.put(id, Artwork { ..stored, file: artwork.file })
    return respond_with(200, id, stored)
  }

  id = tx.new_id()
  state.artwork.insert(id, artwork)
  respond_with(201, id, artwork)
}
