// The routes by which designers manage artwork.
import error
import json { Json }
import multipart
import server/attachments
import server/http { Created, Reply, Response, Staff }
import server/verbs { Verbs }
import ./geometry { Composition, Dimensions, Length, ProtectedRects }
import ./licensing { Licenses }
import ./state { Artwork, database }
import ./subjects { Number, ShowName }

const upload_limits = http.Options { max_body: 64 << 20, memory: 512 << 20, cpu: 5s }

pub fn add_routes(edit router: http.Router<Text>) {
  router.with(upload_limits, group => group.write("POST /artwork", upload))
}

// `protected` has no default, since forgetting it would let a crop cut through anything.
data Details is Json {
  show: ShowName,
  season: Number?,
  episode: Number?,
  width: Length,
  height: Length,
  protected: ProtectedRects,
  licenses: Licenses,
}

data ArtworkResponse is Json {
  id: Text,
  show: Text,
  season: Int?,
  episode: Int?,
  width: Int,
  height: Int,
  protected: ProtectedRects,
  licenses: Licenses,
}

fn describe(id: Str, artwork: Artwork) -> ArtworkResponse {
  ArtworkResponse {
    id,
    show: artwork.subject.show,
    season: artwork.subject.season,
    episode: artwork.subject.episode,
    width: artwork.composition.size.width,
    height: artwork.composition.size.height,
    protected: artwork.composition.protected,
    licenses: artwork.licenses,
  }
}

fn compose(size: Dimensions, protected: ProtectedRects) -> Composition {
  if protected.find_where(rect => not size.holds(rect)) is some(at) {
    fail error.with_field(error.bad_request("must lie within the image"), "protected[{at}]")
  }

  Composition { size, protected }
}

fn read_details(form: multipart.Form) -> Details {
  text = error.check_field("details", form.fields.get("details"), "is needed")
  json.decode_strict<Details>(text) catch e {
    fail e.copy_path_to(error.bad_request(e.reason_as_sentence()))
  }
}

fn upload(designer: Staff<Text>, form: multipart.Form) -> Response {
  details = read_details(form)
  subject = subjects.from_request(details.show, details.season, details.episode)
  size = Dimensions { width: details.width, height: details.height }
  composition = compose(size, details.protected)
  image = form.file("image") else fail error.with_field(error.bad_request("is needed"), "image")

  folder = database.upload_folder()
  attachments.create_many(
    designer,
    designer.id,
    folder,
    [image.content],
    database,
    (state, tx, files) => {
      artwork = Artwork { subject, file: files[0], composition, licenses: details.licenses }
      id = tx.new_id()
      state.artwork.insert(id, artwork)
      Created(describe(id, artwork)).respond()
    },
  )
}
