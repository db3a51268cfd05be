// An artwork's details, as an upload or an edit gives them and as a reply shows them.
import codec
import json { Json }
import sha256
import server/http { Response }
import ./field_errors { bad_field }
import ./geometry { Composition, Dimensions, ProtectedRects }
import ./licensing { Licenses }
import ./state { Artwork }

pub data ArtworkResponse is Json {
  id: Text,
  show: Text,
  season: Int?,
  episode: Int?,
  media_type: Text,
  width: Int,
  height: Int,
  protected: ProtectedRects,
  licenses: Licenses,
}

pub fn describe(id: Str, artwork: Artwork) -> ArtworkResponse {
  ArtworkResponse {
    id,
    show: artwork.subject.show,
    season: artwork.subject.season,
    episode: artwork.subject.episode,
    media_type: artwork.format.media_type,
    width: artwork.composition.size.width,
    height: artwork.composition.size.height,
    protected: artwork.composition.protected,
    licenses: artwork.licenses,
  }
}

// The tag is a hash, so it needn't be stored, and can't fall out of step with the details.
pub fn ArtworkResponse.etag(self) -> Text { "\"{codec.hex(sha256.sha256(json.encode(self)))}\"" }

pub fn respond_with(status: http.Success, id: Str, artwork: Artwork) -> Response {
  details = describe(id, artwork)
  http.json_of(status, details).header("etag", details.etag())
}

// Refuses the request if a rectangle crosses the image's edge.
pub fn compose(size: Dimensions, protected: ProtectedRects) -> Composition {
  if protected.find_where(rect => not size.holds(rect)) is some(at) {
    fail bad_field("protected[{at}]", "must lie within the image")
  }

  Composition { size, protected }
}
