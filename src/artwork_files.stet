// Sends artwork's files.
import error
import server/attachments
import server/http { Request }
import ./state { Artwork, database }

// Looks the artwork up and sends its file, unless `require_allowed` fails.
//
// A repeated upload replaces the file with a new copy and frees the old one, which may happen
// between looking the artwork up and opening its file. Then this starts again.
pub fn send(
  request: Request,
  id: Str,
  edit out: http.Stream,
  require_allowed: fn(Artwork) fails error.Error,
) {
  loop {
    artwork = error.found(database.state().artwork.get(id))
    require_allowed(artwork)

    folder = database.upload_folder()
    attachments.show(request, folder, artwork.file, artwork.format.media_type, edit out) catch e {
      was_replaced = database.state().artwork.get(id)?.file != artwork.file
      if was_replaced and out.status() == 0 { continue }
      fail e
    }

    return
  }
}
