// Sends artwork's files.
import server/attachments
import server/http { Request }
import ./state { Artwork, database }

// A repeated upload replaces the artwork's file with a new copy and frees the old one, which may
// happen between looking the artwork up and opening its file. Then this sends nothing and returns
// false, and the caller has to look it up again.
pub fn send(request: Request, id: Str, artwork: Artwork, edit out: http.Stream) -> Bool {
  folder = database.upload_folder()
  attachments.show(request, folder, artwork.file, artwork.format.media_type, edit out) catch e {
    was_replaced = database.state().artwork.get(id)?.file != artwork.file
    if was_replaced and out.status() == 0 { return false }
    fail e
  }

  true
}
