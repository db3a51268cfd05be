// The changes to stored artwork that a page server can see, and what it then sees.
import server/scenarios { Reply, TestClient }
import ./callers { designer }
import ./drafts { Draft, face_in_corner }
import ./requests { ask, delete, fetch, protect, relicense }

// What a designer can do to stored artwork that changes what may be shown.
pub type Change = withdraw_license | move_face | delete

pub fn Change.send(self, id: Str, client: TestClient = designer()) -> Reply {
  match self {
    :withdraw_license => relicense(id, "", client)
    :move_face => protect(id, face_in_corner, client)
    :delete => delete(id, client)
  }
}

// What a page server gets: whose artwork is picked, its crop's left edge, and the status of the
// link to the episode's file.
pub fn shown(id: Str) -> (Text, Int, Int) {
  reply = ask()
  file = fetch(id, "US")
  if file.status() == 200 { expect file.bytes() == Draft {}.image() }
  (reply.text_at("source"), reply.int_at("crop.x"), file.status())
}

pub fn shown_after(change: Change?) -> (Text, Int, Int) {
  match change {
    none => ("episode", 810, 200)
    some(:withdraw_license) => ("show", 810, 403)
    some(:move_face) => ("episode", 0, 200)
    some(:delete) => ("show", 810, 404)
  }
}
