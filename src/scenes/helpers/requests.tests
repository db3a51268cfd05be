// The requests that scenes make, and ways to read their replies.
import multipart
import server/scenarios { Reply, TestClient }
import ./callers { designer, page_server }
import ./drafts { Draft, sample }

pub fn send_form(client: TestClient, parts: [multipart.Part], target: Str = "/artwork") -> Reply {
  form = multipart.encode(parts) catch _ { panic("the parts have plain names") }
  client.with_header("content-type", form.content_type).call_with_bytes("POST", target, form.body)
}

pub fn form_of(details: Str, image: [u8]) -> List<multipart.Part> {
  [:field("details", details), :file("image", "still", "", image)]
}

pub fn send_upload(client: TestClient, details: Str, image: [u8]) -> Reply {
  send_form(client, form_of(details, image))
}

pub fn upload(draft: Draft) -> Reply { send_upload(designer(), draft.details(), draft.image()) }

// Uploads the draft, and returns its id.
pub fn add(draft: Draft) -> Text {
  reply = upload(draft)
  expect reply.status() == 201
  reply.text_at("id")
}

pub fn upload_sample(image: [u8]) -> Reply { send_upload(designer(), sample.details(), image) }

pub fn details_of(id: Str) -> Reply { designer().get("/artwork/{id}") }

pub fn original(id: Str) -> Reply { designer().get("/artwork/{id}/original") }

pub fn artwork_count() -> Int { designer().get("/artwork").int_at("artwork.size") }

pub fn amend(id: Str, body: Str, client: TestClient = designer()) -> Reply {
  client.patch("/artwork/{id}", body)
}

// `licenses` and `rects` are the items of a JSON list.
pub fn relicense(id: Str, licenses: Str, client: TestClient = designer()) -> Reply {
  amend(id, "\{\"licenses\":[{licenses}]}", client)
}

pub fn protect(id: Str, rects: Str, client: TestClient = designer()) -> Reply {
  amend(id, "\{\"protected\":[{rects}]}", client)
}

pub fn delete(id: Str, client: TestClient = designer()) -> Reply { client.delete("/artwork/{id}") }

// Asks for a page's picture, which is the episode's unless another is named.
pub fn ask(
  slot: Str = "width=300&height=300",
  country: Str = "US",
  page: Str = "show=harbor&season=2&episode=5",
) -> Reply {
  page_server().get("/picture?{page}&country={country}&{slot}")
}

pub const show_page = "show=harbor"

// Fetches the artwork's file as a page server does.
pub fn fetch(id: Str, country: Str) -> Reply {
  page_server().get("/artwork/{id}/file?country={country}")
}

pub fn rect_at(reply: Reply, path: Str = "crop") -> List<Int> {
  ["x", "y", "width", "height"].map(name => reply.int_at("{path}.{name}"))
}

pub fn is_refused_for(reply: Reply, field: Str) -> Bool {
  reply.status() == 400 and reply.text_at("field") == field
}
