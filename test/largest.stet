// Runs the built server at its limits: the largest upload, and a pick that has to reject the most
// artwork with the most protected rectangles. Tests of behavior are in src/main.tests.
import exec
import json { Json }
import multipart
import settings
import web

data Rect is Json { x: Int, y: Int, width: Int, height: Int }
data Picture is Json { file: Text, crop: Rect }

const token: Literal = "token-of-the-designer"
const side = 30_000

// Starts the server, and waits until it says that it's ready.
fn start() -> exec.Child {
  program = settings.program("PROGRAM") else panic("PROGRAM isn't set")
  options = exec.Start {
    output: :pipe,
    overrides: exec.any_environment(),
    settings: [
      exec.EnvVar { name: "DESIGNER_TOKENS", value: "ann:{token}" },
      exec.EnvVar { name: "PAGE_SERVER_TOKENS", value: "web:token-of-the-page-server" },
    ],
  }

  :started(server) = exec.start(program, options) else panic("the server didn't start")
  if Exec.stream(server, :output)?.next() is none { panic("the server didn't start") }
  server
}

fn png_chunk(name: Str, data: [u8]) -> List<u8> {
  concat([u32(data.size).be_bytes(), name, data, "crc "])
}

fn png(pixels: [u8]) -> List<u8> {
  signature: [u8] = [0x89, 'P', 'N', 'G', '\r', '\n', 0x1a, '\n']
  size = concat([u32(side).be_bytes(), u32(side).be_bytes()])
  concat([signature, png_chunk("IHDR", size), png_chunk("IDAT", pixels), png_chunk("IEND", "")])
}

// Uploads an image that has 64 protected pixels along its bottom edge.
fn upload(api: web.Client, subject: Str, image: [u8]) {
  protected =
    json.encode(List.filled_by(64, i => Rect { x: 15_000 + i, y: side - 1, width: 1, height: 1 }))
  license = `{"countries":["US"],"from":"2000-01-01","through":"9999-12-31"}`
  details = "\{{subject},\"width\":{side},\"height\":{side},\"protected\":{protected},\"licenses\":[{license}]}"
  form = multipart.encode([:field("details", details), :file("image", "still", "", image)])
  _ = api.request("/artwork", web.Request {
    method: "POST",
    body: :bytes(form.content_type, form.body),
  })
}

fn main() {
  url = settings.url("URL") else panic("URL isn't set")
  var api = web.Client { site: web.site(url) }, server = start()
  api.auth = web.bearer_from_secret(token, url)

  largest = png(List.filled((64 << 20) - 8192, u8(7)))
  upload(api, `"show":"large"`, largest)
  for subject in ["", `,"season":1`, `,"season":1,"episode":1`] {
    for i in 0..200 { upload(api, `"show":"busy"` + subject, png("{i}")) }
  }

  // It's all really on the disk.
  _ = exec.stop(server, :kill, 0s)
  server = start()

  picture = api.get_json<Picture>("/picture?show=large&country=US&width=30000&height=1")
  if picture.crop != (Rect { x: 0, y: side - 1, width: side, height: 1 }) {
    panic("the crop is wrong")
  }

  id = picture.file.split('/').get(2) else panic("the link has no id")
  file = api.request("/artwork/{id}/file?country=US", web.Request { max_body: 64 << 20 })
  if file.full_body() != largest { panic("the file has changed") }

  // A caption covers the bottom edge of every crop. Trying each length would take over 30 s.
  caption: Url =
    "/picture?show=busy&season=1&episode=1&country=US&width=100&height=100&text=0,70,100,30"
  is_refused = {
    _ = api.request(caption, web.Request { timeout: 10s })
    false
  } catch e {
    e.cause is :missing
  }

  if not is_refused { panic("the pick didn't get 404 in time") }

  if exec.stop(server, :term, 10s) is not :exited(0) { panic("the server didn't stop cleanly") }
}
