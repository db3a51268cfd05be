// Runs the built server at its limits: the largest upload and its repeat, the largest Exif profile,
// a pick that has to reject the most artwork with the most protected rectangles, a season's
// forecast, the largest forecast reply and a forecast whose zoom is slow to find.
// Tests of behavior are in src/main.tests.
import exec
import io
import json { Json }
import multipart
import settings
import time { Date }
import web
import /src/samples/png

data Rect is Json { x: Int, y: Int, width: Int, height: Int }
data Picture is Json { file: Text, crop: Rect }
data License is Json { countries: List<Text>, from: Date, through: Date }
data Period { from: Date, through: Date, picture: Winner? }
data Winner { source: Text }
data Row { periods: List<Period> }
data Forecast is Json { rows: List<Row> }

const token: Literal = "token-of-the-designer"
const side = 30_000

// Starts the server, and waits until it says that it's ready.
fn start() -> exec.Child {
  program = settings.program("PROGRAM") else panic("PROGRAM isn't set")
  options = exec.Start {
    output: :pipe,
    overrides: exec.any_environment(),
    settings: [
      exec.EnvVar { name: "DESIGNER_TOKENS", value: "ann:{token}" },
      exec.EnvVar { name: "PAGE_SERVER_TOKENS", value: "web:token-of-the-page-server" },
    ],
  }

  :started(server) = exec.start(program, options) else panic("the server didn't start")
  if Exec.stream(server, :output)?.next() is none { panic("the server didn't start") }
  server
}

// Uploads an image that has 64 protected pixels along its bottom edge.
fn upload(api: web.Client, subject: Str, image: [u8]) {
  protected =
    json.encode(List.filled_by(64, i => Rect { x: 15_000 + i, y: side - 1, width: 1, height: 1 }))
  license = `{"countries":["US"],"from":"2000-01-01","through":"9999-12-31"}`
  details = "\{{subject},\"width\":{side},\"height\":{side},\"protected\":{protected},\"licenses\":[{license}]}"
  send_upload(api, details, image)
}

fn send_upload(api: web.Client, details: Str, image: [u8]) {
  form = multipart.encode([:field("details", details), :file("image", "still", "", image)])
  _ = api.request("/artwork", web.Request {
    method: "POST",
    body: :bytes(form.content_type, form.body),
  })
}

const fifty_codes = """
  AD AE AF AG AI AL AM AO AQ AR AS AT AU AW AX AZ BA BB BD BE BF BG BH BI BJ
  BL BM BN BO BQ BR BS BT BV BW BY BZ CA CC CD CF CG CH CI CK CL CM CN CO CR
  """

const countries: List<Text> = fifty_codes.words().map(code => copy code)

const year: List<Date> =
  Date { year: 2028, month: 1, day: 1 }.through(Date { year: 2028, month: 12, day: 31 })

const slots: List<Text> = [
  `{"name":"full","width":1920,"height":1080}`,
  `{"name":"tile","width":400,"height":400}`,
  `{"name":"poster","width":600,"height":900}`,
  `{"name":"strip","width":1024,"height":300}`,
  `{"name":"hero","width":1920,"height":600,"text":{"x":0,"y":0,"width":700,"height":600}}`,
  `{"name":"card","width":640,"height":360,"text":{"x":0,"y":280,"width":640,"height":80}}`,
  `{"name":"phone","width":540,"height":960,"text":{"x":20,"y":700,"width":500,"height":200}}`,
  `{"name":"promo","width":1280,"height":720,"text":{"x":40,"y":40,"width":700,"height":640}}`,
]

// Uploads a 4K image that has three faces.
fn upload_still(api: web.Client, subject: Str, frame: Int, licenses: List<License>) {
  faces =
    List.filled_by(3, i => Rect { x: 2000 + 350 * i + frame, y: 500, width: 300, height: 400 })

  lists = "\"protected\":{json.encode(faces)},\"licenses\":{json.encode(licenses)}"
  send_upload(
    api,
    "\{{subject},\"width\":3840,\"height\":2160,{lists}}",
    png.of_size(3840, 2160, "{frame}"),
  )
}

// Asks about season 1's episodes from the start of 2028, and fails unless it's answered in 5 s.
fn forecast(
  api: web.Client,
  show: Str,
  episodes: Size,
  days: Size,
  asked: [Text] = slots,
) -> List<Row> {
  pages = List.filled_by(episodes, i => "\{\"season\":1,\"episode\":{i}}").join(",")
  lists = "\"pages\":[{pages}],\"slots\":[{asked.join(",")}],\"countries\":{json.encode(countries)}"
  body = "\{\"show\":\"{show}\",{lists},\"from\":\"{year[0]}\",\"through\":\"{year[days - 1]}\"}"
  reply = api.request("/forecast", web.Request {
    method: "POST",
    body: :bytes("application/json", body),
    timeout: 5s,
    max_body: 64 << 20,
  })

  json.decode<Forecast>(reply.full_body()).rows
}

fn check_season_forecast(api: web.Client) {
  licenses: List<License> = [License { countries, from: year[0], through: year[365] }]
  for episode in 0..24 {
    for i in 0..10 {
      upload_still(api, "\"show\":\"launch\",\"season\":1,\"episode\":{episode}", i, licenses)
    }
  }

  rows = forecast(api, "launch", 24, 366)
  all_year = Period { from: year[0], through: year[365], picture: Winner { source: "episode" } }
  if rows != List.filled(9600, Row { periods: [all_year] }) {
    panic("the season's forecast is wrong")
  }
}

// Five images take turns, a day each, so that each of 800 rows has 250 periods.
fn check_largest_forecast(api: web.Client) {
  for i in 0..5 {
    licenses = List.filled_by(50, turn => License {
      countries,
      from: year[5 * turn + i],
      through: year[5 * turn + i],
    })

    upload_still(api, `"show":"daily"`, i, licenses)
  }

  if forecast(api, "daily", 2, 250).sum(row => row.periods.size) != 200_000 {
    panic("the largest forecast isn't whole")
  }

  zoomed = slots.map(slot => slot.replace(`"name"`, `"zoom":400,"name"`))
  if forecast(api, "daily", 2, 250, zoomed).sum(row => row.periods.size) != 200_000 {
    panic("the largest zoomed forecast isn't whole")
  }
}

// The text leaves a column that's too narrow for the rectangles until the crop is 21,000 wide, so
// the zoom tries thousands of lengths. Doing that for each of the 5,000 rows would take minutes.
fn check_slow_zoom(api: web.Client) {
  protected = List.filled_by(64, i => Rect { x: side - 3, y: 100 * i, width: 3, height: 3 })
  licenses: List<License> = [License { countries, from: year[0], through: year[365] }]
  lists = "\"protected\":{json.encode(protected)},\"licenses\":{json.encode(licenses)}"
  details = "\{\"show\":\"slow\",\"width\":{side},\"height\":{side},{lists}}"
  send_upload(api, details, png.of_size(side, side, "slow"))

  text = `"text":{"x":0,"y":0,"width":6999,"height":7000}`
  slot = "\{\"name\":\"a\",\"width\":7000,\"height\":7000,\"zoom\":400,{text}}"
  if forecast(api, "slow", 100, 366, [slot]).size != 5000 {
    panic("the slow zoom's forecast isn't whole")
  }
}

// A text chunk that fills an upload, with upright Exif data in hex.
fn check_largest_profile(api: web.Client) {
  size = (32 << 20) - 8192
  hex = "4d4d002a00000008000101120003000000010001".pad_end(2 * size, '0')
  text = concat(["Raw profile type APP1", List.filled(1, u8(0)), "\nAPP1\n{size}\n{hex}\n"])
  file = png.with_last_chunks(png.of_size(side, side, "pixels"), png.chunk("tEXt", text))
  upload(api, `"show":"profile"`, file)
}

// Changes a byte near the end of the one stored file.
fn damage_stored_file() {
  [name] = io.list_names("data/blobs").filter(name => not name.starts_with("-"))
    else panic("there isn't just one file")
  var contents = io.read("data/blobs/{name}", max_bytes: 65 << 20)
  contents[60 << 20] +%= 1
  io.save("data/blobs/{name}", contents)
}

fn main() {
  url = settings.url("URL") else panic("URL isn't set")
  var api = web.Client { site: web.site(url) }, server = start()
  api.auth = web.bearer_from_secret(token, url)

  largest = png.of_size(side, side, List.filled((64 << 20) - 8192, u8(7)))
  upload(api, `"show":"large"`, largest)
  damage_stored_file()
  upload(api, `"show":"large"`, largest)
  check_largest_profile(api)
  for subject in ["", `,"season":1`, `,"season":1,"episode":1`] {
    for i in 0..200 {
      upload(api, `"show":"busy"` + subject, png.of_size(side, side, "{i}"))
    }
  }

  // It's all really on the disk.
  _ = exec.stop(server, :kill, 0s)
  server = start()

  picture = api.get_json<Picture>("/picture?show=large&country=US&width=30000&height=1")
  if picture.crop != (Rect { x: 0, y: side - 1, width: side, height: 1 }) {
    panic("the crop is wrong")
  }

  id = picture.file.split('/').get(2) else panic("the link has no id")
  file = api.request("/artwork/{id}/file?country=US", web.Request { max_body: 64 << 20 })
  if file.full_body() != largest { panic("the file has changed") }

  // A caption covers the bottom edge of every crop. Trying each length would take over 30 s.
  caption: Url =
    "/picture?show=busy&season=1&episode=1&country=US&width=100&height=100&text=0,70,100,30"
  is_refused = {
    _ = api.request(caption, web.Request { timeout: 10s })
    false
  } catch e {
    e.cause is :missing
  }

  if not is_refused { panic("the pick didn't get 404 in time") }

  check_season_forecast(api)
  check_largest_forecast(api)
  check_slow_zoom(api)

  if exec.stop(server, :term, 10s) is not :exited(0) { panic("the server didn't stop cleanly") }
}
