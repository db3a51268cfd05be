// These tests run the real server on a simulated network, disk and clock.
import multipart
import server/access_test { Customer }
import server/request_search
import server/scenarios { Reply, anonymous, move_clock, power_loss, start }
import ./scenes/helpers/callers { designer, page_server }
import ./scenes/helpers/drafts { Draft, episode, license_for, march, season, show }
import ./scenes/helpers/inquiries { Inquiry, episode_page, forecast, only_gaps, without }
import ./scenes/helpers/requests {
  add, artwork_count, ask, delete, fetch, form_of, is_refused_for, protect, rect_at, relicense,
  send_form, send_upload,
}

const tokens: [Str] = [
  "DESIGNER_TOKENS=ann:token-of-the-caller-ann,bo:token-of-the-caller-bo",
  "PAGE_SERVER_TOKENS=web:token-of-the-caller-web",
]

pub fn with_server(scene: fn()) { scenarios.run(main, settings: tokens, scene) }

// `set_up` runs on the server's machine, before it starts.
pub fn with_server_after(set_up: concurrent fn(), scene: fn()) {
  scenarios.run(() => {
    set_up()
    main()
  }, settings: tokens, scene)
}

// Cuts the power, which loses whatever wasn't synced, and starts the server again.
pub fn restart() {
  power_loss()
  start([])
}

// A small world, for comparing the server with a plain list. Every slot in it is 90 by 90.
table Owner   | details: Str                             | source: Str {
  of_episode  | episode                                  | "episode"
  of_season   | season                                   | "season"
  of_show     | show                                     | "show"
  of_neighbor | `"show":"harbor","season":5,"episode":2` | "episode"
}

// `kept` is how many thousandths of the image are in its largest square.
table Shape   | width: Int | height: Int | kept: Int {
  wide        | 180        | 90          | 500
  tall        | 100        | 200         | 500
  square      | 120        | 120         | 1000
  near_square | 200        | 198         | 990
  less_square | 394        | 400         | 985
  too_small   | 89         | 89          | 1000
}

// The days are in March.
table Grant  | countries: Str | from: Int | through: Int {
  us         | "US"           | 1         | 31
  gb_briefly | "GB"           | 1         | 1
  both_later | "US GB"        | 2         | 3
}

fn Grant.license(self) -> Text { license_for(@countries, march(@from), march(@through)) }

data ModelArtwork {
  id: Text,
  owner: Owner,
  shape: Shape,
  grant: Grant?,
  is_all_title: Bool = false,
}

// A position is counted around the list, and a step on an empty list does nothing.
type Step =
  | add(Owner, Shape, Grant)
  | relicense(u8, Grant?)
  | protect_all(u8)
  | delete(u8)
  | next_day
  | restart

type Steps = List<Step> where it.size <= 14

data Model { artwork: List<ModelArtwork> = [], day: Int = 1, uploads: Int = 0 }

fn Model.take_step(edit self, step: Step) {
  match step {
    :add(owner, shape, grant) => {
      // Each upload gets a file of its own, so that none is a repeat.
      @uploads += 1
      license = grant.license()
      draft = Draft {
        subject: owner.details,
        width: shape.width,
        height: shape.height,
        protected: "",
        license,
      }

      reply =
        send_upload(designer(), draft.details(), Draft { ..draft, protected: "{@uploads}" }.image())
      expect reply.status() == 201
      @artwork.push(ModelArtwork { id: reply.text_at("id"), owner, shape, grant })
    }
    :relicense(at, grant) => if not @artwork.is_empty() {
      edit artwork = @artwork[Int(at) % @artwork.size]
      licenses = grant.map(it => it.license()) else ""
      expect relicense(artwork.id, licenses).status() == 200
      artwork.grant = grant
    }
    :protect_all(at) => if not @artwork.is_empty() {
      edit artwork = @artwork[Int(at) % @artwork.size]
      whole = "\{\"x\":0,\"y\":0,\"width\":{artwork.shape.width},\"height\":{artwork.shape.height}}"
      expect protect(artwork.id, whole).status() == 200
      artwork.is_all_title = true
    }
    :delete(at) => if not @artwork.is_empty() {
      gone = @artwork.remove(Int(at) % @artwork.size)
      expect delete(gone.id).status() == 204
    }
    :next_day => {
      move_clock(24h)
      @day += 1
    }
    :restart => restart()
  }
}

fn Model.is_licensed(self, artwork: ModelArtwork, country: Str) -> Bool {
  artwork.grant is some(grant)
    and grant.countries.contains(country)
    and grant.from <= @day <= grant.through
}

fn Model.pick(self, country: Str) -> ModelArtwork? {
  for owner in [Owner.of_episode, :of_season, :of_show] {
    usable = @artwork.filter(artwork => {
      artwork.owner == owner
        and @is_licensed(artwork, country)
        and artwork.shape is not :too_small
        and (artwork.shape is :square or not artwork.is_all_title)
    })

    most = usable.map(artwork => artwork.shape.kept).max() else continue
    return usable.last_where(artwork => 100 * artwork.shape.kept >= 99 * most)
  }

  none
}

fn Model.check(self, country: Str) {
  reply = ask("width=90&height=90", country)
  if @pick(country) is some(best) {
    (width, height) = (best.shape.width, best.shape.height)
    side = min(width, height)
    expect reply.text_at("id") == best.id and reply.text_at("source") == best.owner.source
    expect reply.text_at("file") == "/artwork/{best.id}/file?country={country}"
    expect rect_at(reply) == [(width - side) / 2, (height - side) / 2, side, side]
  } else {
    expect reply.status() == 404
  }

  for artwork in @artwork {
    status = fetch(artwork.id, country).status()
    expect status == if @is_licensed(artwork, country) { 200 } else { 403 }
  }
}

test "the server agrees with a plain list of artwork" (steps: Steps) with scenarios {
  set_time_limit(5m)
  with_server(() => {
    var model = Model {}

    // With some artwork to begin with, even a few steps have something to change.
    for owner in Owner.all { model.take_step(:add(owner, :wide, :us)) }

    for step in steps {
      model.take_step(step)
      for country in ["US", "GB"] { model.check(country) }
      expect artwork_count() == model.artwork.size
    }
  })
}

// Each route, with a request that it accepts.
table Route | method: Str | target: Str                                        | status: Int {
  pick      | "GET"       | "/picture?show=harbor&country=US&width=9&height=9" | 200
  file      | "GET"       | "/artwork/ID/file?country=US"                      | 200
  upload    | "POST"      | "/artwork?"                                        | 201
  list      | "GET"       | "/artwork?show=harbor"                             | 200
  details   | "GET"       | "/artwork/ID?"                                     | 200
  original  | "GET"       | "/artwork/ID/original?"                            | 200
  amend     | "PATCH"     | "/artwork/ID?"                                     | 200
  delete    | "DELETE"    | "/artwork/ID?"                                     | 204
  forecast  | "POST"      | "/forecast?"                                       | 200
}

// The query parameters that README.md gives each route.
table Route.reads(self, name: Str) -> Bool {
  :pick | "show" or "season" or "episode" or "country" => true
  :pick | "width" or "height" or "text" or "zoom" => true
  :file | "country"                               => true
  :list | "show" or "from" or "limit"             => true
  _     | _                                       => false
}

fn Route.send(self, id: Str, more_query: Str) -> Reply {
  target = @target.replace("ID", id) + more_query
  match self {
    :upload => send_form(designer(), form_of(Draft {}.details(), Draft {}.image()), target)
    :amend => designer().patch(target, `{"licenses":[]}`)
    :forecast => designer().post(target, Inquiry {}.json())
    else => designer().call(@method, target, "")
  }
}

// A name that a caller might send: one that means something on some route, a slip in one, or any.
type Word =
  | show
  | season
  | episode
  | country
  | width
  | height
  | text
  | zoom
  | from
  | limit
  | protected

type Name =
  | exact(Word)
  | without_letter(Word, u8)
  | in_capitals(Word)
  | as_list(Word)
  | after_escaped_ampersand(Word)
  | other(Text)

fn Name.spelling(self) -> Text {
  match self {
    :exact(word) => word.name
    :without_letter(word, position) => {
      at = Int(position) % word.name.size
      word.name[..at] + word.name[at + 1..]
    }
    :in_capitals(word) => word.name.upper_ascii()
    :as_list(word) => "{word.name}[]"
    :after_escaped_ampersand(word) => "amp;{word.name}"
    :other(text) => text
  }
}

test "no route ignores a query parameter" (route: Route, name: Name) with scenarios {
  if route.reads(name.spelling()) { return }
  with_server(() => {
    id = add(Draft { subject: show })
    stored = designer().get("/artwork").body
    expect route.send(id, "&{name.spelling().percent_encode()}=1").status() == 400
    expect designer().get("/artwork").body == stored
    expect route.send(id, "").status() == route.status
  })
}

test "no route takes a blank parameter for one that was left out, except `from`" with scenarios {
  with_server(() => {
    id = add(Draft { subject: show })
    for route in Route.all {
      (path, query) = route.target.replace("ID", id).cut('?')
      for word in Word.all.filter(word => word is not :from and route.reads(word.name)) {
        others = (query else "").split('&').filter(pair => not pair.starts_with("{word.name}="))
        for blank in ["", "=", "=+", "=%20"] {
          target = "{path}?{others.map(pair => "{pair}&").join("")}{word.name}{blank}"
          expect is_refused_for(designer().get(target), word.name)
        }
      }
    }
  })
}

test "HEAD takes the same parameters as GET, and a stranger still gets 401" with scenarios {
  with_server(() => {
    link = "/artwork/{add(Draft {})}/file?country=US"
    expect page_server().call("HEAD", link, "").status() == 200
    expect page_server().call("HEAD", "{link}&day=1", "").status() == 400
    expect anonymous().get("{link}&day=1").status() == 401
  })
}

test "an upload ignores no part of its form" (word: Word, is_file: Bool, is_first: Bool)
    with scenarios {
  with_server(() => {
    // The last two have a known name, but are the wrong kind of part for it.
    for name in [word.name, if is_file { "details" } else { "image" }] {
      extra: multipart.Part = if is_file { :file(name, "a", "", "5") } else { :field(name, "5") }
      (details, image) = (Draft {}.details(), Draft {}.image())
      var parts = form_of(details, image)
      parts.insert(if is_first { 0 } else { 2 }, extra)
      expect is_refused_for(send_form(designer(), parts), name)
    }

    expect artwork_count() == 0
  })
}

// Everyone works for one network, so the next two tests are about roles and not separate customers.
// They find each route by themselves, and copy the set-up's requests.
fn set_up_network(name: Str) -> Customer {
  id = add(Draft { subject: "\"show\":\"{name}\"" })
  picture = ask("width=30&height=30&text=0,25,30,5&zoom=150", page: "show={name}")
  _ = page_server().get(picture.text_at("file"))
  _ = protect(id, "")
  _ = forecast(Inquiry {
    subject: "\"show\":\"{name}\"",
    pages: episode_page,
    slots: `{"name":"a","width":50,"height":50,"zoom":150}`,
    countries: `"US","GB"`,
    more: without([id, id]) + only_gaps,
  })

  Customer {
    people: [designer(), page_server()],
    refused: [(page_server(), "/* except /picture /artwork/:id/file /healthz")],
  }
}

test "a page server may only get pictures, and a stranger nothing" with scenarios {
  set_time_limit(5m)
  access_test.run(with_server, set_up_network, [:shared("/*")])
}

test "no sequence of requests breaks a rule or gets a 500" (seed: request_search.Seed)
    with scenarios {
  request_search.run(with_server, seed, set_up_network)
}

test "the server won't start if a name or a token has both roles" with scenarios {
  page_servers = each("ann:token-of-the-caller-web", "web:token-of-the-caller-ann")
  settings = [tokens[0], "PAGE_SERVER_TOKENS={page_servers}"]
  scenarios.run(main, autostart: false, settings: settings, () => {
    ended = scenarios.run_command("")
    expect ended.exit_code == 2 and ended.stderr.contains("shares a name or a token")
  })
}
