// What each route does with a query parameter or a part of a form that it doesn't read.
import multipart
import server/scenarios { Reply, anonymous }
import ../main { with_server }
import ./helpers/callers { designer, page_server }
import ./helpers/drafts { Draft, show }
import ./helpers/inquiries { Inquiry }
import ./helpers/requests { add, artwork_count, form_of, is_refused_for, send_form }

// Each route, with a request that it accepts.
table Route | method: Str | target: Str                                        | status: Int {
  pick      | "GET"       | "/picture?show=harbor&country=US&width=9&height=9" | 200
  file      | "GET"       | "/artwork/ID/file?country=US"                      | 200
  upload    | "POST"      | "/artwork?"                                        | 201
  list      | "GET"       | "/artwork?show=harbor"                             | 200
  details   | "GET"       | "/artwork/ID?"                                     | 200
  original  | "GET"       | "/artwork/ID/original?"                            | 200
  amend     | "PATCH"     | "/artwork/ID?"                                     | 200
  delete    | "DELETE"    | "/artwork/ID?"                                     | 204
  forecast  | "POST"      | "/forecast?"                                       | 200
}

// The query parameters that README.md gives each route.
table Route.reads(self, name: Str) -> Bool {
  :pick | "show" or "season" or "episode" or "country" => true
  :pick | "width" or "height" or "text" or "zoom" => true
  :file | "country"                               => true
  :list | "show" or "from" or "limit"             => true
  _     | _                                       => false
}

fn Route.send(self, id: Str, more_query: Str) -> Reply {
  target = @target.replace("ID", id) + more_query
  match self {
    :upload => send_form(designer(), form_of(Draft {}.details(), Draft {}.image()), target)
    :amend => designer().patch(target, `{"licenses":[]}`)
    :forecast => designer().post(target, Inquiry {}.json())
    else => designer().call(@method, target, "")
  }
}

// A name that a caller might send: one that means something on some route, a slip in one, or any.
type Word =
  | show
  | season
  | episode
  | country
  | width
  | height
  | text
  | zoom
  | from
  | limit
  | protected

type Name =
  | exact(Word)
  | without_letter(Word, u8)
  | in_capitals(Word)
  | as_list(Word)
  | after_escaped_ampersand(Word)
  | other(Text)

fn Name.spelling(self) -> Text {
  match self {
    :exact(word) => word.name
    :without_letter(word, position) => {
      at = Int(position) % word.name.size
      word.name[..at] + word.name[at + 1..]
    }
    :in_capitals(word) => word.name.upper_ascii()
    :as_list(word) => "{word.name}[]"
    :after_escaped_ampersand(word) => "amp;{word.name}"
    :other(text) => text
  }
}

test "no route ignores a query parameter" (route: Route, name: Name) with scenarios {
  if route.reads(name.spelling()) { return }
  with_server(() => {
    id = add(Draft { subject: show })
    stored = designer().get("/artwork").body
    expect route.send(id, "&{name.spelling().percent_encode()}=1").status() == 400
    expect designer().get("/artwork").body == stored
    expect route.send(id, "").status() == route.status
  })
}

test "no route takes a blank parameter for one that was left out, except `from`" with scenarios {
  with_server(() => {
    id = add(Draft { subject: show })
    for route in Route.all {
      (path, query) = route.target.replace("ID", id).cut('?')
      for word in Word.all.filter(word => word is not :from and route.reads(word.name)) {
        others = (query else "").split('&').filter(pair => not pair.starts_with("{word.name}="))
        for blank in ["", "=", "=+", "=%20"] {
          target = "{path}?{others.map(pair => "{pair}&").join("")}{word.name}{blank}"
          expect is_refused_for(designer().get(target), word.name)
        }
      }
    }
  })
}

test "HEAD takes the same parameters as GET, and a stranger still gets 401" with scenarios {
  with_server(() => {
    link = "/artwork/{add(Draft {})}/file?country=US"
    expect page_server().call("HEAD", link, "").status() == 200
    expect page_server().call("HEAD", "{link}&day=1", "").status() == 400
    expect anonymous().get("{link}&day=1").status() == 401
  })
}

test "/healthz ignores its query, and needs no token" with scenarios {
  with_server(() => { expect anonymous().get("/healthz?probe=1").status() == 200 })
}

test "an upload ignores no part of its form" (word: Word, is_file: Bool, is_first: Bool)
    with scenarios {
  with_server(() => {
    // The last two have a known name, but are the wrong kind of part for it.
    for name in [word.name, if is_file { "details" } else { "image" }] {
      extra: multipart.Part = if is_file { :file(name, "a", "", "5") } else { :field(name, "5") }
      (details, image) = (Draft {}.details(), Draft {}.image())
      var parts = form_of(details, image)
      parts.insert(if is_first { 0 } else { 2 }, extra)
      expect is_refused_for(send_form(designer(), parts), name)
    }

    expect artwork_count() == 0
  })
}
