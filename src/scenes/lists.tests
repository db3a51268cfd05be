// Listing artwork.
import server/scenarios
import ../main { with_server }
import ./helpers/callers { designer }
import ./helpers/drafts { Draft, show }
import ./helpers/requests { add, artwork_count, is_refused_for }

test "artwork is listed in pages, for one show or for all" with scenarios {
  with_server(() => {
    of_episode = add(Draft {})
    _ = add(Draft { subject: `"show":"harbor-nights"` })
    of_show = add(Draft { subject: show })
    expect artwork_count() == 3

    first = designer().get("/artwork?show=harbor&limit=1")
    second = designer().get("/artwork?show=harbor&limit=1&from={first.text_at("next")}")
    expect first.text_at("artwork.0.id") == of_show and second.text_at("artwork.0.id") == of_episode
    expect second.json_at("next") == "null"
  })
}

test "a page has 50 pieces of artwork, unless its limit asks for 1 to 200" with scenarios {
  with_server(() => {
    ids = List.filled_by(51, at => add(Draft { subject: show, width: 2000 + at }))
    first = designer().get("/artwork?show=harbor")
    second = designer().get("/artwork?show=harbor&from={first.text_at("next")}")
    expect first.int_at("artwork.size") == 50 and second.int_at("artwork.size") == 1
    expect second.text_at("artwork.0.id") == ids[50] and second.json_at("next") == "null"

    expect designer().get("/artwork?show=harbor&limit=200").int_at("artwork.size") == 51
    for limit in [0, 201] {
      expect is_refused_for(designer().get("/artwork?show=harbor&limit={limit}"), "limit")
    }
  })
}

test "a blank show is refused, and isn't taken for every show" with scenarios {
  with_server(() => {
    for subject in [show, `"show":"pier"`] { _ = add(Draft { subject }) }
    for query in ["?show=", "?show"] {
      expect is_refused_for(designer().get("/artwork{query}"), "show")
    }

    for query in ["", "?from=", "?from=junk"] {
      expect designer().get("/artwork{query}").int_at("artwork.size") == 2
    }
  })
}

// The names begin alike, so their artwork is side by side in a list.
const similar_shows: [Str] = ["a", "a-", "a-b", "aa", "b"]

test "a list that names a show gives no other's artwork, wherever it starts" (any_text: Text)
    with scenarios {
  set_time_limit(5m)
  with_server(() => {
    for name in similar_shows { _ = add(Draft { subject: "\"show\":\"{name}\"" }) }

    var starts: List<Text> = ["", any_text]
    for limit in 1..similar_shows.size {
      starts.push(designer().get("/artwork?limit={limit}").text_at("next"))
    }

    other_names: List<Str> = ["", any_text]
    for name in other_names + similar_shows {
      for from in starts {
        reply = designer().get("/artwork?show={name.percent_encode()}&from={from.percent_encode()}")
        if not similar_shows.has(name) and is_refused_for(reply, "show") { continue }
        for at in 0..reply.int_at("artwork.size") {
          expect reply.text_at("artwork.{at}.show") == name
        }
      }
    }
  })
}
