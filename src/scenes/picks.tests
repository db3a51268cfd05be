// Which image and crop a page gets.
import server/scenarios { anonymous, move_clock }
import ../main { restart, with_server }
import ./helpers/callers { page_server }
import ./helpers/drafts { Draft, season, show }
import ./helpers/requests {
  add, ask, delete, is_refused_for, protect, relicense, show_page, upload,
}

test "a page server gets a crop, and the original file" with scenarios {
  with_server(() => {
    expect ask().status() == 404 and ask().text_at("error") == "no_picture"

    id = add(Draft {})
    reply = ask()
    expect reply.text_at("id") == id
    expect reply.int_at("width") == 1920 and reply.int_at("height") == 1080
    expect reply.json_at("crop") == `{"x":810,"y":0,"width":1080,"height":1080}`
    expect reply.header("cache-control") == "no-store"

    file = page_server().get(reply.text_at("file"))
    expect file.bytes() == Draft {}.image() and file.header("content-type") == "image/png"
    expect anonymous().get(reply.text_at("file")).status() == 401
  })
}

test "the crop moves the face out from under the text" with scenarios {
  with_server(() => {
    _ = add(Draft {})
    reply = ask("width=300&height=300&text=0,100,150,50")
    expect reply.json_at("crop") == `{"x":660,"y":0,"width":1080,"height":1080}`
    expect ask("width=300&height=300&text=0,0,300,300").status() == 404
  })
}

test "a larger slot falls back to the season's artwork, and then the show's" with scenarios {
  with_server(() => {
    _ = add(Draft {})
    _ = add(Draft { subject: season, width: 2560, height: 1440 })
    _ = add(Draft { subject: show, width: 3840, height: 2160 })
    expect ask("width=1920&height=1080").text_at("source") == "episode"
    expect ask("width=1921&height=1080").text_at("source") == "season"
    expect ask("width=2561&height=1440").text_at("source") == "show"
    expect ask("width=3841&height=2160").status() == 404
    expect ask(page: show_page).text_at("source") == "show"
  })
}

// The picker is proved to prefer the greater id. This shows that the server's ids mean "newer".
test "of equals the latest upload wins, even after a restart or if the clock goes back"
    with scenarios {
  with_server(() => {
    for scale in 1..=12 {
      match scale % 4 {
        1 => move_clock(-1h)
        2 => restart()
        else => {}
      }

      id = add(Draft { width: 160 * scale, height: 90 * scale, protected: "" })
      expect ask("width=50&height=50").text_at("id") == id
    }
  })
}

test "only uploading anew makes artwork newer, and being newer only breaks a tie" with scenarios {
  with_server(() => {
    (older, newer) = (add(Draft {}), add(Draft { width: 3840, height: 2160 }))
    expect upload(Draft {}).status() == 200
    expect protect(older, "").status() == 200
    expect ask().text_at("id") == newer

    expect delete(older).status() == 204
    again = add(Draft {})
    expect ask().text_at("id") == again

    // This is over 1% wider, so a square keeps less of it, and a banner of its shape keeps more.
    wider = add(Draft { width: 1940 })
    expect ask().text_at("id") == again
    expect ask("width=1940&height=1080").text_at("id") == wider

    barely_wider = add(Draft { width: 1939 })
    expect ask().text_at("id") == barely_wider
  })
}

test "a pixel of rounding doesn't let an old image beat its larger copy" with scenarios {
  with_server(() => {
    _ = add(Draft { protected: "" })
    newer = add(Draft { width: 3840, height: 2160, protected: "" })
    for (slot, width, height) in [
      ("width=1024&height=300", 3840, 1125),
      ("width=540&height=960", 1215, 2160),
    ] {
      reply = ask(slot)
      expect reply.text_at("id") == newer
      expect reply.int_at("crop.width") == width and reply.int_at("crop.height") == height
    }
  })
}

test "the 99% is of the best share among the images that are usable" with scenarios {
  with_server(() => {
    ids = [(100, 100), (100, 99), (200, 197)].map(((width, height)) => {
      add(Draft { subject: show, width, height, protected: "" })
    })

    expect ask("width=50&height=50").text_at("id") == ids[1]
    expect relicense(ids[0], "").status() == 200
    expect ask("width=50&height=50").text_at("id") == ids[2]
  })
}

test "a season's newer artwork doesn't beat an episode's by keeping more" with scenarios {
  with_server(() => {
    id = add(Draft { width: 200, height: 100, protected: "" })
    _ = add(Draft { subject: season, width: 100, height: 100, protected: "" })
    reply = ask("width=50&height=50")
    expect reply.text_at("id") == id
    expect reply.json_at("crop") == `{"x":50,"y":0,"width":100,"height":100}`
  })
}

test "a slot that makes no sense is refused" with scenarios {
  with_server(() => {
    for text in ["", "0,0,10", "0,0,10,10,10", "-1,0,10,10", "0,0,0,10", "291,0,10,10", "a,b,c,d"] {
      expect is_refused_for(ask("width=300&height=300&text={text}"), "text")
    }

    expect ask("width=300&height=300&text=0,0,9,9&text=20,20,9,9").status() == 400
    expect is_refused_for(ask("width=0&height=300"), "width")
    expect is_refused_for(ask("width=300"), "height")
    expect is_refused_for(ask(country: "USA"), "country")
    expect ask("width=9&height=9", page: "show=harbor&episode=5").status() == 400
  })
}

test "a misspelled text area is refused, and isn't taken for no text" with scenarios {
  with_server(() => {
    _ = add(Draft {})
    expect is_refused_for(ask("width=300&height=300&txt=0,100,150,50"), "txt")
  })
}
