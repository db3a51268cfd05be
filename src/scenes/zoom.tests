// Zooming, in a pick and in a forecast.
import server/scenarios
import ../main { with_server }
import ./helpers/drafts { Draft, portrait, sample, sample_slot, season, show }
import ./helpers/inquiries { Inquiry, forecast, outline, square_slot }
import ./helpers/requests { add, ask, is_refused_for, rect_at, show_page }

const thumbnail = "width=160&height=90"

test "zooming changes the crop, and nothing else in the reply" with scenarios {
  with_server(() => {
    _ = add(portrait)
    plain = ask(thumbnail, page: show_page)
    expect rect_at(plain) == [0, 0, 3840, 2160]
    for (zoom, crop) in [
      (100, [0, 0, 3840, 2160]),
      (200, [960, 540, 1920, 1080]),
      (400, [1440, 810, 960, 540]),
    ] {
      reply = ask("{thumbnail}&zoom={zoom}", page: show_page)
      expect rect_at(reply) == crop
      expect reply.body == plain.body.replace(plain.json_at("crop"), reply.json_at("crop"))
    }
  })
}

test "a zoomed crop is centered on the face" with scenarios {
  with_server(() => {
    _ = add(Draft { ..portrait, protected: `{"x":2250,"y":700,"width":300,"height":400}` })
    expect rect_at(ask("{thumbnail}&zoom=200", page: show_page)) == [1440, 360, 1920, 1080]
    expect rect_at(ask("width=96&height=96&zoom=300", page: show_page)) == [2040, 540, 720, 720]
  })
}

test "a zoomed crop's length is rounded up, along the slot's longer side" with scenarios {
  with_server(() => {
    _ = add(Draft { ..portrait, width: 1000, height: 1001, protected: "" })
    expect rect_at(ask("width=60&height=40&zoom=300", page: show_page)) == [333, 389, 334, 223]

    _ = add(Draft {
      ..portrait,
      subject: `"show":"pier"`,
      width: 1001,
      height: 1000,
      protected: "",
    })

    expect rect_at(ask("width=40&height=60&zoom=300", page: "show=pier")) == [389, 333, 223, 334]
  })
}

test "zooming doesn't change which image wins, or lift a license" with scenarios {
  with_server(() => {
    of_season = Draft { ..portrait, subject: season, protected: "" }
    older = add(of_season)
    _ = add(Draft { ..of_season, width: 2160 })
    reply = ask("{thumbnail}&zoom=200")
    expect reply.text_at("id") == older and reply.text_at("source") == "season"
    expect rect_at(reply) == [960, 540, 1920, 1080]

    abroad = ask("{thumbnail}&zoom=200", "GB")
    expect abroad.status() == 404 and abroad.text_at("error") == "no_picture"
  })
}

test "an image that can't be zoomed that far is still picked, and zoomed less" with scenarios {
  with_server(() => {
    _ = add(Draft { ..portrait, protected: "" })
    id = add(Draft {})
    for (slot, crop) in [
      ("width=300&height=300", [1150, 200, 400, 400]),                  // The face is 400 high.
      ("width=300&height=300&text=0,0,150,300", [900, 100, 600, 600]),  // It has half the width.
      ("width=800&height=800", [950, 0, 800, 800]),                     // It can't be enlarged.
    ] {
      reply = ask("{slot}&zoom=400")
      expect reply.text_at("id") == id and rect_at(reply) == crop
    }
  })
}

test "a zoom has to be a whole percentage from 100 to 400" with scenarios {
  with_server(() => {
    _ = add(portrait)
    for zoom in [
      "99",
      "401",
      "150.5",
      "big",
      "",
      "0",
      "-200",
      "200%25",
      "200&zoom=300",
      "9".repeat(30),
    ] {
      expect is_refused_for(ask("{thumbnail}&zoom={zoom}", page: show_page), "zoom")
    }
  })
}

test "a forecast's slot may zoom, which changes only its crops" with scenarios {
  with_server(() => {
    ids = [add(portrait)]
    slots =
      `{"name":"wide","width":160,"height":90},{"name":"close","width":160,"height":90,"zoom":200}`
    inquiry = Inquiry { slots, from: "2099-12-30", through: "2100-01-02" }
    reply = forecast(inquiry)
    expect outline(reply, ids, "A")
      == List.filled(2, "2099-12-30-2099-12-31 A; 2100-01-01-2100-01-02 gap, A not_licensed")
    expect rect_at(reply, "rows.0.periods.0.picture.crop") == [0, 0, 3840, 2160]
    expect rect_at(reply, "rows.1.periods.0.picture.crop") == [960, 540, 1920, 1080]

    expect forecast(Inquiry { ..inquiry, slots: slots.replace("200", "100") }).body
      == forecast(Inquiry { ..inquiry, slots: slots.replace(`,"zoom":200`, "") }).body
  })
}

test "a forecast's zoom stops short where a pick's does" with scenarios {
  with_server(() => {
    _ = add(Draft { subject: show })
    slots = `{"name":"a","width":300,"height":300,"zoom":400}`
    expect rect_at(forecast(Inquiry { slots }), "rows.0.periods.0.picture.crop")
      == [1150, 200, 400, 400]
  })
}

test "a forecast's zoom has to be a JSON number that's whole, from 100 to 400" with scenarios {
  with_server(() => {
    for zoom in ["99", "401", `"200"`, "null", "150.5", "true"] {
      slot = "\{\"name\":\"b\",\"width\":160,\"height\":90,\"zoom\":{zoom}}"
      both = "{square_slot},{slot}"
      expect is_refused_for(forecast(Inquiry { slots: slot }), "slots[0].zoom")
      expect is_refused_for(forecast(Inquiry { slots: both }), "slots[1].zoom")
    }
  })
}

test "a zoom of 200.0 is refused in a pick, and counts as 200 in a forecast" with scenarios {
  with_server(() => {
    _ = add(Draft { ..sample, subject: show })
    expect is_refused_for(ask("{sample_slot}&zoom=200.0", page: show_page), "zoom")

    slots = `{"name":"a","width":16,"height":9,"zoom":200.0}`
    reply = forecast(Inquiry { slots })
    expect reply.body == forecast(Inquiry { slots: slots.replace("200.0", "200") }).body
    expect rect_at(reply, "rows.0.periods.0.picture.crop") == [12, 6, 24, 14]
  })
}
