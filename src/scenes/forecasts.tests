// What a forecast says, what it refuses, and its limits.
import tasks
import server/scenarios { anonymous, move_clock }
import ../countries { is_listed }
import ../main { restart, with_server }
import ./helpers/callers { caller, designer, page_server }
import ./helpers/drafts { Draft, episode, license_for, march, season, show }
import ./helpers/inquiries {
  Inquiry, episode_page, forecast, only_gaps, outline, square_slot, without,
}
import ./helpers/requests { add, ask, delete, details_of, is_refused_for }

const still = Draft { subject: show, width: 100, height: 100, protected: "" }

// Adds the show's S, the season's N and the episode's E, each licensed for less of March.
fn add_nested_artwork() -> List<Text> {
  [
    add(Draft { ..still, license: license_for("US", march(1), march(20)) }),
    add(Draft { ..still, subject: season, license: license_for("US", march(5), march(15)) }),
    add(Draft {
      ..still,
      subject: episode,
      width: 200,
      license: license_for("US", march(10), march(12)),
    }),
  ]
}

test "a forecast follows an episode's page as licenses begin and end" with scenarios {
  with_server(() => {
    ids = add_nested_artwork()
    reply = forecast(Inquiry { pages: episode_page })
    expect outline(reply, ids, "SNE") == [
      [
        "1-4 S, E not_licensed, N not_licensed",
        "5-9 N, E not_licensed",
        "10-12 E",
        "13-15 N, E not_licensed",
        "16-20 S, E not_licensed, N not_licensed",
        "21-31 gap, E not_licensed, N not_licensed, S not_licensed",
      ].join("; "),
    ]

    expect [0, 1, 2].map(at => reply.text_at("rows.0.periods.{at}.picture.source"))
      == ["show", "season", "episode"]
    crop = `{"x":50,"y":0,"width":100,"height":100}`
    expect reply.json_at("rows.0.periods.2.picture")
      == "\{\"id\":\"{ids[2]}\",\"source\":\"episode\",\"crop\":{crop}}"
  })
}

test "a forecast's rows are by page, then slot, then country, each as given" with scenarios {
  with_server(() => {
    ids = add_nested_artwork()
    pages = [`{"season":2}`, `{}`, `{"season":3,"episode":1}`]
    (all_pages, slots) = (pages.join(","), "{square_slot.replace(`"a"`, `"b"`)},{square_slot}")
    inquiry = Inquiry { pages: all_pages, slots, countries: `"US","GB"` }
    reply = forecast(inquiry)
    for at in 0..12 {
      expect reply.json_at("rows.{at}.page") == pages[at / 4]
      expect reply.text_at("rows.{at}.slot") == ["b", "a"][at / 2 % 2]
      expect reply.text_at("rows.{at}.country") == ["US", "GB"][at % 2]
    }

    rows = outline(reply, ids, "SNE").map(row => row.replace(" not_licensed", ""))
    expect rows.size == 12 and not reply.contains(ids[2])
    expect rows[0] == "1-4 S, N; 5-15 N; 16-20 S, N; 21-31 gap, N, S" and rows[11] == "1-31 gap, S"
    expect outline(forecast(Inquiry { ..inquiry, subject: `"show":"bare"` }), [], "")
      == List.filled(12, "1-31 gap")
  })
}

test "a forecast gives each image's first reason, newest first" with scenarios {
  with_server(() => {
    ids = [
      add(Draft { ..still, width: 49, license: "" }),
      add(Draft { ..still, width: 200, protected: `{"x":0,"y":0,"width":150,"height":10}` }),
      add(Draft { ..still, protected: `{"x":0,"y":0,"width":10,"height":10}` }),
      add(Draft { ..still, license: license_for("GB") }),
    ]

    slots = `{"name":"a","width":50,"height":50,"text":{"x":0,"y":0,"width":25,"height":50}}`
    expect outline(forecast(Inquiry { slots, countries: `"US","GB"` }), ids, "ABCD")
      == ["1-31 gap, D not_licensed, C under_text, B cuts_protected, A too_small", "1-31 D"]
  })
}

test "a forecast's picture changes when the best share does, as a pick's does" with scenarios {
  with_server(() => {
    ids = [
      add(Draft { ..still, license: license_for("US", march(1), march(10)) }),
      add(Draft { ..still, height: 99 }),
      add(Draft {
        ..still,
        width: 200,
        height: 197,
        license: license_for("US", march(1), march(20)),
      }),
    ]

    reply = forecast(Inquiry {})
    expect outline(reply, ids, "ABC") == ["1-10 B; 11-20 C; 21-31 B"]
    for day in 0..31 {
      picked = ask("width=50&height=50")
      for name in ["id", "source", "crop"] {
        expect picked.json_at(name)
          == reply.json_at("rows.0.periods.{min(day / 10, 2)}.picture.{name}")
      }

      move_clock(24h)
    }

    // The month is now in the past.
    expect forecast(Inquiry {}).body == reply.body
  })
}

test "a forecast can treat artwork as deleted, and leaves it as it was" with scenarios {
  with_server(() => {
    ids = add_nested_artwork()
    inquiry = Inquiry { pages: episode_page }
    (before, tag) = (forecast(inquiry), details_of(ids[1]).header("etag"))
    trial = forecast(Inquiry { ..inquiry, more: without([ids[1]]) })
    expect outline(trial, ids, "SNE").map(row => row.replace(" not_licensed", ""))
      == ["1-9 S, E; 10-12 E; 13-20 S, E; 21-31 gap, E, S"]
    expect forecast(Inquiry { ..inquiry, more: without([ids[1], ids[1]]) }).body == trial.body

    expect forecast(inquiry).body == before.body
    restart()
    expect details_of(ids[1]).header("etag") == tag

    expect delete(ids[1]).status() == 204
    expect forecast(inquiry).body == trial.body
  })
}

test "a forecast can only do without its own show's artwork" with scenarios {
  with_server(() => {
    unsearched = add(Draft {})
    expect forecast(Inquiry { more: without([unsearched]) }).status() == 200
    for other in [
      add(Draft { subject: `"show":"harbor-nights"` }),
      "unknown",
      "",
      "x".repeat(9000),
    ] {
      expect is_refused_for(forecast(Inquiry { more: without([unsearched, other]) }), "without[1]")
    }
  })
}

test "licenses that meet make one period, and only_gaps keeps whole rows" with scenarios {
  with_server(() => {
    license = [
      license_for("US", "2027-02-01", march(10)),
      license_for("US GB", march(11), march(20)),
      license_for("US", march(15), "2027-04-30"),
    ].join(",")

    ids = [add(Draft { ..still, license })]
    inquiry = Inquiry { countries: `"US","GB"` }
    british = "1-10 gap, A not_licensed; 11-20 A; 21-31 gap, A not_licensed"
    expect outline(forecast(inquiry), ids, "A") == ["1-31 A", british]
    expect outline(forecast(Inquiry { ..inquiry, more: only_gaps }), ids, "A") == [british]
  })
}

test "a forecast that races with deletions is of the artwork at one moment" with scenarios {
  set_time_limit(5m)
  with_server(() => {
    ids = add_nested_artwork()
    pages = "{seasons(3)},{episode_page}"
    moments =
      List.filled_by(4, gone => forecast(Inquiry { pages, more: without(ids[..gone]) }).body)
    _ = simulate(only: [], () => tasks.map(["ann", "bo"], name => {
      for id in ids {
        if name == "ann" {
          expect moments.has(forecast(Inquiry { pages }).body)
        } else {
          expect delete(id, caller(name)).status() == 204
        }
      }
    }))
  })
}

test "only a designer may have a forecast, and a pick still can't name a day" with scenarios {
  with_server(() => {
    expect page_server().post("/forecast", Inquiry {}.json()).status() == 403
    expect anonymous().post("/forecast", Inquiry {}.json()).status() == 401
    expect is_refused_for(ask("width=50&height=50&day=2027-03-02"), "day")
  })
}

test "a forecast with a mistake is refused, and the reply says where it is" with scenarios {
  with_server(() => {
    slots =
      square_slot + `,{"name":"b","width":9,"height":9,"text":{"x":0,"y":0,"width":9,"height":9}}`
    valid = Inquiry { pages: `{},{"season":2}`, slots, countries: `"US","GB"` }.json()
    expect designer().post("/forecast", valid).status() == 200
    for (right, wrong, field) in [
      (`"harbor"`, `"Harbor"`, "show"),
      (`"show"`, `"day":1,"show"`, "day"),
      (`"season":2`, `"episode":2`, "pages[1]"),
      (`"season":2`, "", "pages[1]"),
      (`"season":2`, `"season":-1`, "pages[1].season"),
      (`"season":2`, `"season":null`, "pages[1].season"),
      (`"season":2`, `"seasn":2`, "pages[1].seasn"),
      (`"b"`, `"a"`, "slots[1].name"),
      (`"b"`, `"B"`, "slots[1].name"),
      (`"width":50`, `"width":0`, "slots[0].width"),
      (`"width":50`, `"width":50,"text":null`, "slots[0].text"),
      (`"text"`, `"txt"`, "slots[1].txt"),
      (`"x":0`, `"x":1`, "slots[1].text"),
      (`"x":0`, `"x":0,"z":0`, "slots[1].text.z"),
      (`"GB"`, `"UK"`, "countries[1]"),
      (`"GB"`, `"US"`, "countries[1]"),
      ("03-01", "02-29", "from"),
      ("03-31", "02-28", "through"),
    ] {
      expect is_refused_for(designer().post("/forecast", valid.replace(right, wrong)), field)
    }
  })
}

fn seasons(count: Size) -> Text { List.filled_by(count, at => "\{\"season\":{at}}").join(",") }

fn square_slots(count: Size) -> Text {
  List.filled_by(count, at => square_slot.replace(`"a"`, "\"{at}\"")).join(",")
}

fn first_countries(count: Size) -> Text {
  pairs = List.filled_by(26 * 26, at => "{Char(u8(65 + at / 26))}{Char(u8(65 + at % 26))}")
  pairs.filter(code => is_listed(code))[..count].map(code => "\"{code}\"").join(",")
}

test "a forecast may reach each limit, but not pass it" with scenarios {
  with_server(() => {
    for (past, status) in [(0, 200), (1, 400)] {
      expect forecast(Inquiry { pages: seasons(1 - past) }).status() == status
      expect forecast(Inquiry { pages: seasons(100 + past) }).status() == status
      expect forecast(Inquiry { slots: square_slots(1 - past) }).status() == status
      expect forecast(Inquiry { slots: square_slots(20 + past) }).status() == status
      expect forecast(Inquiry { countries: first_countries(1 - past) }).status() == status
      expect forecast(Inquiry { pages: seasons(100), countries: first_countries(100 + past) })
          .status()
        == status
      expect forecast(Inquiry { from: ["2027-03-31", "2027-04-01"][past] }).status() == status
      expect forecast(Inquiry { from: "2028-01-01", through: ["2028-12-31", "2029-01-01"][past] })
          .status()
        == status
    }

    expect forecast(Inquiry { countries: first_countries(250) }).int_at("rows.size") == 250
  })
}

test "a forecast may hold 200,000 periods and entries, but no more" with scenarios {
  set_time_limit(5m)
  with_server(() => {
    ids = List.filled_by(200, at => add(Draft { ..still, width: 100 + at, license: "" }))
    (pages, countries) = (seasons(100), first_countries(10))
    refusal = forecast(Inquiry { pages, countries })
    expect refusal.status() == 400 and refusal.text_at("error") == "forecast_too_large"

    reply = forecast(Inquiry { pages, countries, more: without([ids[0]]) })
    expect reply.status() == 200
    expect reply.body.count(`"picture"`) == 1000 and reply.body.count(`"reason"`) == 199_000
  })
}

test "a request has room to do without all the artwork that a forecast may search" with scenarios {
  set_time_limit(2m)
  with_server(() => {
    ids = List.filled(201 * 200, add(still))
    expect outline(forecast(Inquiry { more: without(ids) }), [], "") == ["1-31 gap"]
  })
}
