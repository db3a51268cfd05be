// Where and when a picture may be shown, and which countries a license may name.
import time { Date }
import server/attachments
import server/rules
import server/saved_state
import server/scenarios { move_clock }
import server/store
import ../geometry { Composition, Dimensions }
import ../licensing { License }
import ../main { with_server, with_server_after }
import ../state { Artwork, ArtworkIndexes }
import ../subjects { Subject }
import ./helpers/callers { designer, if_match, page_server }
import ./helpers/changes { Change }
import ./helpers/drafts { Draft, license_for, march, show }
import ./helpers/requests {
  add, artwork_count, ask, delete, details_of, fetch, is_refused_for, relicense, upload,
}

test "a picture and its link work only in the licensed countries and days" with scenarios {
  with_server(() => {
    id = add(Draft { license: license_for("US", march(2), march(2)) })
    link = "/artwork/{id}/file?country=US"

    move_clock(14h + 58m)  // It's now just before midnight.
    expect ask().status() == 404 and page_server().get(link).status() == 403

    move_clock(2m)
    expect ask().text_at("file") == link and page_server().get(link).status() == 200
    expect ask(country: "CA").status() == 404
    expect fetch(id, "CA").status() == 403
    expect page_server().get("/artwork/{id}/file").status() == 400

    move_clock(23h + 58m)
    expect ask().status() == 200
    cached = page_server().with_header("if-none-match", page_server().get(link).header("etag"))
    expect cached.get(link).status() == 304

    move_clock(2m)
    expect ask().status() == 404 and cached.get(link).status() == 403
  })
}

test "each country gets the picture that's licensed there, and a link that works there"
    with scenarios {
  with_server(() => {
    american = Draft {}
    european = Draft { license: license_for("GB IE") }
    japanese = Draft { subject: show, license: license_for("JP") }
    ids = [american, european, japanese].map(draft => add(draft))

    for (country, id, draft) in [
      ("US", ids[0], american),
      ("GB", ids[1], european),
      ("IE", ids[1], european),
      ("JP", ids[2], japanese),
    ] {
      reply = ask(country: country)
      expect reply.text_at("id") == id
      expect reply.text_at("file") == "/artwork/{id}/file?country={country}"
      expect page_server().get(reply.text_at("file")).bytes() == draft.image()

      for other in ids {
        status = fetch(other, country).status()
        expect status == if other == id { 200 } else { 403 }
      }
    }

    expect ask(country: "FR").status() == 404
  })
}

// A copy that was reused without asking could be shown after its license had ended.
test "a cache has to ask before it reuses a file" with scenarios {
  with_server(() => {
    link = "/artwork/{add(Draft {})}/file?country=US"
    expect page_server().get(link).header("cache-control") == "private, no-cache"
  })
}

test "a license for UK is refused, and the designer is told to use GB" with scenarios {
  with_server(() => {
    refusal = upload(Draft { license: license_for("US UK EU") })
    expect is_refused_for(refusal, "licenses[0].countries[1]")
    expect refusal.text_at("message").contains("GB")
    expect artwork_count() == 0

    accepted = upload(Draft { license: license_for("US GB XK") })
    expect accepted.status() == 201
    id = accepted.text_at("id")
    expect is_refused_for(relicense(id, license_for("EU")), "licenses[0].countries[0]")
    expect details_of(id).header("etag") == accepted.header("etag")

    nowhere = ask(country: "ZZ")
    expect nowhere.status() == 404 and nowhere.text_at("error") == "no_picture"
    expect fetch(id, "ZZ").status() == 403
  })
}

table Code      | text: Str | is_real: Bool {
  first         | "AD"      | true
  last          | "ZW"      | true
  britain       | "GB"      | true
  kosovo        | "XK"      | true
  uk            | "UK"      | false
  union         | "EU"      | false
  lower_case    | "gb"      | false
  three_letters | "USA"     | false
}

test "an upload or an edit is refused for its first country that doesn't exist" (codes: [Code; 3])
    with scenarios {
  with_server(() => {
    fields = ["licenses[0].countries[0]", "licenses[1].countries[0]", "licenses[1].countries[1]"]
    licenses = "{license_for(codes[0].text)},{license_for("{codes[1].text} {codes[2].text}")}"
    id = add(Draft {})
    stored = designer().get("/artwork").body
    for reply in [upload(Draft { license: licenses }), relicense(id, licenses)] {
      if codes.find_where(code => not code.is_real) is some(at) {
        expect is_refused_for(reply, fields[at]) and designer().get("/artwork").body == stored
        expect reply.text_at("message").contains("GB") == (codes[at] is :uk)
      } else {
        expect reply.json_at("licenses") == "[{licenses}]"
      }
    }
  })
}

// The same data as `State`, without its rules.
type OldState {
  artwork: store.Table<Text, Artwork, store.InMemory, ArtworkIndexes> = store.Table(),
}

OldState is store.Tables

OldState is saved_state.Stored {
  keeps_files = true
  fn rules(_before: OldState, _after: OldState, edit _tx: saved_state.Tx) {}
}

// Stores artwork for US and UK under the id "old", as a server with no list of countries could.
fn store_old_artwork() {
  old_database = saved_state.Database<OldState>.new()
  day = Date { year: 2027, month: 3, day: 1 }
  image = Draft {}.image()
  with saved_state.Store = old_database.open() {
    folder = old_database.upload_folder()
    attachments.create_many(
      rules.no_caller(),
      "ann",
      folder,
      [image],
      old_database,
      (stored, _, files) => {
        stored.artwork.insert("old", Artwork {
          subject: Subject { show: "harbor" },
          file: files[0],
          format: :png,
          composition: Composition {
            size: Dimensions { width: 1920, height: 1080 },
            protected: [],
          },
          licenses: [License { countries: ["US", "UK"], from: day, through: day }],
        })
      },
    )
  }
}

fn with_old_artwork(scene: fn()) {
  with_server_after(() => store_old_artwork() catch _ { panic("it couldn't be stored") }, scene)
}

test "older artwork with an unlisted country works as before, until its licenses are sent"
    with scenarios {
  with_old_artwork(() => {
    expect designer().get("/artwork").json_at("artwork.0.licenses.0.countries") == `["US","UK"]`
    expect ["US", "UK", "GB"].map(country => ask(country: country).status()) == [200, 200, 404]
    expect page_server().get(ask(country: "UK").text_at("file")).bytes() == Draft {}.image()

    tag = details_of("old").header("etag")
    amended = Change.move_face.send("old", if_match(tag))
    expect amended.status() == 200 and amended.json_at("licenses.0.countries") == `["US","UK"]`

    unchanged = amended.json_at("licenses.0")
    expect is_refused_for(relicense("old", unchanged), "licenses[0].countries[1]")
    expect relicense("old", license_for("US GB")).status() == 200
    expect ask(country: "GB").text_at("id") == "old"
  })
}

test "older artwork with an unlisted country can be deleted" with scenarios {
  with_old_artwork(() => {
    expect delete("old").status() == 204 and ask().status() == 404
  })
}
