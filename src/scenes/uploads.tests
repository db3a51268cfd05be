// Uploading artwork: what's stored, what's refused, and the limits.
import tasks
import server/scenarios { anonymous }
import ../main { with_server }
import ./helpers/callers { caller, designer, page_server }
import ./helpers/drafts { Draft, face, license_for, repeated, show, us_in_march }
import ./helpers/requests {
  add, amend, artwork_count, delete, details_of, is_refused_for, original, protect, relicense,
  send_form, send_upload, upload,
}

test "an upload is answered with what was stored" with scenarios {
  with_server(() => {
    reply = upload(Draft {})
    expect reply.status() == 201
    expect reply.text_at("show") == "harbor" and reply.int_at("episode") == 5
    expect reply.int_at("width") == 1920 and reply.int_at("height") == 1080
    expect reply.json_at("protected.0") == face and reply.json_at("licenses.0") == us_in_march
  })
}

test "only a designer may upload" with scenarios {
  with_server(() => {
    draft = Draft {}
    expect send_upload(page_server(), draft.details(), draft.image()).status() == 403
    expect send_upload(caller("eve"), draft.details(), draft.image()).status() == 401
    expect send_upload(anonymous(), draft.details(), draft.image()).status() == 401
  })
}

test "an upload with a mistake is refused, and the reply says where it is" with scenarios {
  with_server(() => {
    expect is_refused_for(upload(Draft { width: 1499 }), "protected[0]")
    expect is_refused_for(upload(Draft { width: 0 }), "width")
    expect is_refused_for(upload(Draft { height: 30_001 }), "height")
    expect is_refused_for(upload(Draft { subject: `"show":"Harbor"` }), "show")
    expect is_refused_for(upload(Draft { subject: show + `,"seasn":2` }), "seasn")
    expect upload(Draft { subject: show + `,"episode":5` }).status() == 400

    lower_case = license_for("us")
    expect is_refused_for(upload(Draft { license: lower_case }), "licenses[0].countries[0]")
    backward = license_for("US", through: "2027-02-28")
    expect is_refused_for(upload(Draft { license: backward }), "licenses[0]")

    draft = Draft { protected: "" }
    unprotected = draft.details().replace(`"protected":[],`, "")
    expect is_refused_for(send_upload(designer(), unprotected, draft.image()), "protected")
    expect is_refused_for(send_form(designer(), [:field("details", draft.details())]), "image")
    expect is_refused_for(
      send_form(designer(), [:file("image", "a", "", draft.image())]),
      "details",
    )
  })
}

test "an upload may reach each limit, but not pass it" with scenarios {
  with_server(() => {
    for (past, status) in [(0, 201), (1, 400)] {
      expect upload(Draft { width: 30_000 + past }).status() == status
      expect upload(Draft { protected: repeated(face, 64 + past) }).status() == status
      expect upload(Draft { license: repeated(us_in_march, 50 + past) }).status() == status
      expect upload(Draft { license: license_for("US ".repeat(300 + past)) }).status() == status
      expect upload(Draft { subject: "\"show\":\"{"a".repeat(100 + past)}\"" }).status() == status
      expect upload(Draft { subject: "{show},\"season\":{999_999_999 + past}" }).status() == status
    }

    // The most licenses, with the most countries, fit in an edit too.
    widest = repeated(license_for("US ".repeat(300)), 50)
    expect relicense(add(Draft {}), widest).status() == 200
  })
}

test "a full subject refuses only new artwork, until some is deleted" with scenarios {
  set_time_limit(2m)
  with_server(() => {
    ids = List.filled_by(200, i => add(Draft { width: 2000 + i }))
    expect upload(Draft {}).status() == 409 and upload(Draft { width: 2000 }).status() == 200
    expect protect(ids[0], "").status() == 200
    expect delete(ids[0]).status() == 204
    expect upload(Draft {}).status() == 201
  })
}

test "a null, a repeat or a misspelling can't clear the protected rectangles" with scenarios {
  with_server(() => {
    draft = Draft {}
    id = add(draft)
    for member in [`"protected":null`, "\"protected\":[{face}],\"protected\":[]", `"protect":[]`] {
      details = Draft { subject: show, protected: "" }.details().replace(`"protected":[]`, member)
      expect send_upload(designer(), details, draft.image()).status() == 400
      expect amend(id, "\{{member}}").status() == 400
    }

    expect details_of(id).json_at("protected") == "[{face}]"
  })
}

// This runs many times, with a crash, a power loss, a full disk or a failed sync at each write.
test "whatever fails, an acknowledged upload is kept and a retry doesn't save it twice"
    with scenarios {
  set_time_limit(5m)
  with_server(() => {
    drafts = [Draft {}, Draft { width: 2000 }]
    replies = simulate(() => tasks.map(drafts, draft => upload(draft)))

    for at, draft in drafts {
      retry = upload(draft)
      expect retry.status() is 200 | 201
      id = retry.text_at("id")
      if replies[at].end is :status(201) { expect id == replies[at].text_at("id") }
      expect original(id).bytes() == draft.image()
    }

    expect artwork_count() == 2
  })
}
