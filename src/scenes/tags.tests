// An artwork's ETag, and the changes that name one in If-Match.
import tasks
import server/scenarios { Reply, TestClient }
import ../main { restart, with_server }
import ./helpers/callers { caller, designer, if_match }
import ./helpers/changes { Change, shown, shown_after }
import ./helpers/drafts { Draft, face, license_for, repeated, sample, show, us_in_march }
import ./helpers/requests {
  add, amend, ask, delete, details_of, is_refused_for, protect, relicense, upload,
}

test "a stale edit doesn't put back a withdrawn license" with scenarios {
  with_server(() => {
    id = add(Draft { license: license_for("US CA") })
    expect relicense(id, license_for("US"), caller("bo")).status() == 200
    expect relicense(id, license_for("US CA GB"), if_match(`"stale"`)).status() == 412
    expect ask(country: "CA").status() == 404
  })
}

test "a tag outlasts a restart, and an edit has to list the current one" with scenarios {
  with_server(() => {
    draft = Draft { license: license_for("US CA") }
    first = upload(draft)
    (id, a) = (first.text_at("id"), first.header("etag"))
    expect a.starts_with(`"`) and a.ends_with(`"`)
    expect details_of(id).header("etag") == a and upload(draft).header("etag") == a
    restart()
    expect details_of(id).header("etag") == a

    withdrawal = relicense(id, license_for("US"), if_match(a))
    b = withdrawal.header("etag")
    expect withdrawal.status() == 200 and b != a
    expect relicense(id, license_for("US CA GB"), if_match(a)).status() == 412
    expect ask(country: "CA").status() == 404
    expect relicense(id, license_for("US GB"), if_match("{a}, {b}")).status() == 200
  })
}

test "a deletion needs the current tag, and 401, 403 and 404 come first" with scenarios {
  with_server(() => {
    first = upload(Draft { protected: "" })
    (id, a) = (first.text_at("id"), first.header("etag"))
    amended = protect(id, face)
    b = amended.header("etag")
    expect amended.status() == 200 and b != a

    for tags in [a, "W/{b}", "", "*, {a}"] { expect delete(id, if_match(tags)).status() == 412 }
    expect ask().text_at("id") == id

    for change in Change.all {
      expect change.send(id, if_match(a, "eve")).status() == 401
      expect change.send(id, if_match(a, "web")).status() == 403
      expect change.send("unknown", if_match(a)).status() == 404
      expect change.send("unknown", if_match("*")).status() == 404
    }

    expect delete(id, if_match(b)).status() == 204
    expect delete(id, if_match(b)).status() == 404
  })
}

test "If-Match is checked before an edit's body, and a tag comes back with its details"
    with scenarios {
  with_server(() => {
    first = upload(sample)
    (id, a) = (first.text_at("id"), first.header("etag"))
    past_the_edge = `{"x":40,"y":0,"width":9,"height":9}`
    expect relicense(id, "").status() == 200
    expect protect(id, past_the_edge, if_match(a)).status() == 412

    expect relicense(id, sample.license).header("etag") == a
    expect is_refused_for(protect(id, past_the_edge, if_match(a)), "protected[0]")
  })
}

test "If-Match may be a long list, and is the only condition that's read" with scenarios {
  with_server(() => {
    first = upload(Draft {})
    id = first.text_at("id")
    long_list = "{repeated(`"stale"`, 1000)},{first.header("etag")}"
    expect relicense(id, license_for("CA"), if_match(long_list)).status() == 200
    expect relicense(id, license_for("GB"), designer().with_header("if-none-match", "*")).status()
      == 200
  })
}

test "when two designers edit one list at once with its tag, the second is refused" with scenarios {
  with_server(() => {
    first = upload(Draft {})
    id = first.text_at("id")
    edits = [("ann", "CA"), ("bo", "GB")]
    statuses = simulate(only: [], () => tasks.map(edits, ((name, country)) => {
      relicense(id, license_for(country), if_match(first.header("etag"), name)).status()
    }))

    expect statuses.sorted() == [200, 412]
    winner = if statuses[0] == 200 { "CA" } else { "GB" }
    expect details_of(id).json_at("licenses") == "[{license_for(winner)}]"
  })
}

// An item of an If-Match list. A number counts back through the tags that the artwork has had, so
// 0 is the current one.
type Item = tag(Age) | weak(Age) | unquoted(Age) | cut_short(Age) | of_twin | quoted_star | blank
type Age = Int where 0 <= it <= 2

fn Item.spelling(self, history: [Text], twin: Str) -> Text {
  match self {
    :tag(age) => history[age % history.size]
    :weak(age) => "W/{history[age % history.size]}"
    :unquoted(age) => history[age % history.size].replace(`"`, "")
    :cut_short(age) => history[age % history.size].first_bytes(9) + `"`
    :of_twin => twin
    :quoted_star => `"*"`
    :blank => ""
  }
}

type Condition = absent | star | one(Item) | two(Item, Item)
type Action = change(Change) | restore_license | restore_face | change_nothing
type Attempts = List<(Action, Condition)> where it.size <= 12

fn Action.send(self, id: Str, client: TestClient) -> Reply {
  match self {
    :change(change) => change.send(id, client)
    :restore_license => relicense(id, us_in_march, client)
    :restore_face => protect(id, face, client)
    :change_nothing => amend(id, `{}`, client)
  }
}

test "a change that names a tag takes effect only on the details that it stood for" (
  attempts: Attempts,
) with scenarios {
  set_time_limit(5m)
  with_server(() => {
    twin = upload(Draft { subject: show }).header("etag")
    first = upload(Draft {})
    id = first.text_at("id")

    // The tags so far, newest first, and the details that each has stood for.
    var history: List<Text> = [first.header("etag")]
    var details = Map<Text, Text>(), current = copy first.body
    details[history[0]] = current

    for (action, condition) in attempts {
      items: List<Item> = match condition {
        :absent | :star => []
        :one(item) => [item]
        :two(a, b) => [a, b]
      }

      named = items.map(item => item.spelling(history, twin))
      (client, goes_ahead) = match condition {
        :absent => (designer(), true)
        :star => (if_match("*"), true)
        else => (if_match(named.join(", ")), named.has(history[0]))
      }

      reply = action.send(id, client)
      stored = details_of(id)
      if goes_ahead and action is :change(:delete) {
        expect reply.status() == 204 and stored.status() == 404
        return
      }

      tag = stored.header("etag")
      if goes_ahead {
        expect reply.status() == 200 and reply.body == stored.body and reply.header("etag") == tag
      } else {
        expect reply.status() == 412 and stored.body == current
      }

      expect (tag == history[0]) == (stored.body == current)
      expect details.get_or_insert(tag, stored.body) == stored.body
      if tag != history[0] { history.insert(0, tag) }
      current = stored.body
    }
  })
}

test "of two changes that arrive at once with one tag, only one is made" with scenarios {
  set_time_limit(5m)
  rival = each(Change.move_face, Change.delete)
  with_server(() => {
    _ = add(Draft { subject: show })
    first = upload(Draft {})
    id = first.text_at("id")
    changes = [("ann", Change.withdraw_license), ("bo", rival)]
    statuses = simulate(only: [], () => tasks.map(changes, ((name, change)) => {
      change.send(id, if_match(first.header("etag"), name)).status()
    }))

    if statuses[0] == 200 {
      expect statuses[1] == 412 and shown(id) == shown_after(:withdraw_license)
    } else {
      expect statuses == if rival is :delete { [404, 204] } else { [412, 200] }
      expect shown(id) == shown_after(rival)
    }
  })
}
