// These tests break each rule in `State.rules` on purpose. The routes never do, so nothing else
// would notice if a rule were weakened or removed.
import time { Date }
import server/attachments { fake_file }
import ./geometry { Dimensions, Length }
import ./licensing { License }

fn still(contents: Str = "pixels", width: Length = 1920) -> Artwork {
  Artwork {
    subject: Subject { show: "harbor" },
    file: fake_file(contents),
    format: :png,
    composition: Composition { size: Dimensions { width, height: 1080 }, protected: [] },
    licenses: [],
  }
}

// Returns whether the rules allow this edit of a State that has one piece of artwork, "a".
fn is_allowed(role: Int, make_edit: fn(edit State)) -> Bool {
  var before = State {}
  before.artwork.insert("a", still())
  var after = copy before, tx = saved_state.fake_tx("ann", Moment.epoch(), role)
  make_edit(edit after)
  saved_state.run_rules(before, after, edit tx)
  tx.broken_rule is none
}

test "only designers change artwork" {
  role = each(designer_role, page_server_role, designer_role + 1)
  expect is_allowed(role, state => state.artwork.insert("b", still("more")))
    == (role == designer_role)
  expect is_allowed(role, state => state.artwork.remove("a")) == (role == designer_role)

  day = Date { year: 2027, month: 3, day: 1 }
  licensed = Artwork {
    ..still(),
    licenses: [License { countries: ["US"], from: day, through: day }],
  }

  expect is_allowed(role, state => state.artwork.put("a", licensed)) == (role == designer_role)
}

test "an id always names the same image" {
  expect not is_allowed(designer_role, state => state.artwork.put("a", still("retouched")))
  expect not is_allowed(designer_role, state => state.artwork.put("a", still(width: 2000)))
  expect not is_allowed(designer_role, state => state.artwork.put("a", Artwork {
    ..still(),
    format: :jpeg,
  }))
}

test "artwork never moves to another subject" {
  moved = Artwork { ..still(), subject: Subject { show: "harbor", season: 1 } }
  expect not is_allowed(designer_role, state => state.artwork.put("a", moved))
}

test "new licenses name only listed countries" {
  (code, is_listed) = each(("GB", true), ("XK", true), ("UK", false), ("EU", false))
  day = Date { year: 2027, month: 3, day: 1 }
  american = License { countries: ["US"], from: day, through: day }
  licensed = Artwork {
    ..still(),
    licenses: [american, License { ..american, countries: ["CA", code] }],
  }

  expect is_allowed(designer_role, state => state.artwork.insert("b", licensed)) == is_listed
  expect is_allowed(designer_role, state => state.artwork.put("a", licensed)) == is_listed
}

fn add_many(edit state: State, count: Int, subject: Subject) {
  for i in 0..count {
    state.artwork.insert("{i}", Artwork { ..still("{i}"), subject })
  }
}

test "a subject has at most 200 pieces of artwork" {
  show = still().subject
  expect is_allowed(designer_role, state => add_many(edit state, 199, show))
  expect not is_allowed(designer_role, state => add_many(edit state, 200, show))
  expect is_allowed(designer_role, state => add_many(edit state, 200, Subject {
    ..show,
    season: 1,
  }))
}
