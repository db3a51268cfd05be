// Amending and deleting artwork, even when writes fail or race.
import tasks
import server/scenarios
import ../main { restart, with_server }
import ./helpers/callers { caller, designer, page_server }
import ./helpers/changes { Change, shown, shown_after }
import ./helpers/drafts { Draft, face_in_corner, sample, sample_slot, show, us_in_march }
import ./helpers/requests {
  add, amend, ask, delete, details_of, is_refused_for, original, protect, relicense, send_upload,
  upload,
}

test "a designer's edit changes the next pick, and keeps what it doesn't mention" with scenarios {
  with_server(() => {
    id = add(Draft {})
    link = ask().text_at("file")

    expect protect(id, face_in_corner).json_at("licenses.0") == us_in_march
    expect ask().int_at("crop.x") == 0

    past_the_edge = face_in_corner.replace(`"x":0`, `"x":1871`)
    expect is_refused_for(protect(id, past_the_edge), "protected[0]")
    expect amend(id, `{"width":4000}`).status() == 400
    expect details_of(id).int_at("protected.0.x") == 0

    expect relicense(id, "").int_at("protected.size") == 1
    expect ask().status() == 404 and page_server().get(link).status() == 403
    expect original(id).bytes() == Draft {}.image()
    expect page_server().get("/artwork/{id}/original").status() == 403
  })
}

test "an edit's body may have 256 KiB, but no more" with scenarios {
  with_server(() => {
    id = add(sample)
    withdrawal = `{"licenses":[]}`
    expect amend(id, withdrawal.pad_end(262_145)).status() == 413
    expect details_of(id).json_at("licenses") == "[{sample.license}]"
    expect amend(id, withdrawal.pad_end(262_144)).status() == 200
    expect details_of(id).json_at("licenses") == "[]" and ask(sample_slot).status() == 404
  })
}

test "deleted artwork is gone, and the show's takes its place" with scenarios {
  with_server(() => {
    fallback = add(Draft { subject: show })
    id = add(Draft {})
    link = ask().text_at("file")

    expect delete(id).status() == 204
    expect ask().text_at("id") == fallback
    expect page_server().get(link).status() == 404 and details_of(id).status() == 404
    expect delete(id).status() == 404 and amend(id, `{}`).status() == 404
  })
}

test "when two designers edit different details at once, both edits are kept" with scenarios {
  with_server(() => {
    id = add(Draft {})
    statuses = simulate(only: [], () => tasks.map_index(2, turn => match turn {
      0 => protect(id, "", caller("ann")).status()
      else => relicense(id, "", caller("bo")).status()
    }))

    expect statuses == [200, 200]
    stored = details_of(id)
    expect stored.int_at("protected.size") == 0 and stored.int_at("licenses.size") == 0
  })
}

test "a withdrawn license, a moved face and a deletion each outlast a power loss" with scenarios {
  change = each(Change.all)
  with_server(() => {
    _ = add(Draft { subject: show })
    id = add(Draft {})
    expect change.send(id).status() == if change is :delete { 204 } else { 200 }
    restart()
    expect shown(id) == shown_after(change)
  })
}

fn check_change_under_faults(change: Change) {
  with_server(() => {
    // The show has the same file, which has to survive the deletion of the episode's.
    fallback =
      send_upload(designer(), Draft { subject: show }.details(), Draft {}.image()).text_at("id")
    id = add(Draft {})
    reply = simulate(() => change.send(id))

    // A change that wasn't acknowledged may have been made or not, but never in part.
    seen = shown(id)
    if reply.end is :status(200 | 204) {
      expect seen == shown_after(change)
    } else {
      expect seen == shown_after(change) or seen == shown_after(none)
    }

    // Once a page server has seen it, it's never undone.
    restart()
    if seen == shown_after(change) { expect shown(id) == seen }

    is_gone = shown(id) == shown_after(:delete)
    expect change.send(id).status()
      == if is_gone { 404 } else if change is :delete { 204 } else { 200 }
    restart()
    expect shown(id) == shown_after(change)
    expect original(fallback).bytes() == Draft {}.image()
  })
}

test "whatever fails, an acknowledged withdrawal of a license stays in force" with scenarios {
  set_time_limit(5m)
  check_change_under_faults(:withdraw_license)
}

test "whatever fails, an acknowledged move of a protected rectangle stays in force" with scenarios {
  set_time_limit(5m)
  check_change_under_faults(:move_face)
}

test "whatever fails, an acknowledged deletion stays in force" with scenarios {
  set_time_limit(5m)
  check_change_under_faults(:delete)
}

test "an edit or an upload that races with a deletion doesn't bring the artwork back"
    with scenarios {
  with_server(() => {
    draft = Draft {}
    id = add(draft)
    statuses = simulate(only: [], () => tasks.map_index(3, turn => match turn {
      0 => delete(id).status()
      1 => relicense(id, us_in_march, caller("bo")).status()
      else => upload(draft).status()
    }))

    expect statuses[0] == 204 and statuses[1] is 200 | 404 and statuses[2] is 200 | 201
    expect details_of(id).status() == 404

    // An upload that came after the deletion is new artwork, and has its file.
    if statuses[2] == 201 {
      expect page_server().get(ask().text_at("file")).bytes() == draft.image()
    } else {
      expect ask().status() == 404
    }
  })
}
