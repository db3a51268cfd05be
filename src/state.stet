// The stored data, and the rules that it follows. Rows are kept in memory and image files on disk.
// Each change is synced before its response is sent.
import server/attachments
import server/saved_state { Tx }
import server/store
import ./countries
import ./geometry { Composition }
import ./image_files { Format }
import ./licensing { Licenses }
import ./subjects { Subject, SubjectKey }

pub data Artwork {
  subject: Subject,
  file: attachments.File,
  format: Format,
  composition: Composition,
  licenses: Licenses,
}

pub data ArtworkIndexes { subject: store.Index<SubjectKey> }

pub ArtworkIndexes is store.Indexes<Text, Artwork> {
  fn add_keys(edit self, _id: Text, artwork: Artwork) { @subject.add(artwork.subject.key()) }
}

// Artwork is keyed by an id from `tx.new_id()`, so later uploads sort after earlier ones.
pub type State {
  pub artwork: store.Table<Text, Artwork, store.InMemory, ArtworkIndexes> = store.Table(),
}

pub State is store.Tables

// Returns the subject's own artwork with its ids, oldest first.
pub fn State.artwork_of(self, subject: Subject) -> List<(Text, Artwork)> {
  claim every (id, artwork) in result { @artwork.row(id) == artwork and artwork.subject == subject }
  claim every id: Text {
    if @artwork.row(id) is some(artwork) and artwork.subject == subject {
      result.has((id, artwork))
    }
  }

  claim every j in 0..result.size {
    every i in 0..j { result[i].0 < result[j].0 }
  }

  @artwork.all_with_key(it => it.subject, subject.key()).to_list()
}

pub const database = saved_state.Database<State>.new()

// A pick may have to look at all of a subject's artwork, so this bounds its work.
const max_per_subject = 200

pub const page_server_role = 0
pub const designer_role = 1

pub State is saved_state.Stored {
  keeps_files = true

  // This runs after every change, whichever route made it. If a rule is broken, nothing is saved.
  fn rules(before: State, after: State, edit tx: Tx) {
    // A new table won't compile until it's listed here.
    State { artwork } = after

    by_designer = artwork.all_changes(before.artwork, (_, _, _) => tx.role == designer_role)
    tx.guard_rule("only designers change artwork", by_designer)

    // This much of that rule can be proved, since `Staff` would also admit a higher role if there
    // were one. A caller who isn't signed in has a page server's role too.
    by_staff = artwork.all_changes(before.artwork, (_, _, _) => tx.role != page_server_role)
    kept_by_staff = tx.keeps_rule("page servers never change artwork", by_staff)
    proved require kept_by_staff

    // A page server fetches the file after it's given the crop, and the two have to match. A
    // repeated upload replaces it with another copy of the same bytes.
    same_image = artwork.all_changes(before.artwork, (_, was, now) => match (was, now) {
      (some(a), some(b)) => a.file.sha256 == b.file.sha256
        and a.format == b.format
        and a.composition.size == b.composition.size
      else => true
    })

    kept_same_image = tx.keeps_rule("an id always names the same image", same_image)
    proved require kept_same_image

    same_subject = artwork.all_changes(before.artwork, (_, was, now) => match (was, now) {
      (some(a), some(b)) => a.subject == b.subject
      else => true
    })

    kept_same_subject = tx.keeps_rule("artwork never moves to another subject", same_subject)
    proved require kept_same_subject

    // Older artwork may have other codes, and keeps them until its licenses are replaced.
    are_listed = artwork.all_new_values(
      before.artwork,
      row => row.licenses,
      licenses => licenses.all(license => license.countries.all(code => countries.is_listed(code))),
    )

    kept_are_listed = tx.keeps_rule("new licenses name only listed countries", are_listed)
    proved require kept_are_listed

    // A request may break this rule. It has a message, so that gets 409 and not 500.
    within_limit = artwork.all_new_values(
      before.artwork,
      row => row.subject,
      subject => {
        artwork.count_by(it => it.subject, subject.key()) <= max_per_subject
      },
    )

    tx.guard_rule(
      "a subject has a limited amount of artwork",
      within_limit,
      message: "That show, season or episode has too much artwork.",
    )
  }
}
