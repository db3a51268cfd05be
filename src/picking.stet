// Chooses the artwork for a slot, by the rules in pick_rules.stet.
part pick_rules, picking_lemmas

import time { Date }
import ./crop_rules { is_best_centered, is_valid_crop }
import ./cropping
import ./geometry { Rect, Slot }
import ./licensing { Country, is_licensed }
import ./ranking { Share, is_best_among, is_near_best_among, reaches }
import ./state { Artwork, State }
import ./subjects { Subject }
import ./winner_lemmas { wins }

pub data Wanted { subject: Subject, slot: Slot, country: Country, day: Date }

pub data Pick { id: Text, artwork: Artwork, crop: Rect }

fn Pick.share(self) -> Share { Share(@crop, @artwork.composition.size) }

// Searches the episode's, the season's and the show's artwork in turn.
pub fn pick(state: State, wanted: Wanted) -> Pick? {
  claim if result is some(choice) {
    is_sound(choice, state, wanted) and choice.artwork.subject.includes(wanted.subject)
  }

  claim if result is some(choice) { is_best_of_its_subject(choice, state, wanted) }
  claim overlooks_nothing(result, state, wanted)

  // This isn't another rule. It's the 99% rule in the form that a forecast is proved against, which
  // is how the two are known to agree.
  claim if result is some(choice) { wins(choice.id, choice.artwork.subject, state, wanted) }

  var subject = wanted.subject
  loop {
    invariant subject.includes(wanted.subject)
    invariant every id: Text, crop: Rect {
      if state.artwork.row(id) is some(other)
          and other.subject.includes(wanted.subject)
          and is_usable(other, crop, wanted) {
        other.subject.depth() <= subject.depth()
      }
    }

    if best_of(state, subject, wanted) is some(choice) { return choice }
    subject = try subject.parent()
  }
}

// Of one subject's own artwork, returns the newest that's cropped about as little as any.
fn best_of(state: State, subject: Subject, wanted: Wanted) -> Pick? {
  claim if result is some(choice) {
    is_sound(choice, state, wanted) and choice.artwork.subject == subject
  }

  claim if result is some(choice) { is_best_of_its_subject(choice, state, wanted) }
  claim if result is some(choice) { wins(choice.id, subject, state, wanted) }

  claim every id: Text, crop: Rect {
    if state.artwork.row(id) is some(other)
        and other.subject == subject
        and is_usable(other, crop, wanted) {
      result is not none
    }
  }

  picks = largest_crops(state, subject, wanted)
  shares = picks.map(choice => choice.share())
  at = try ranking.newest_near_best(shares)
  proof largest_crops_decide(at, picks, shares, subject, state, wanted)
  proof winner_lemmas.best_listed_wins(
    at,
    picks.map(choice => choice.id),
    shares,
    subject,
    state,
    wanted,
  )
  picks[at]
}

// Returns the largest crop of each of the subject's usable images, oldest first.
fn largest_crops(state: State, subject: Subject, wanted: Wanted) -> List<Pick> {
  claim are_largest_crops(result, subject, state, wanted)
  claim is_oldest_first(result)

  candidates = state.artwork_of(subject)
  spec stored = candidates
  var picks = List<Pick>()
  for done, (id, artwork) in take candidates {
    invariant every choice in picks {
      is_sound(choice, state, wanted) and stored[..done].has((choice.id, choice.artwork))
    }

    invariant every (earlier_id, earlier) in stored[..done] {
      every crop: Rect {
        if is_usable(earlier, crop, wanted) {
          any choice in picks { choice.id == earlier_id }
        }
      }
    }

    if not licensing.allow(artwork.licenses, wanted.country, wanted.day) { continue }
    crop = cropping.find_crop(artwork.composition, wanted.slot) else continue
    picks.push(Pick { id, artwork, crop })
  }

  picks
}
