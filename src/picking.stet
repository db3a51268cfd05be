// Chooses the artwork for a slot.
part ranking_lemmas

import time { Date }
import ./crop_rules { is_best_centered, is_valid_crop }
import ./cropping
import ./geometry { Dimensions, Rect, Slot }
import ./licensing { Country, is_licensed }
import ./ranking { Share, is_best_among, is_near_best_among, reaches }
import ./state { Artwork, State }
import ./subjects { Subject }
import ./winning { has_nothing_usable, wins, usable_share }

pub data Wanted { subject: Subject, slot: Slot, country: Country, day: Date }

pub data Pick { id: Text, artwork: Artwork, crop: Rect }

fn Pick.share(self) -> Share { Share(@crop, @artwork.composition.size) }

spec fn is_usable(artwork: Artwork, crop: Rect, wanted: Wanted) -> Bool {
  is_licensed(artwork.licenses, wanted.country, wanted.day)
    and is_valid_crop(crop, artwork.composition, wanted.slot)
}

spec fn has_largest_crop(choice: Pick, slot: Slot) -> Bool {
  every other: Rect {
    if is_valid_crop(other, choice.artwork.composition, slot) {
      other.width <= choice.crop.width and other.height <= choice.crop.height
    }
  }
}

spec fn is_sound(choice: Pick, state: State, wanted: Wanted) -> Bool {
  state.artwork.row(choice.id) == choice.artwork
    and is_usable(choice.artwork, choice.crop, wanted)
    and cropping.find_crop(choice.artwork.composition, wanted.slot) == choice.crop
    and has_largest_crop(choice, wanted.slot)
    and is_best_centered(choice.crop, choice.artwork.composition, wanted.slot)
}

// Whether this is any usable crop of any of the subject's own artwork.
spec fn competes(rival: Pick, subject: Subject, state: State, wanted: Wanted) -> Bool {
  state.artwork.row(rival.id) == rival.artwork
    and rival.artwork.subject == subject
    and is_usable(rival.artwork, rival.crop, wanted)
}

// Whether the share of its image that the choice keeps is at least this percentage of the rival's.
// The fractions are multiplied out, so that nothing is rounded.
spec fn share_reaches(choice: Pick, percent: Int, rival: Pick) -> Bool {
  (ours, theirs) = (choice.artwork.composition.size, rival.artwork.composition.size)
  our_share = (choice.crop.width * choice.crop.height) * (theirs.width * theirs.height)
  their_share = (rival.crop.width * rival.crop.height) * (ours.width * ours.height)
  100 * our_share >= percent * their_share
}

spec fn is_near_best(choice: Pick, state: State, wanted: Wanted) -> Bool {
  every rival: Pick {
    if competes(rival, choice.artwork.subject, state, wanted) { share_reaches(choice, 99, rival) }
  }
}

// The choice keeps at least 99% of the best share, and nothing newer does. A later upload has a
// greater id.
spec fn is_best_of_its_subject(choice: Pick, state: State, wanted: Wanted) -> Bool {
  is_near_best(choice, state, wanted) and every rival: Pick {
    if competes(rival, choice.artwork.subject, state, wanted)
        and is_near_best(rival, state, wanted) {
      rival.id <= choice.id
    }
  }
}

// Searches the episode's, the season's and the show's artwork in turn.
pub fn pick(state: State, wanted: Wanted) -> Pick? {
  claim if result is some(choice) {
    is_sound(choice, state, wanted) and choice.artwork.subject.includes(wanted.subject)
  }

  claim if result is some(choice) { is_best_of_its_subject(choice, state, wanted) }
  claim if result is some(choice) { wins(choice.id, choice.artwork.subject, state, wanted) }

  // If any stored artwork is usable, there's a pick, and it's at least as specific.
  claim every id: Text, crop: Rect {
    if state.artwork.row(id) is some(other)
        and other.subject.includes(wanted.subject)
        and is_usable(other, crop, wanted) {
      result is some(choice) and choice.artwork.subject.depth() >= other.subject.depth()
    }
  }

  var subject = wanted.subject
  loop {
    invariant subject.includes(wanted.subject)
    invariant every id: Text, crop: Rect {
      if state.artwork.row(id) is some(other)
          and other.subject.includes(wanted.subject)
          and is_usable(other, crop, wanted) {
        other.subject.depth() <= subject.depth()
      }
    }

    if best_of(state, subject, wanted) is some(choice) { return choice }
    subject = try subject.parent()
  }
}

// Of one subject's own artwork, returns the newest that's cropped about as little as any.
fn best_of(state: State, subject: Subject, wanted: Wanted) -> Pick? {
  claim if result is some(choice) {
    is_sound(choice, state, wanted) and choice.artwork.subject == subject
  }

  claim if result is some(choice) { is_best_of_its_subject(choice, state, wanted) }
  claim if result is some(choice) { wins(choice.id, subject, state, wanted) }

  claim every id: Text, crop: Rect {
    if state.artwork.row(id) is some(other)
        and other.subject == subject
        and is_usable(other, crop, wanted) {
      result is not none
    }
  }

  picks = largest_crops(state, subject, wanted)
  shares = picks.map(choice => choice.share())
  at = try ranking.newest_near_best(shares)
  proof largest_crops_decide(at, picks, shares, subject, state, wanted)
  proof winning.best_listed_wins(at, picks.map(choice => choice.id), shares, subject, state, wanted)
  picks[at]
}

// Returns the largest crop of each of the subject's usable images, oldest first.
fn largest_crops(state: State, subject: Subject, wanted: Wanted) -> List<Pick> {
  claim are_largest_crops(result, subject, state, wanted)
  claim is_oldest_first(result)

  candidates = state.artwork_of(subject)
  spec stored = candidates
  var picks = List<Pick>()
  for done, (id, artwork) in take candidates {
    invariant every choice in picks {
      is_sound(choice, state, wanted) and stored[..done].has((choice.id, choice.artwork))
    }

    invariant every (earlier_id, earlier) in stored[..done] {
      every crop: Rect {
        if is_usable(earlier, crop, wanted) {
          any choice in picks { choice.id == earlier_id }
        }
      }
    }

    if not licensing.allow(artwork.licenses, wanted.country, wanted.day) { continue }
    crop = cropping.find_crop(artwork.composition, wanted.slot) else continue
    picks.push(Pick { id, artwork, crop })
  }

  picks
}

spec fn are_largest_crops(picks: [Pick], subject: Subject, state: State, wanted: Wanted) -> Bool {
  are_sound = every choice in picks {
    is_sound(choice, state, wanted) and choice.artwork.subject == subject
  }

  are_sound and every id: Text, crop: Rect {
    if state.artwork.row(id) is some(other)
        and other.subject == subject
        and is_usable(other, crop, wanted) {
      any choice in picks { choice.id == id }
    }
  }
}

spec fn is_oldest_first(picks: [Pick]) -> Bool {
  every j in 0..picks.size {
    every i in 0..j { picks[i].id < picks[j].id }
  }
}
