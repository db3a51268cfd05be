// Chooses the artwork for a slot.
part ranking_lemmas

import time { Date }
import ./crop_rules { is_best_centered, is_valid_crop }
import ./cropping
import ./geometry { Dimensions, Rect, Slot }
import ./licensing { Country, is_licensed }
import ./state { Artwork, State }
import ./subjects { Subject }

pub data Wanted { subject: Subject, slot: Slot, country: Country, day: Date }

pub data Pick { id: Text, artwork: Artwork, crop: Rect }

spec fn is_usable(artwork: Artwork, crop: Rect, wanted: Wanted) -> Bool {
  is_licensed(artwork.licenses, wanted.country, wanted.day)
    and is_valid_crop(crop, artwork.composition, wanted.slot)
}

spec fn has_largest_crop(choice: Pick, slot: Slot) -> Bool {
  every other: Rect {
    if is_valid_crop(other, choice.artwork.composition, slot) {
      other.width <= choice.crop.width and other.height <= choice.crop.height
    }
  }
}

spec fn is_sound(choice: Pick, state: State, wanted: Wanted) -> Bool {
  state.artwork.row(choice.id) == choice.artwork
    and is_usable(choice.artwork, choice.crop, wanted)
    and has_largest_crop(choice, wanted.slot)
    and is_best_centered(choice.crop, choice.artwork.composition, wanted.slot)
}

// Whether the choice keeps a larger share of its image than `crop` does of the other, or the same
// share and is no older. The fractions are multiplied out, and a later upload has a greater id.
spec fn ranks_as_high(choice: Pick, id: Text, other: Artwork, crop: Rect) -> Bool {
  (ours, theirs) = (choice.artwork.composition.size, other.composition.size)
  our_share = (choice.crop.width * choice.crop.height) * (theirs.width * theirs.height)
  their_share = (crop.width * crop.height) * (ours.width * ours.height)
  our_share > their_share or (our_share == their_share and choice.id >= id)
}

// Whether this is any usable crop of any of the subject's own artwork.
spec fn competes(rival: Pick, subject: Subject, state: State, wanted: Wanted) -> Bool {
  state.artwork.row(rival.id) == rival.artwork
    and rival.artwork.subject == subject
    and is_usable(rival.artwork, rival.crop, wanted)
}

// Whether the share of its image that the choice keeps is at least this percentage of the rival's.
// The fractions are multiplied out, so that nothing is rounded.
spec fn share_reaches(choice: Pick, percent: Int, rival: Pick) -> Bool {
  (ours, theirs) = (choice.artwork.composition.size, rival.artwork.composition.size)
  our_share = (choice.crop.width * choice.crop.height) * (theirs.width * theirs.height)
  their_share = (rival.crop.width * rival.crop.height) * (ours.width * ours.height)
  100 * our_share >= percent * their_share
}

spec fn is_near_best(choice: Pick, state: State, wanted: Wanted) -> Bool {
  every rival: Pick {
    if competes(rival, choice.artwork.subject, state, wanted) { share_reaches(choice, 99, rival) }
  }
}

// The choice keeps at least 99% of the best share, and nothing newer does. A later upload has a
// greater id.
spec fn is_best_of_its_subject(choice: Pick, state: State, wanted: Wanted) -> Bool {
  is_near_best(choice, state, wanted) and every rival: Pick {
    if competes(rival, choice.artwork.subject, state, wanted)
        and is_near_best(rival, state, wanted) {
      rival.id <= choice.id
    }
  }
}

spec fn is_best_among(choice: Pick, candidates: [(Text, Artwork)], wanted: Wanted) -> Bool {
  every (id, other) in candidates {
    every crop: Rect {
      if is_usable(other, crop, wanted) { ranks_as_high(choice, id, other, crop) }
    }
  }
}

// Searches the episode's, the season's and the show's artwork in turn.
pub fn pick(state: State, wanted: Wanted) -> Pick? {
  claim if result is some(choice) {
    is_sound(choice, state, wanted) and choice.artwork.subject.includes(wanted.subject)
  }

  claim if result is some(choice) { is_best_of_its_subject(choice, state, wanted) }

  // If any stored artwork is usable, there's a pick, and it's at least as specific.
  claim every id: Text, crop: Rect {
    if state.artwork.row(id) is some(other)
        and other.subject.includes(wanted.subject)
        and is_usable(other, crop, wanted) {
      result is some(choice) and choice.artwork.subject.depth() >= other.subject.depth()
    }
  }

  var subject = wanted.subject
  loop {
    invariant subject.includes(wanted.subject)
    invariant every id: Text, crop: Rect {
      if state.artwork.row(id) is some(other)
          and other.subject.includes(wanted.subject)
          and is_usable(other, crop, wanted) {
        other.subject.depth() <= subject.depth()
      }
    }

    if best_of(state, subject, wanted) is some(choice) { return choice }
    subject = try subject.parent()
  }
}

// Of one subject's own artwork, returns the one that's cropped least, or the newest of those.
fn best_of(state: State, subject: Subject, wanted: Wanted) -> Pick? {
  claim if result is some(choice) {
    is_sound(choice, state, wanted) and choice.artwork.subject == subject
  }

  claim if result is some(choice) { is_best_of_its_subject(choice, state, wanted) }

  claim every id: Text, crop: Rect {
    if state.artwork.row(id) is some(other)
        and other.subject == subject
        and is_usable(other, crop, wanted) {
      result is not none
    }
  }

  best_among(state.artwork_of(subject), wanted)
}

fn best_among(candidates: [(Text, Artwork)], wanted: Wanted) -> Pick? {
  // The oldest comes first.
  proved require every j in 0..candidates.size {
    every i in 0..j { candidates[i].0 < candidates[j].0 }
  }

  claim if result is some(choice) { is_best_among(choice, candidates, wanted) }
  claim if result is some(choice) {
    candidates.has((choice.id, choice.artwork))
      and is_usable(choice.artwork, choice.crop, wanted)
      and has_largest_crop(choice, wanted.slot)
      and is_best_centered(choice.crop, choice.artwork.composition, wanted.slot)
  }

  claim if result is none {
    every candidate in candidates {
      every crop: Rect { not is_usable(candidate.1, crop, wanted) }
    }
  }

  var best: Pick? = none
  for done, (id, artwork) in candidates {
    invariant if best is none {
      every candidate in candidates[..done] {
        every crop: Rect { not is_usable(candidate.1, crop, wanted) }
      }
    }

    invariant if best is some(leader) {
      candidates[..done].has((leader.id, leader.artwork))
        and is_best_among(leader, candidates[..done], wanted)
    }

    if not licensing.allow(artwork.licenses, wanted.country, wanted.day) { continue }
    crop = cropping.find_crop(artwork.composition, wanted.slot) else continue
    choice = Pick { id, artwork, crop }
    if best is some(older) and older.keeps_more_than(choice) {
      proof outranks_every_crop(older, choice, wanted)
      continue
    }

    proof outranks_every_crop(choice, choice, wanted)
    prove if best is not none { is_best_among(choice, candidates[..done], wanted) } by {
      if best is some(older) { takes_the_lead(choice, older, candidates[..done], wanted) }
    }

    best = choice
  }

  best
}

// Compares the shares of their images that two crops keep.
fn Pick.keeps_more_than(self, other: Pick) -> Bool {
  @crop.area() * other.artwork.composition.size.area()
    > other.crop.area() * @artwork.composition.size.area()
}
