// Chooses the artwork for a slot.
import time { Date }
import ./crop_rules { is_valid_crop }
import ./cropping
import ./geometry { Dimensions, Rect, Slot }
import ./licensing { Country, is_licensed }
import ./state { Artwork, State }
import ./subjects { Subject }

pub data Wanted { subject: Subject, slot: Slot, country: Country, day: Date }

pub data Pick { id: Text, artwork: Artwork, crop: Rect }

spec fn is_usable(artwork: Artwork, crop: Rect, wanted: Wanted) -> Bool {
  is_licensed(artwork.licenses, wanted.country, wanted.day)
    and is_valid_crop(crop, artwork.composition, wanted.slot)
}

spec fn has_largest_crop(choice: Pick, slot: Slot) -> Bool {
  every other: Rect {
    if is_valid_crop(other, choice.artwork.composition, slot) {
      other.width <= choice.crop.width and other.height <= choice.crop.height
    }
  }
}

spec fn is_sound(choice: Pick, state: State, wanted: Wanted) -> Bool {
  state.artwork.row(choice.id) == choice.artwork
    and is_usable(choice.artwork, choice.crop, wanted)
    and has_largest_crop(choice, wanted.slot)
}

// Searches the episode's, the season's and the show's artwork in turn.
pub fn pick(state: State, wanted: Wanted) -> Pick? {
  claim if result is some(choice) {
    is_sound(choice, state, wanted) and choice.artwork.subject.includes(wanted.subject)
  }

  // If any stored artwork is usable, there's a pick, and it's at least as specific.
  claim every id: Text, crop: Rect {
    if state.artwork.row(id) is some(other)
        and other.subject.includes(wanted.subject)
        and is_usable(other, crop, wanted) {
      result is some(choice) and choice.artwork.subject.depth() >= other.subject.depth()
    }
  }

  var subject = wanted.subject
  loop {
    invariant subject.includes(wanted.subject)
    invariant every id: Text, crop: Rect {
      if state.artwork.row(id) is some(other)
          and other.subject.includes(wanted.subject)
          and is_usable(other, crop, wanted) {
        other.subject.depth() <= subject.depth()
      }
    }

    if best_of(state, subject, wanted) is some(choice) { return choice }
    subject = try subject.parent()
  }
}

// Of one subject's own artwork, returns the one that's cropped least, or the newest of those.
fn best_of(state: State, subject: Subject, wanted: Wanted) -> Pick? {
  claim if result is some(choice) {
    is_sound(choice, state, wanted) and choice.artwork.subject == subject
  }

  claim every id: Text, crop: Rect {
    if state.artwork.row(id) is some(other)
        and other.subject == subject
        and is_usable(other, crop, wanted) {
      result is not none
    }
  }

  best_among(state.artwork_of(subject), wanted)
}

fn best_among(candidates: [(Text, Artwork)], wanted: Wanted) -> Pick? {
  claim if result is some(choice) {
    candidates.has((choice.id, choice.artwork))
      and is_usable(choice.artwork, choice.crop, wanted)
      and has_largest_crop(choice, wanted.slot)
  }

  claim if result is none {
    every candidate in candidates {
      every crop: Rect { not is_usable(candidate.1, crop, wanted) }
    }
  }

  var best: Pick? = none
  for done, (id, artwork) in candidates {
    invariant if best is none {
      every candidate in candidates[..done] {
        every crop: Rect { not is_usable(candidate.1, crop, wanted) }
      }
    }

    if not licensing.allow(artwork.licenses, wanted.country, wanted.day) { continue }
    crop = cropping.find_crop(artwork.composition, wanted.slot) else continue
    choice = Pick { id, artwork, crop }
    if best is some(older) and older.keeps_more_than(choice) { continue }
    best = choice
  }

  best
}

// Compares the shares of their images that two crops keep.
fn Pick.keeps_more_than(self, other: Pick) -> Bool {
  @crop.area() * other.artwork.composition.size.area()
    > other.crop.area() * @artwork.composition.size.area()
}
