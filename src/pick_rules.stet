// What makes a pick right. `pick` is proved against these definitions, so they deliberately share
// none of its ranking.
part of picking

spec fn is_usable(artwork: Artwork, crop: Rect, wanted: Wanted) -> Bool {
  is_licensed(artwork.licenses, wanted.country, wanted.day)
    and is_valid_crop(crop, artwork.composition, wanted.slot)
}

spec fn has_largest_crop(choice: Pick, slot: Slot) -> Bool {
  every other: Rect {
    if is_valid_crop(other, choice.artwork.composition, slot) {
      other.width <= choice.crop.width and other.height <= choice.crop.height
    }
  }
}

// The choice is stored and usable, and has its image's largest crop, centered as well as it can be.
spec fn is_sound(choice: Pick, state: State, wanted: Wanted) -> Bool {
  state.artwork.row(choice.id) == choice.artwork
    and is_usable(choice.artwork, choice.crop, wanted)
    and cropping.find_crop(choice.artwork.composition, wanted.slot) == choice.crop
    and has_largest_crop(choice, wanted.slot)
    and is_best_centered(choice.crop, choice.artwork.composition, wanted.slot)
}

// If any artwork of the episode, its season or its show is usable, there's a pick, and it's at
// least as specific.
spec fn overlooks_nothing(picked: Pick?, state: State, wanted: Wanted) -> Bool {
  every id: Text, crop: Rect {
    if state.artwork.row(id) is some(other)
        and other.subject.includes(wanted.subject)
        and is_usable(other, crop, wanted) {
      picked is some(choice) and choice.artwork.subject.depth() >= other.subject.depth()
    }
  }
}

// This is the 99% rule: the choice keeps at least 99% of the best share, and nothing newer does. A
// later upload has a greater id. Any other wording of the rule is only a step of a proof.
spec fn is_best_of_its_subject(choice: Pick, state: State, wanted: Wanted) -> Bool {
  is_near_best(choice, state, wanted) and every rival: Pick {
    if competes(rival, choice.artwork.subject, state, wanted)
        and is_near_best(rival, state, wanted) {
      rival.id <= choice.id
    }
  }
}

spec fn is_near_best(choice: Pick, state: State, wanted: Wanted) -> Bool {
  every rival: Pick {
    if competes(rival, choice.artwork.subject, state, wanted) { share_reaches(choice, 99, rival) }
  }
}

// Whether this is any usable crop of any of the subject's own artwork.
spec fn competes(rival: Pick, subject: Subject, state: State, wanted: Wanted) -> Bool {
  state.artwork.row(rival.id) == rival.artwork
    and rival.artwork.subject == subject
    and is_usable(rival.artwork, rival.crop, wanted)
}

// Whether the share of its image that the choice keeps is at least this percentage of the rival's.
// The fractions are multiplied out, so that nothing is rounded.
spec fn share_reaches(choice: Pick, percent: Int, rival: Pick) -> Bool {
  (ours, theirs) = (choice.artwork.composition.size, rival.artwork.composition.size)
  our_share = (choice.crop.width * choice.crop.height) * (theirs.width * theirs.height)
  their_share = (rival.crop.width * rival.crop.height) * (ours.width * ours.height)
  100 * our_share >= percent * their_share
}
