// The steps by which a pick and a forecast are known to agree. Each is proved to choose the image
// that `wins`, and only one of a subject's images can.
import ./cropping { find_crop }
import ./licensing { is_licensed }
import ./picking { Wanted }
import ./ranking { Share, reaches }
import ./state { State }
import ./subjects { Subject }

// The share that an image's crop keeps, if it's the subject's own, is licensed and has a crop.
pub spec fn usable_share(id: Text, subject: Subject, state: State, wanted: Wanted) -> Share? {
  artwork = try state.artwork.row(id)
  crop = try find_crop(artwork.composition, wanted.slot)
  if artwork.subject == subject and is_licensed(artwork.licenses, wanted.country, wanted.day) {
    Share(crop, artwork.composition.size)
  } else {
    none
  }
}

pub spec fn has_nothing_usable(subject: Subject, state: State, wanted: Wanted) -> Bool {
  every id: Text { usable_share(id, subject, state, wanted) is none }
}

pub spec fn is_finalist(id: Text, subject: Subject, state: State, wanted: Wanted) -> Bool {
  usable_share(id, subject, state, wanted) is some(share) and every other: Text {
    if usable_share(other, subject, state, wanted) is some(rival) { reaches(share, 99, rival) }
  }
}

// A step that restates the 99% rule in pick_rules.stet. That speaks of every valid crop, and this
// only of the one that `find_crop` gives, which is all that a survey knows.
pub spec fn wins(id: Text, subject: Subject, state: State, wanted: Wanted) -> Bool {
  is_finalist(id, subject, state, wanted) and every other: Text {
    if is_finalist(other, subject, state, wanted) { other <= id }
  }
}

// Ranking a list of all the usable images, oldest first, finds the one that wins.
pub proof fn best_listed_wins(
  at: Int,
  ids: [Text],
  shares: [Share],
  subject: Subject,
  state: State,
  wanted: Wanted,
) {
  require ids.size == shares.size
  require every i in 0..ids.size { usable_share(ids[i], subject, state, wanted) == shares[i] }
  require every id: Text {
    usable_share(id, subject, state, wanted) is none or ids.has(id)
  }

  require every j in 0..ids.size {
    every i in 0..j { ids[i] < ids[j] }
  }

  require ranking.is_best_among(at, shares)

  claim wins(ids[at], subject, state, wanted)
}
