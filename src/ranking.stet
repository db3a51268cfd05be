// Decides which of a subject's usable images wins, from how much of each its crop keeps. A pick
// and a forecast both rank in this way, and pick_rules.stet has the rule that it has to meet.
part ranking_lemmas

import ./geometry { Dimensions, Rect, max_side }

pub type Area = Int where 1 <= it <= max_side * max_side

// The fraction of an image that a crop keeps.
pub data Share { kept: Area, whole: Area }

pub fn Share.new(crop: Rect, image: Dimensions) -> Share {
  Share { kept: crop.area(), whole: image.area() }
}

// Returns the winner's position in `shares`, which are oldest first.
//
// Crops are whole pixels, so two sizes of one image seldom keep quite the same share. The best
// share has to be found first, or a run of images, each near the one before, could drift from it.
pub fn newest_near_best(shares: [Share]) -> Int? {
  claim if result is some(at) { is_best_among(at, shares) } else { shares.is_empty() }

  best = try largest(shares)
  shares.find_last_where(share => share.is_at_least(99, best))
}

fn largest(shares: [Share]) -> Share? {
  claim if result is some(best) {
    shares.has(best) and every rival in shares { reaches(best, 100, rival) }
  } else {
    shares.is_empty()
  }

  if shares.is_empty() { return none }
  var best = 0
  for at, share in shares {
    if share.is_at_least(100, shares[best]) { best = at }
  }

  shares[best]
}

// For the largest images, the products don't fit in an Int.
fn Share.is_at_least(self, percent: u8, other: Share) -> Bool {
  claim result == reaches(self, percent, other)

  100 * i128(@kept * other.whole) >= i128(percent) * i128(other.kept * @whole)
}
