// Decides which of a subject's usable images wins, from how much of each its crop keeps.
import ./geometry { Dimensions, Rect, max_side }

pub type Area = Int where 1 <= it <= max_side * max_side

// The fraction of an image that a crop keeps.
pub data Share { kept: Area, whole: Area }

pub fn Share.new(crop: Rect, image: Dimensions) -> Share {
  Share { kept: crop.area(), whole: image.area() }
}

// Whether the share is at least this percentage of the rival. The fractions are multiplied out, so
// that nothing is rounded.
pub spec fn reaches(share: Share, percent: Int, rival: Share) -> Bool {
  100 * (share.kept * rival.whole) >= percent * (rival.kept * share.whole)
}

pub spec fn is_near_best_among(share: Share, shares: [Share]) -> Bool {
  every rival in shares { reaches(share, 99, rival) }
}

pub spec fn is_best_among(at: Int, shares: [Share]) -> Bool {
  0 <= at < shares.size
    and is_near_best_among(shares[at], shares)
    and every newer in at + 1..shares.size { not is_near_best_among(shares[newer], shares) }
}

// Returns the winner's position in `shares`, which are oldest first.
//
// Crops are whole pixels, so two sizes of one image seldom keep quite the same share. The best
// share has to be found first, or a run of images, each near the one before, could drift from it.
pub fn newest_near_best(shares: [Share]) -> Int? {
  claim if result is some(at) { is_best_among(at, shares) } else { shares.is_empty() }

  best = try largest(shares)
  shares.find_last_where(share => share.is_at_least(99, best))
}

fn largest(shares: [Share]) -> Share? {
  claim if result is some(best) {
    shares.has(best) and every rival in shares { reaches(best, 100, rival) }
  } else {
    shares.is_empty()
  }

  if shares.is_empty() { return none }
  var best = 0
  for at, share in shares {
    if share.is_at_least(100, shares[best]) { best = at }
  }

  shares[best]
}

// For the largest images, the products don't fit in an Int.
fn Share.is_at_least(self, percent: u8, other: Share) -> Bool {
  claim result == reaches(self, percent, other)

  100 * i128(@kept * other.whole) >= i128(percent) * i128(other.kept * @whole)
}

pub proof fn shares_are_ordered(first: Share, percent: u8, second: Share, third: Share) {
  require reaches(first, percent, second) and reaches(second, 100, third)

  claim reaches(first, percent, third)
}

pub proof fn larger_reaches_too(first: Share, second: Share, third: Share) {
  require reaches(first, 100, second) and reaches(second, 99, third)

  claim reaches(first, 99, third)
}
