// The steps of the proofs that only concern shares.
part of ranking

// Whether the share is at least this percentage of the rival. The fractions are multiplied out, so
// that nothing is rounded.
pub spec fn reaches(share: Share, percent: Int, rival: Share) -> Bool {
  100 * (share.kept * rival.whole) >= percent * (rival.kept * share.whole)
}

pub spec fn is_near_best_among(share: Share, shares: [Share]) -> Bool {
  every rival in shares { reaches(share, 99, rival) }
}

// A step toward the 99% rule in pick_rules.stet, which restates it for a list that's oldest first.
pub spec fn is_best_among(at: Int, shares: [Share]) -> Bool {
  0 <= at < shares.size
    and is_near_best_among(shares[at], shares)
    and every newer in at + 1..shares.size { not is_near_best_among(shares[newer], shares) }
}

pub proof fn shares_are_ordered(first: Share, percent: u8, second: Share, third: Share) {
  require reaches(first, percent, second) and reaches(second, 100, third)

  claim reaches(first, percent, third)
}

pub proof fn larger_reaches_too(first: Share, second: Share, third: Share) {
  require reaches(first, 100, second) and reaches(second, 99, third)

  claim reaches(first, 99, third)
}
