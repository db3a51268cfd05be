// The steps that show that the best artwork so far stays ahead of all that came before it.
part of picking

// What ranks as high as an image's largest crop does so for all of its crops.
proof fn outranks_every_crop(choice: Pick, rival: Pick, wanted: Wanted) {
  require has_largest_crop(rival, wanted.slot)
  require ranks_as_high(choice, rival.id, rival.artwork, rival.crop)

  claim every crop: Rect {
    if is_usable(rival.artwork, crop, wanted) {
      ranks_as_high(choice, rival.id, rival.artwork, crop)
    }
  }
}

// What ranks as high as the best so far does so for all that came before.
proof fn takes_the_lead(choice: Pick, leader: Pick, earlier: [(Text, Artwork)], wanted: Wanted) {
  require is_best_among(leader, earlier, wanted)
  require ranks_as_high(choice, leader.id, leader.artwork, leader.crop)

  claim is_best_among(choice, earlier, wanted)

  prove every (id, other) in earlier {
    every crop: Rect {
      if is_usable(other, crop, wanted) { ranks_as_high(choice, id, other, crop) }
    }
  } by {
    ranking_is_transitive(choice, leader, id, other, crop)
  }
}

proof fn ranking_is_transitive(first: Pick, second: Pick, id: Text, other: Artwork, crop: Rect) {
  require ranks_as_high(first, second.id, second.artwork, second.crop)
  require ranks_as_high(second, id, other, crop)

  claim ranks_as_high(first, id, other, crop)

  (a, b, c) =
    (first.artwork.composition.size, second.artwork.composition.size, other.composition.size)
  fractions_are_ordered(
    first.crop.width * first.crop.height,
    a.width * a.height,
    second.crop.width * second.crop.height,
    b.width * b.height,
    crop.width * crop.height,
    c.width * c.height,
  )
}

// If a/b >= c/d >= e/f, then a/b >= e/f, and those are equal only if all three are.
proof fn fractions_are_ordered(a: Int, b: Int, c: Int, d: Int, e: Int, f: Int) {
  require b > 0 and d > 0 and f > 0
  require a * d >= c * b and c * f >= e * d

  claim a * f >= e * b
  claim if a * f == e * b { a * d == c * b and c * f == e * d }
}
