// The steps that show that it's enough to compare each image's largest crop with the best of them.
part of picking

// A smaller crop of an image keeps a smaller share, so it can't change which image wins.
proof fn largest_crops_decide(choice: Pick, picks: [Pick], state: State, wanted: Wanted) {
  require are_largest_crops(picks, choice.artwork.subject, state, wanted)
  require is_best_among(choice, picks)

  claim is_best_of_its_subject(choice, state, wanted)

  prove every rival: Pick {
    if competes(rival, choice.artwork.subject, state, wanted) {
      share_reaches(choice, 99, rival)
        and (rival.id <= choice.id or not is_near_best(rival, state, wanted))
    }
  } by {
    if picks.first_where(it => it.id == rival.id) is some(largest) {
      smaller_keeps_less(largest, rival, wanted)
      shares_are_ordered(choice, 99, largest, rival)
      prove if is_near_best(rival, state, wanted) { is_near_best_among(largest, picks) } by {
        prove every other in picks { share_reaches(largest, 99, other) } by {
          larger_reaches_too(largest, rival, other)
        }
      }
    }
  }
}

proof fn smaller_keeps_less(largest: Pick, smaller: Pick, wanted: Wanted) {
  require largest.artwork == smaller.artwork
  require has_largest_crop(largest, wanted.slot)
    and is_usable(smaller.artwork, smaller.crop, wanted)

  claim share_reaches(largest, 100, smaller)
}

proof fn larger_reaches_too(first: Pick, second: Pick, third: Pick) {
  require share_reaches(first, 100, second) and share_reaches(second, 99, third)

  claim share_reaches(first, 99, third)

  fractions_are_ordered(
    100 * first.crop.area(),
    first.artwork.composition.size.area(),
    100 * second.crop.area(),
    second.artwork.composition.size.area(),
    99 * third.crop.area(),
    third.artwork.composition.size.area(),
  )
}

proof fn the_best_decides(best: Pick, picks: [Pick]) {
  require picks.has(best) and every rival in picks { share_reaches(best, 100, rival) }

  claim every choice in picks {
    share_reaches(choice, 99, best) == is_near_best_among(choice, picks)
  } by {
    if share_reaches(choice, 99, best) { reaches_all(choice, 99, best, picks) }
  }
}

// What reaches some percentage of the best share reaches as much of every other.
proof fn reaches_all(choice: Pick, percent: u8, best: Pick, picks: [Pick]) {
  require share_reaches(choice, percent, best)
  require every rival in picks { share_reaches(best, 100, rival) }

  claim every rival in picks { share_reaches(choice, percent, rival) } by {
    shares_are_ordered(choice, percent, best, rival)
  }
}

proof fn shares_are_ordered(first: Pick, percent: u8, second: Pick, third: Pick) {
  require share_reaches(first, percent, second) and share_reaches(second, 100, third)

  claim share_reaches(first, percent, third)

  fractions_are_ordered(
    100 * first.crop.area(),
    first.artwork.composition.size.area(),
    percent * second.crop.area(),
    second.artwork.composition.size.area(),
    percent * third.crop.area(),
    third.artwork.composition.size.area(),
  )
}

// If a/b >= c/d >= e/f, then a/b >= e/f.
proof fn fractions_are_ordered(a: Int, b: Int, c: Int, d: Int, e: Int, f: Int) {
  require b > 0 and d > 0 and f > 0
  require a * d >= c * b and c * f >= e * d

  claim a * f >= e * b
}
