// The steps that show that it's enough to compare each image's largest crop with the best of them.
part of picking

spec fn are_largest_crops(picks: [Pick], subject: Subject, state: State, wanted: Wanted) -> Bool {
  are_sound = every choice in picks {
    is_sound(choice, state, wanted) and choice.artwork.subject == subject
  }

  are_sound and every id: Text, crop: Rect {
    if state.artwork.row(id) is some(other)
        and other.subject == subject
        and is_usable(other, crop, wanted) {
      any choice in picks { choice.id == id }
    }
  }
}

spec fn is_oldest_first(picks: [Pick]) -> Bool {
  every j in 0..picks.size {
    every i in 0..j { picks[i].id < picks[j].id }
  }
}

// A smaller crop of an image keeps a smaller share, so it can't change which image wins.
proof fn largest_crops_decide(
  at: Int,
  picks: [Pick],
  shares: [Share],
  subject: Subject,
  state: State,
  wanted: Wanted,
) {
  require are_largest_crops(picks, subject, state, wanted) and is_oldest_first(picks)
  require shares.size == picks.size and every i in 0..picks.size { shares[i] == picks[i].share() }
  require is_best_among(at, shares)

  claim is_best_of_its_subject(picks[at], state, wanted)

  choice = picks[at]
  prove every rival: Pick {
    if competes(rival, subject, state, wanted) {
      share_reaches(choice, 99, rival)
        and (rival.id <= choice.id or not is_near_best(rival, state, wanted))
    }
  } by {
    if picks.find_where(it => it.id == rival.id) is some(largest) {
      smaller_keeps_less(picks[largest], rival, wanted)
      ranking.shares_are_ordered(shares[at], 99, shares[largest], rival.share())
      prove if is_near_best(rival, state, wanted) {
        is_near_best_among(shares[largest], shares)
      } by {
        prove every other in 0..picks.size { reaches(shares[largest], 99, shares[other]) } by {
          shares_agree(rival, 99, picks[other])
          ranking.larger_reaches_too(shares[largest], rival.share(), shares[other])
        }
      }
    }
  }
}

proof fn shares_agree(choice: Pick, percent: u8, rival: Pick) {
  claim share_reaches(choice, percent, rival) == reaches(choice.share(), percent, rival.share())
}

proof fn smaller_keeps_less(largest: Pick, smaller: Pick, wanted: Wanted) {
  require largest.artwork == smaller.artwork
  require has_largest_crop(largest, wanted.slot)
    and is_usable(smaller.artwork, smaller.crop, wanted)

  claim reaches(largest.share(), 100, smaller.share())

  // The proof is much slower without this step.
  prove smaller.crop.area() <= largest.crop.area()
}
