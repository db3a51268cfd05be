// The steps that lead from a survey's lists and positions to the stored artwork.
part of surveys

spec fn Image.share(self, slot_at: Int) -> Share? { Share(try @fits.get(slot_at)?.crop(), @size) }

spec fn are_contenders(field: [Contender], images: [Image], slot_at: Int) -> Bool {
  have_crops = every it in field {
    it.image < images.size and images[it.image].share(slot_at) == it.share
  }

  are_all = every at in 0..images.size {
    images[at].share(slot_at) is none or any it in field { it.image == at }
  }

  have_crops and are_all and is_oldest_first(field)
}

spec fn is_oldest_first(field: [Contender]) -> Bool {
  every j in 0..field.size {
    every i in 0..j { field[i].image < field[j].image }
  }
}

spec fn is_marked(licensed: [Calendar], image: Int, day_at: Int) -> Bool {
  0 <= image < licensed.size and 0 <= day_at < licensed[image].size and licensed[image][day_at]
}

spec fn are_changes(changes: [Bool], licensed: [Calendar]) -> Bool {
  every day_at in 0..changes.size {
    changes[day_at] or every image in 0..licensed.size {
      is_marked(licensed, image, day_at) == is_marked(licensed, image, day_at - 1)
    }
  }
}

spec fn is_near_best_on(
  it: Contender,
  day_at: Int,
  field: [Contender],
  licensed: [Calendar],
) -> Bool {
  is_marked(licensed, it.image, day_at) and every rival in field {
    if is_marked(licensed, rival.image, day_at) { ranking.reaches(it.share, 99, rival.share) }
  }
}

// A step toward the 99% rule in pick_rules.stet, which restates it for one day of a survey.
spec fn is_ranked_first(
  winner: u16?,
  day_at: Int,
  field: [Contender],
  licensed: [Calendar],
) -> Bool {
  image = winner else return every it in field { not is_marked(licensed, it.image, day_at) }
  is_near = any it in field {
    it.image == image and is_near_best_on(it, day_at, field, licensed)
  }

  is_near and every it in field {
    it.image <= image or not is_near_best_on(it, day_at, field, licensed)
  }
}

spec fn are_calendars(
  licensed: [Calendar],
  images: [Image],
  state: State,
  country: Country,
  days: Days,
) -> Bool {
  licensed.size == images.size and every at in 0..images.size {
    state.artwork.row(images[at].id) is some(artwork)
      and is_calendar(licensed[at], artwork.licenses, country, days)
  }
}

spec fn are_usable_shares(
  images: [Image],
  slot_at: Int,
  licensed: [Calendar],
  day_at: Int,
  subject: Subject,
  state: State,
  wanted: Wanted,
) -> Bool {
  every at, image in images {
    usable_share(image.id, subject, state, wanted)
      == if is_marked(licensed, at, day_at) { image.share(slot_at) } else { none }
  }
}

proof fn ranked_days_are_winners(
  winners: [Winners],
  by_slot: [List<Contender>],
  licensed: [Calendar],
  found: Survey,
  state: State,
  slots: [Slot],
  country: Country,
  days: Days,
) {
  require are_images_of(found.images, found.subject, state, slots)
  require are_calendars(licensed, found.images, state, country, days)
  require winners.size == slots.size and by_slot.size == slots.size
  require every slot_at, field in by_slot { are_contenders(field, found.images, slot_at) }
  require every slot_at, daily in winners {
    daily.size == days.count() and every day_at, winner in daily {
      is_ranked_first(winner, day_at, by_slot[slot_at], licensed)
    }
  }

  claim every slot_at, daily in winners {
    are_winners(daily, found.images, found.subject, state, slots[slot_at], country, days)
  } by {
    prove every wanted: Wanted {
      if wanted.slot == slots[slot_at]
          and wanted.country == country
          and 0 <= days.position(wanted.day) < daily.size {
        is_winner(daily[days.position(wanted.day)], found.images, found.subject, state, wanted)
      }
    } by {
      day_at = days.position(wanted.day)
      first_ranked_wins(
        daily[day_at],
        day_at,
        by_slot[slot_at],
        licensed,
        found,
        slot_at,
        state,
        wanted,
      )
    }
  }
}

proof fn first_ranked_wins(
  winner: u16?,
  day_at: Int,
  field: [Contender],
  licensed: [Calendar],
  found: Survey,
  slot_at: Int,
  state: State,
  wanted: Wanted,
) {
  require are_all_in_order(found.images, found.subject, state)
  require are_contenders(field, found.images, slot_at)
    and is_ranked_first(winner, day_at, field, licensed)
  require are_usable_shares(found.images, slot_at, licensed, day_at, found.subject, state, wanted)

  claim is_winner(winner, found.images, found.subject, state, wanted)

  prove every id: Text {
    if winner_lemmas.is_finalist(id, found.subject, state, wanted) {
      winner is some(image) and id <= found.images[image].id
    }
  } by {
    if found.images.find_where(image => image.id == id) is some(at)
        and field.first_where(it => it.image == at) is some(finalist) {
      prove every rival in field {
        if is_marked(licensed, rival.image, day_at) {
          ranking.reaches(finalist.share, 99, rival.share)
        }
      }
    }
  }
}
