// Works out which of one subject's own images wins in each country and slot, on each day.
//
// A crop depends only on the slot, and a license only on the country and the day. So each is worked
// out once, and only the ranking is done for every combination.
part survey_lemmas

import ./calendars { Calendar, Days, is_calendar }
import ./fitting { Fit, is_fit }
import ./geometry { Composition, Dimensions, Slot }
import ./licensing { Country }
import ./picking { Wanted }
import ./ranking { Share }
import ./state { Artwork, State }
import ./subjects { Subject }
import ./winner_lemmas { has_nothing_usable, wins, usable_share }

// `fits` has an item for each slot.
pub data Image { id: Text, size: Dimensions, fits: List<Fit> }

// The winner's position among the images, for each day. A forecast may hold millions of these
// positions, so they're narrow.
pub type Winners = List<u16?>

pub data Survey {
  subject: Subject,
  images: List<Image>,           // Oldest first.
  winners: List<List<Winners>>,  // By country, and then by slot.
  compositions: Compositions = Map(),
}

// What it takes to zoom each image that ever wins, by its id. Keeping the other images' too would
// double the memory that the largest forecast needs.
pub type Compositions = Map<Text, Composition>

pub spec fn are_stored(compositions: Compositions, state: State) -> Bool {
  every id, composition in compositions { state.artwork.row(id)?.composition == composition }
}

// These are all of the subject's own images, oldest first, each fitted to every slot.
pub spec fn are_images_of(images: [Image], subject: Subject, state: State, slots: [Slot]) -> Bool {
  are_all_in_order(images, subject, state) and every image in images {
    is_fitted(image, state, slots) and state.artwork.row(image.id)?.subject == subject
  }
}

pub spec fn is_fitted(image: Image, state: State, slots: [Slot]) -> Bool {
  state.artwork.row(image.id) is some(artwork)
    and image.size == artwork.composition.size
    and image.fits.size == slots.size
    and every slot_at in 0..slots.size {
      is_fit(image.fits[slot_at], artwork.composition, slots[slot_at])
    }
}

spec fn are_all_in_order(images: [Image], subject: Subject, state: State) -> Bool {
  are_all = every id: Text {
    if state.artwork.row(id) is some(artwork) and artwork.subject == subject {
      any image in images { image.id == id }
    }
  }

  are_all and every j in 0..images.size {
    every i in 0..j { images[i].id < images[j].id }
  }
}

pub spec fn is_winner(
  winner: u16?,
  images: [Image],
  subject: Subject,
  state: State,
  wanted: Wanted,
) -> Bool {
  at = winner else return has_nothing_usable(subject, state, wanted)
  at < images.size and wins(images[at].id, subject, state, wanted)
}

pub spec fn is_accurate(
  found: Survey,
  state: State,
  slots: [Slot],
  countries: [Country],
  days: Days,
) -> Bool {
  are_images_of(found.images, found.subject, state, slots)
    and are_stored(found.compositions, state)
    and found.winners.size == countries.size
    and every country_at in 0..countries.size {
      found.winners[country_at].size == slots.size and every slot_at in 0..slots.size {
        are_winners(
          found.winners[country_at][slot_at],
          found.images,
          found.subject,
          state,
          slots[slot_at],
          countries[country_at],
          days,
        )
      }
    }
}

pub spec fn are_winners(
  winners: [u16?],
  images: [Image],
  subject: Subject,
  state: State,
  slot: Slot,
  country: Country,
  days: Days,
) -> Bool {
  winners.size == days.count() and every wanted: Wanted {
    if wanted.slot == slot
        and wanted.country == country
        and 0 <= days.position(wanted.day) < winners.size {
      is_winner(winners[days.position(wanted.day)], images, subject, state, wanted)
    }
  }
}

pub fn survey(
  state: State,
  subject: Subject,
  slots: [Slot],
  countries: [Country],
  days: Days,
) -> Survey {
  claim result.subject == subject and is_accurate(result, state, slots, countries, days)

  stored = state.artwork_of(subject)
  images = stored.map(((id, artwork)) => Image {
    id,
    size: artwork.composition.size,
    fits: slots.map(slot => fitting.fit(artwork.composition, slot)),
  })

  prove are_images_of(images, subject, state, slots)
  by_slot = List.filled_by(slots.size, slot_at => contenders(images, slot_at))
  by_image = stored.map(((_, artwork)) => calendars.by_country(artwork.licenses, countries, days))
  var found = Survey { subject, images, winners: [] }
  for done, country in countries {
    invariant is_accurate(found, state, slots, countries[..done], days)

    licensed: List<Calendar> = by_image.map(by_country => by_country[country])
    changes = days_of_change(licensed, days)
    winners = by_slot.map(field => daily_winners(field, licensed, changes))
    proof ranked_days_are_winners(winners, by_slot, licensed, found, state, slots, country, days)
    keep_compositions(edit found.compositions, winners, changes, stored)
    found.winners.push(winners)
  }

  found
}

// An image can only begin to win on a day of change.
fn keep_compositions(
  edit kept: Compositions,
  winners: [Winners],
  changes: [Bool],
  stored: [(Text, Artwork)],
) {
  claim every id, composition in kept {
    (old kept).get(id) == composition
      or any row in stored { row.0 == id and row.1.composition == composition }
  }

  for day_at, has_changed in changes {
    if not has_changed { continue }
    for daily in winners {
      (id, artwork) = stored[daily[day_at] else continue]
      if not kept.has(id) { kept[id] = artwork.composition }
    }
  }
}

// An image that has a crop for some slot.
data Contender { image: u16, share: Share }

fn contenders(images: [Image], slot_at: Size) -> List<Contender> {
  claim are_contenders(result, images, slot_at)

  var found = List<Contender>()
  for at, image in images {
    crop = image.fits[slot_at].crop() else continue
    found.push(Contender { image: u16(at), share: Share(crop, image.size) })
  }

  found
}

// Marks the first day, and each on which some image gains or loses its license.
fn days_of_change(licensed: [Calendar], days: Days) -> List<Bool> {
  claim result.size == days.count() and are_changes(result, licensed)

  List.filled_by(days.count(), day_at => {
    day_at == 0 or licensed.any(calendar => calendar[day_at] != calendar[day_at - 1])
  })
}

fn daily_winners(field: [Contender], licensed: [Calendar], changes: [Bool]) -> Winners {
  proved require is_oldest_first(field) and are_changes(changes, licensed)

  claim result.size == changes.size
  claim every day_at in 0..result.size { is_ranked_first(result[day_at], day_at, field, licensed) }

  var winners = Winners()
  for day_at, has_changed in changes {
    // A day with no change has the same licensed images as the day before, and so the same winner.
    invariant winners.size == day_at
      and every earlier in 0..day_at { is_ranked_first(winners[earlier], earlier, field, licensed) }

    winners.push(if has_changed { winner_on(day_at, field, licensed) } else { winners[day_at - 1] })
  }

  winners
}

fn winner_on(day_at: Size, field: [Contender], licensed: [Calendar]) -> u16? {
  proved require is_oldest_first(field)

  claim is_ranked_first(result, day_at, field, licensed)

  usable = field.filter(contender => licensed[contender.image][day_at])
  at = try ranking.newest_near_best(usable.map(contender => contender.share))
  usable[at].image
}
