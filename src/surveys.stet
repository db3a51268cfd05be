// Works out which of one subject's own images wins in each country and slot, on each day.
//
// A crop depends only on the slot, and a license only on the country and the day. So each is worked
// out once, and only the ranking is done for every combination.
import ./calendars { Calendar, Days }
import ./fitting { Fit }
import ./geometry { Dimensions, Slot }
import ./licensing { Country }
import ./ranking { Share }
import ./state { State }
import ./subjects { Subject }

// `fits` has an item for each slot.
pub data Image { id: Text, size: Dimensions, fits: List<Fit> }

// The winner's position among the images, for each day. A forecast may hold millions of these
// positions, so they're narrow.
pub type Winners = List<u16?>

pub data Survey {
  subject: Subject,
  images: List<Image>,           // Oldest first.
  winners: List<List<Winners>>,  // By country, and then by slot.
}

pub fn survey(
  state: State,
  subject: Subject,
  slots: [Slot],
  countries: [Country],
  days: Days,
) -> Survey {
  stored = state.artwork_of(subject)
  images = stored.map(((id, artwork)) => Image {
    id,
    size: artwork.composition.size,
    fits: slots.map(slot => fitting.fit(artwork.composition, slot)),
  })

  by_slot = List.filled_by(slots.size, slot => contenders(images, slot))
  by_image = stored.map(((_, artwork)) => calendars.by_country(artwork.licenses, countries, days))
  winners = countries.map(country => {
    licensed: List<Calendar> = by_image.map(by_country => by_country[country])
    changes = days_of_change(licensed, days)
    by_slot.map(field => daily_winners(field, licensed, changes))
  })

  Survey { subject, images, winners }
}

// An image that has a crop for some slot.
data Contender { image: u16, share: Share }

fn contenders(images: [Image], slot: Size) -> List<Contender> {
  var found = List<Contender>()
  for at, image in images {
    crop = image.fits[slot].crop else continue
    found.push(Contender { image: u16(at), share: Share(crop, image.size) })
  }

  found
}

// Marks the first day, and each on which some image gains or loses its license.
fn days_of_change(licensed: [Calendar], days: Days) -> List<Bool> {
  List.filled_by(days.count(), day => {
    day == 0 or licensed.any(calendar => calendar[day] != calendar[day - 1])
  })
}

fn daily_winners(field: [Contender], licensed: [Calendar], changes: [Bool]) -> Winners {
  var winners = Winners()
  for day, has_changed in changes {
    winners.push(if has_changed { winner_on(day, field, licensed) } else { winners[day - 1] })
  }

  winners
}

fn winner_on(day: Size, field: [Contender], licensed: [Calendar]) -> u16? {
  usable = field.filter(contender => licensed[contender.image][day])
  at = try ranking.newest_near_best(usable.map(contender => contender.share))
  usable[at].image
}
