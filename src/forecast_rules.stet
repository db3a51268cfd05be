// What makes a forecast's row right. These definitions know nothing of how it's worked out.
part of forecasting

spec fn is_same_picture(picture: Picture?, picked: Pick?, slot: Slot, zoom: Zoom) -> Bool {
  match (picture, picked) {
    (none, none) => true
    (some(ours), some(theirs)) => ours.id == theirs.id
      and ours.crop == cropping.zoom_in(theirs.crop, zoom, theirs.artwork.composition, slot)
      and ours.source.depth() == theirs.artwork.subject.depth()
    else => false
  }
}

spec fn is_picked(picture: Picture?, state: State, wanted: Wanted, zoom: Zoom) -> Bool {
  if picking.pick(state, wanted) returns picked {
    is_same_picture(picture, picked, wanted.slot, zoom)
  }
}

// Whether a pick for the page would prefer this subject's artwork to the picture.
spec fn comes_before(subject: Subject, picture: Picture?, page: Subject) -> Bool {
  subject.includes(page) and subject.depth() > (picture?.source.depth() else -1)
}

// The period passes over just the images that come before its picture, each for a true reason.
spec fn is_explained(period: Period, state: State, wanted: Wanted) -> Bool {
  are_true = every entry in period.passed_over {
    state.artwork.row(entry.id) is some(artwork)
      and comes_before(artwork.subject, period.picture, wanted.subject)
      and is_first_reason(entry.reason, artwork.composition, wanted.slot)
      and not (entry.reason is :not_licensed
        and is_licensed(artwork.licenses, wanted.country, wanted.day))
  }

  are_true and every id: Text {
    if state.artwork.row(id) is some(artwork)
        and comes_before(artwork.subject, period.picture, wanted.subject) {
      any entry in period.passed_over { entry.id == id }
    }
  }
}

spec fn is_true_on(period: Period, state: State, wanted: Wanted, zoom: Zoom) -> Bool {
  is_picked(period.picture, state, wanted, zoom) and is_explained(period, state, wanted)
}

spec fn is_true_throughout(
  period: Period,
  state: State,
  subject: Subject,
  asked: AskedSlot,
  country: Country,
) -> Bool {
  opaque
  every day: Date {
    if period.from.day_number() <= day.day_number() <= period.through.day_number() {
      is_true_on(period, state, Wanted { subject, slot: asked.slot, country, day }, asked.zoom)
    }
  }
}

spec fn cover_in_order(periods: [Period], days: Days) -> Bool {
  periods.size > 0
    and days.position(periods[0].from) == 0
    and days.position(periods[periods.size - 1].through) == days.count() - 1
    and every at, period in periods {
      period.from.day_number() <= period.through.day_number()
        and (at == 0 or period.from.day_number() == periods[at - 1].through.day_number() + 1)
    }
}

spec fn is_right(row: Row, state: State, question: Question) -> Bool {
  opaque
  cover_in_order(row.periods, question.days) and any asked in question.slots {
    asked.name == row.slot and every period in row.periods {
      is_true_throughout(period, state, question.subject_of(row.page), asked, row.country)
    }
  }
}
