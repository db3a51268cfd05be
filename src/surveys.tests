import ./picking { Wanted }
import ./small_world { Owner, Sketches }

test "a subject has a winner just when a pick would give that image of its own" (
  sketches: Sketches,
) {
  set_time_limit(5m)
  state = small_world.state_of(sketches)
  days = small_world.days
  for owner in Owner.all {
    subject = owner.subject
    found = survey(state, subject, small_world.slots, small_world.countries, days)
    for country_at, country in small_world.countries {
      for slot_at, slot in small_world.slots {
        for day_at, day in days.from.through(days.through) {
          picked = picking.pick(state, Wanted { subject, slot, country, day })
          if found.winners[country_at][slot_at][day_at] is some(at) {
            expect picked?.id == found.images[at].id
            expect picked?.crop == found.images[at].fits[slot_at].crop()
          } else {
            expect picked?.artwork.subject != subject
          }
        }
      }
    }
  }
}
