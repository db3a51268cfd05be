import server/attachments { fake_file }
import ./geometry { Composition, Dimensions, Length }
import ./licensing { License }

const today = Date { year: 2027, month: 3, day: 1 }
const show = Subject { show: "harbor" }
const season = Subject { show: "harbor", season: 2 }
const episode = Subject { show: "harbor", season: 2, episode: 5 }

fn still(subject: Subject, width: Length = 1920, height: Length = 1080) -> Artwork {
  Artwork {
    subject,
    file: fake_file(),
    format: :png,
    composition: Composition { size: Dimensions { width, height }, protected: [] },
    licenses: [License { countries: ["US"], from: today, through: today }],
  }
}

// Stores the artwork in this order, and returns the position of the one that's picked.
fn picked(
  stored: [Artwork],
  subject: Subject = episode,
  width: Length = 640,
  height: Length = 360,
) -> Int? {
  var state = State {}
  for at, artwork in stored { state.artwork.insert(at.zero_pad(4), artwork) }
  slot = Slot { size: Dimensions { width, height } }
  choice = try pick(state, Wanted { subject, slot, country: "US", day: today })
  choice.id.to_int()
}

test "an episode's artwork beats its season's, which beats its show's, even if they fit better" {
  poster = still(episode, 1000, 1500)
  expect picked([poster, still(season), still(show)]) == 0
  expect picked([still(season, 1000, 1500), still(show)]) == 0
  expect picked([still(show)]) == 0
  expect picked([]) is none
}

test "artwork that's unlicensed, too small or can't be cropped gives way" {
  unlicensed = Artwork { ..still(episode), licenses: [] }
  too_small = still(episode, 639, 360)
  all_title = Artwork {
    ..still(episode),
    composition: Composition {
      size: Dimensions { width: 1000, height: 1500 },
      protected: [Rect { x: 0, y: 0, width: 1000, height: 1500 }],
    },
  }

  expect picked([unlicensed, too_small, all_title]) is none
  expect picked([unlicensed, too_small, all_title, still(season)]) == 3
  expect picked([unlicensed, still(episode), too_small, all_title, still(season)]) == 1
}

test "another episode's, season's or show's artwork is never used" {
  others = [
    still(Subject { ..episode, episode: 6 }),
    still(Subject { ..episode, season: 3 }),
    still(Subject { ..season, season: 0 }),
    still(Subject { ..season, episode: 0 }),
    still(Subject { show: "harbor-nights" }),
  ]

  expect picked(others) is none
  expect picked([still(episode)], season) is none and picked([still(season)], show) is none
}

test "among a subject's own artwork, the least cropped wins, and then the newest" {
  both = [still(episode), still(episode, 4000, 6000)]
  expect picked(both) == 0
  expect picked(both, width: 200, height: 300) == 1
  expect picked([still(episode, 3840, 2160), still(episode)]) == 1
  expect picked([still(episode, 30_000, 30_000), still(episode, 30_000, 30_000)]) == 1
}

// Shapes up to 10 to 1, so that no crop is small enough for a pixel to be 1% of it.
type SlotSide = Int where 108 <= it <= 1080
type Scale = Int where 3 <= it <= 12

test "a newer copy of an image wins in any slot, whatever their sizes" (
  width: SlotSide,
  height: SlotSide,
  older: Scale,
  newer: Scale,
) {
  copies = [older, newer].map(scale => still(show, 640 * scale, 360 * scale))
  expect picked(copies, width: width, height: height) == 1
}

// A square keeps this many thousandths of an image that's this high and 1000 wide.
type Height = Int where 975 <= it <= 1000

test "the newest image that keeps at least 99% of the best share wins" (heights: List<Height>) {
  best = heights.max() else return
  expect picked(heights.map(height => still(show, 1000, height)), width: 50, height: 50)
    == heights.find_last_where(height => 100 * height >= 99 * best)
}

test "99% is compared exactly, even for the largest images" {
  square = still(show, 30_000, 30_000)
  expect picked([square, still(show, 30_000, 29_700)], width: 50, height: 50) == 1
  expect picked([square, still(show, 30_000, 29_699)], width: 50, height: 50) == 0
}
