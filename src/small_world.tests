// Generated artwork, with so few subjects, shapes, countries and days that they often overlap.
import time { Date }
import server/attachments { fake_file }
import ./calendars { Days }
import ./geometry { Composition, Dimensions, Length, Rect, Slot }
import ./licensing { Country, License }
import ./state { Artwork, State }
import ./subjects { Subject }

pub table Owner | subject: Subject {
  show          | Subject { show: "harbor" }
  season        | Subject { show: "harbor", season: 0 }
  episode       | Subject { show: "harbor", season: 0, episode: 0 }
  neighbor      | Subject { show: "harbor", season: 1, episode: 0 }
  other_show    | Subject { show: "harbor-nights" }
}

// The first three are each within 99% of the one before, in a square slot.
table Shape   | width: Length | height: Length {
  square      | 100           | 100
  near_square | 100           | 99
  less_square | 200           | 197
  wide        | 200           | 60
  small       | 80            | 49
}

table Title | rect: Rect? {
  absent    | none
  in_corner | Rect { x: 0, y: 0, width: 10, height: 10 }
  in_middle | Rect { x: 40, y: 20, width: 10, height: 10 }
  long      | Rect { x: 0, y: 0, width: 80, height: 10 }
}

table Market | countries: List<Country> {
  us         | ["US"]
  gb         | ["GB"]
  both       | ["GB", "UK", "US"]
}

type Day = Int where 1 <= it <= 8
type Grants = List<(Market, Day, Day)> where it.size <= 3

pub type Sketch { owner: Owner, shape: Shape, title: Title, grants: Grants }
pub type Sketches = List<Sketch> where it.size <= 30

fn march(day: Day) -> Date { Date { year: 2027, month: 3, day } }

pub const days = Days { from: march(2), through: march(7) }
pub const countries: List<Country> = ["US", "GB"]

pub const slots: List<Slot> = [
  Slot { size: Dimensions { width: 50, height: 50 } },
  Slot {
    size: Dimensions { width: 50, height: 50 },
    text: Rect { x: 0, y: 0, width: 25, height: 50 },
  },
  Slot { size: Dimensions { width: 80, height: 30 } },
]

// Stores the artwork in this order.
pub fn state_of(sketches: [Sketch]) -> State {
  var state = State {}
  for at, sketch in sketches {
    state.artwork.insert(at.zero_pad(4), Artwork {
      subject: sketch.owner.subject,
      file: fake_file(),
      format: :png,
      composition: Composition {
        size: Dimensions { width: sketch.shape.width, height: sketch.shape.height },
        protected: if sketch.title.rect is some(rect) { [rect] } else { [] },
      },
      licenses: sketch.grants.map(((market, a, b)) => License {
        countries: market.countries,
        from: march(min(a, b)),
        through: march(max(a, b)),
      }),
    })
  }

  state
}
