// Sets of points in a plane, which the search for a crop uses for where a crop's corner may go.

pub data Point { x: Int, y: Int }

// The whole numbers from `first` through `last`. It's empty if `first` is the greater.
pub data Span { first: Int, last: Int }

pub data Zone { xs: Span, ys: Span }

fn Span.has(self, n: Int) -> Bool { @first <= n <= @last }

pub fn Span.intersection(self, other: Span) -> Span {
  Span { first: max(@first, other.first), last: min(@last, other.last) }
}

pub fn Zone.has(self, point: Point) -> Bool { @xs.has(point.x) and @ys.has(point.y) }

pub fn Zone.is_empty(self) -> Bool { @xs.first > @xs.last or @ys.first > @ys.last }

pub spec fn is_in_any(zones: [Zone], point: Point) -> Bool {
  any zone in zones { zone.has(point) }
}

// Returns what's left of the zone, in at most four pieces.
fn Zone.without(self, hole: Zone) -> List<Zone> {
  claim every point: Point {
    is_in_any(result, point) == (@has(point) and not hole.has(point))
  }

  cut = Zone { xs: @xs.intersection(hole.xs), ys: @ys.intersection(hole.ys) }
  if cut.is_empty() { return [self] }

  left = Zone { xs: Span { first: @xs.first, last: cut.xs.first - 1 }, ys: @ys }
  right = Zone { xs: Span { first: cut.xs.last + 1, last: @xs.last }, ys: @ys }
  above = Zone { xs: cut.xs, ys: Span { first: @ys.first, last: cut.ys.first - 1 } }
  below = Zone { xs: cut.xs, ys: Span { first: cut.ys.last + 1, last: @ys.last } }
  [left, right, above, below]
}

// Returns the points of `whole` that are in none of the holes.
pub fn subtract(whole: Zone, holes: [Zone]) -> List<Zone> {
  claim every piece in result { not piece.is_empty() }
  claim every point: Point {
    is_in_any(result, point) == (whole.has(point) and not is_in_any(holes, point))
  }

  if whole.is_empty() { return [] }

  var pieces: List<Zone> = [whole]
  for done, hole in holes {
    invariant every piece in pieces { not piece.is_empty() }
    invariant every point: Point {
      is_in_any(pieces, point) == (whole.has(point) and not is_in_any(holes[..done], point))
    }

    pieces = pieces.flat_map(piece => piece.without(hole)).filter(piece => not piece.is_empty())
  }

  pieces
}

// Returns the point in any of the zones that's closest to `target`.
pub fn nearest_point(zones: [Zone], target: Point) -> Point? {
  require zones.all(zone => not zone.is_empty())

  claim (result is none) == zones.is_empty()
  claim if result is some(point) { is_in_any(zones, point) }

  closest = zones.map(zone => Point {
    x: target.x.clamp(zone.xs.first, zone.xs.last),
    y: target.y.clamp(zone.ys.first, zone.ys.last),
  })

  closest.min_by(point => (point.x - target.x).pow(2) + (point.y - target.y).pow(2))
}
