// Sets of points in a plane, which the search for a crop uses for where a crop's corner may go.

pub data Point { x: Int, y: Int }

// The whole numbers from `first` through `last`. It's empty if `first` is the greater.
pub data Span { first: Int, last: Int }

pub data Zone { xs: Span, ys: Span }

fn Span.has(self, n: Int) -> Bool { @first <= n <= @last }

pub fn Span.intersection(self, other: Span) -> Span {
  Span { first: max(@first, other.first), last: min(@last, other.last) }
}

pub fn Zone.has(self, point: Point) -> Bool { @xs.has(point.x) and @ys.has(point.y) }

pub fn Zone.is_empty(self) -> Bool { @xs.first > @xs.last or @ys.first > @ys.last }

pub spec fn is_in_any(zones: [Zone], point: Point) -> Bool {
  any zone in zones { zone.has(point) }
}

// Returns what's left of the zone, in at most four pieces.
fn Zone.without(self, hole: Zone) -> List<Zone> {
  claim every point: Point {
    is_in_any(result, point) == (@has(point) and not hole.has(point))
  }

  cut = Zone { xs: @xs.intersection(hole.xs), ys: @ys.intersection(hole.ys) }
  if cut.is_empty() { return [self] }

  left = Zone { xs: Span { first: @xs.first, last: cut.xs.first - 1 }, ys: @ys }
  right = Zone { xs: Span { first: cut.xs.last + 1, last: @xs.last }, ys: @ys }
  above = Zone { xs: cut.xs, ys: Span { first: @ys.first, last: cut.ys.first - 1 } }
  below = Zone { xs: cut.xs, ys: Span { first: cut.ys.last + 1, last: @ys.last } }
  [left, right, above, below]
}

// Returns the points of `whole` that are in none of the holes.
pub fn subtract(whole: Zone, holes: [Zone]) -> List<Zone> {
  claim every piece in result { not piece.is_empty() }
  claim every point: Point {
    is_in_any(result, point) == (whole.has(point) and not is_in_any(holes, point))
  }

  if whole.is_empty() { return [] }

  var pieces: List<Zone> = [whole]
  for done, hole in holes {
    invariant every piece in pieces { not piece.is_empty() }
    invariant every point: Point {
      is_in_any(pieces, point) == (whole.has(point) and not is_in_any(holes[..done], point))
    }

    pieces = pieces.flat_map(piece => piece.without(hole)).filter(piece => not piece.is_empty())
  }

  pieces
}

// A place that may be midway between points, so its coordinates are counted in halves.
pub data Target { twice_x: Int, twice_y: Int }

// The square of the distance in halves.
pub spec fn distance(point: Point, target: Target) -> Int {
  square(2 * point.x - target.twice_x) + square(2 * point.y - target.twice_y)
}

spec fn square(n: Int) -> Int { n * n }

// Returns the number that's closest to half of `twice`, or the lower of two that are as close.
fn Span.nearest(self, twice: Int) -> Int {
  require @first <= @last

  claim @has(result)
  claim every other: Int {
    if @has(other) { square(2 * result - twice) <= square(2 * other - twice) }
  }

  nearest = twice.floor_div(2).clamp(@first, @last)
  prove every other: Int {
    if @has(other) { square(2 * nearest - twice) <= square(2 * other - twice) }
  }

  nearest
}

fn Zone.nearest_point(self, target: Target) -> Point {
  require not @is_empty()

  claim @has(result)
  claim every other: Point {
    if @has(other) { distance(result, target) <= distance(other, target) }
  }

  Point { x: @xs.nearest(target.twice_x), y: @ys.nearest(target.twice_y) }
}

// Returns the point in any of the zones that's closest to `target`.
pub fn nearest_point(zones: [Zone], target: Target) -> Point? {
  require zones.all(zone => not zone.is_empty())

  claim (result is none) == zones.is_empty()
  claim if result is some(point) { is_in_any(zones, point) }
  claim every other: Point {
    if result is some(point) and is_in_any(zones, other) {
      distance(point, target) <= distance(other, target)
    }
  }

  closest = zones.map(zone => zone.nearest_point(target))
  closest.min_by(point => target.distance_to(point))
}

fn Target.distance_to(self, point: Point) -> Int {
  claim result == distance(point, self)

  (across, down) = (2 * point.x - @twice_x, 2 * point.y - @twice_y)
  across * across + down * down
}
