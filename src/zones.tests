// A small grid, so that generated zones often touch and overlap.
type Cell = Int where 0 <= it <= 7

data SmallZone { left: Cell, right: Cell, top: Cell, bottom: Cell }

fn SmallZone.zone(self) -> Zone {
  Zone { xs: Span { first: @left, last: @right }, ys: Span { first: @top, last: @bottom } }
}

const grid = Zone { xs: Span { first: 0, last: 7 }, ys: Span { first: 0, last: 7 } }

// A target may be between the grid's points, or outside it.
type Halves = Int where -3 <= it <= 17

test "the nearest point is as close as any that's left" (
  small_holes: List<SmallZone>,
  twice_x: Halves,
  twice_y: Halves,
) {
  holes = small_holes.map(hole => hole.zone())
  var distances = List<Int>()
  for column in 0..8 {
    for row in 0..8 {
      if holes.any(hole => hole.has(Point { x: column, y: row })) { continue }
      distances.push((2 * column - twice_x).pow(2) + (2 * row - twice_y).pow(2))
    }
  }

  nearest = nearest_point(subtract(grid, holes), Target { twice_x, twice_y })
  expect nearest.map(point => (2 * point.x - twice_x).pow(2) + (2 * point.y - twice_y).pow(2))
    == distances.min()
}

// Overlapping pieces would still be right, but could multiply with every hole.
test "no point is in two pieces" (holes: List<SmallZone>, x: Cell, y: Cell) {
  pieces = subtract(grid, holes.map(hole => hole.zone()))
  expect pieces.count(piece => piece.has(Point { x, y })) <= 1
}
