import ./geometry { Dimensions, Length }

// Text covers the left half.
const slot = Slot {
  size: Dimensions { width: 50, height: 50 },
  text: Rect { x: 0, y: 0, width: 25, height: 50 },
}

// Fits an image that's 100 high, and has a title along its top edge.
fn fit_titled(width: Length, title_x: Int, title_width: Length) -> Fit {
  title = Rect { x: title_x, y: 0, width: title_width, height: 10 }
  fit(Composition { size: Dimensions { width, height: 100 }, protected: [title] }, slot)
}

test "the first reason that applies is given, and one pixel can change it" {
  expect fit_titled(49, 0, 49) == :too_small
  expect fit_titled(50, 0, 49) == :under_text
  expect fit_titled(200, 0, 101) == :cuts_protected
  expect fit_titled(200, 0, 100) == :under_text
  expect fit_titled(200, 24, 10) == :under_text
}

test "an image that has a crop can only lack a license" {
  crop = Rect { x: 0, y: 0, width: 50, height: 50 }
  found = fit_titled(200, 25, 10)
  expect found == :fits(crop) and found.reason_if_passed_over() == :not_licensed
}
