// Finds the crop of an image for a slot.
//
// The slot fixes a crop's shape, so a crop is a `length`, which is its longer side, and a top left
// corner. For one length, the image's edges and the protected rectangles confine the corner to a
// zone, and each rectangle rules out the part of that zone where it would be under the text.
import ./crop_rules {
  contains, is_best_centered, is_clear_of, is_clear_of_text, is_valid_crop, is_zoomed, lies_within,
  off_center,
}
import ./geometry { Composition, Dimensions, Length, Rect, Slot, Zoom }
import ./zones { Point, Span, Target, Zone }

// Returns the largest valid crop, centered on the protected rectangles as nearly as it can be.
pub fn find_crop(image: Composition, slot: Slot) -> Rect? {
  claim if result is some(crop) { is_valid_crop(crop, image, slot) }
  claim if result is some(crop) { is_best_centered(crop, image, slot) }

  // No valid crop is overlooked.
  claim every other: Rect {
    if is_valid_crop(other, image, slot) {
      result is some(crop) and crop.width >= other.width and crop.height >= other.height
    }
  }

  (shortest, longest) = if is_wide(slot.size) {
    (slot.size.width, image.size.width)
  } else {
    (slot.size.height, image.size.height)
  }

  if shortest > longest { return none }
  search(image, slot, shortest, longest, :longer)
}

// Returns a closer view than `largest`, which is the image's crop without zoom. If no valid crop
// has the length that the zoom asks for, it's the next longer one, which may be `largest` itself.
pub fn zoom_in(largest: Rect, zoom: Zoom, image: Composition, slot: Slot) -> Rect {
  // No zoom cuts a face, puts one under the text or needs enlarging.
  claim if is_valid_crop(largest, image, slot) { is_valid_crop(result, image, slot) }
  claim if is_best_centered(largest, image, slot) { is_best_centered(result, image, slot) }
  claim if is_valid_crop(largest, image, slot) { is_zoomed(result, largest, zoom, image, slot) }
  claim if zoom == 100 { result == largest }

  longest = crop_length(largest, slot.size)
  shortest = max((longest * 100).ceil_div(zoom), max(slot.size.width, slot.size.height))
  if shortest >= longest { return largest }
  search(image, slot, shortest, longest - 1, :shorter) else largest
}

type Preference = longer | shorter

// Text can rule out a length and allow both a longer and a shorter one, so this can't be a plain
// binary search. It tries both halves of a range, but drops any range that has no possible corner.
fn search(
  image: Composition,
  slot: Slot,
  shortest: Length,
  longest: Length,
  prefer: Preference,
) -> Rect? {
  require max(slot.size.width, slot.size.height) <= shortest <= longest
  decreases longest - shortest

  claim if result is some(crop) {
    is_valid_crop(crop, image, slot) and shortest <= crop_length(crop, slot.size) <= longest
  }

  claim if result is some(crop) { is_best_centered(crop, image, slot) }

  claim every other: Rect {
    if is_valid_crop(other, image, slot) and shortest <= crop_length(other, slot.size) <= longest {
      result is some(crop) and match prefer {
        :longer => crop_length(crop, slot.size) >= crop_length(other, slot.size)
        :shorter => crop_length(crop, slot.size) <= crop_length(other, slot.size)
      }
    }
  }

  small = scaled(slot.size, shortest)
  corners = possible_corners(image, slot, small, scaled(slot.size, longest))
  if corners.is_empty() { return none }

  if shortest == longest {
    corner =
      zones.nearest_point(corners, centered_corner(image, small)) else panic("there's a corner")
    return Rect { x: corner.x, y: corner.y, width: small.width, height: small.height }
  }

  middle = (shortest + longest) / 2
  match prefer {
    :longer => search(image, slot, middle + 1, longest, prefer)
      else search(image, slot, shortest, middle, prefer)
    :shorter => search(image, slot, shortest, middle, prefer)
      else search(image, slot, middle + 1, longest, prefer)
  }
}

fn crop_length(crop: Rect, shape: Dimensions) -> Length {
  if is_wide(shape) { crop.width } else { crop.height }
}

spec fn corner_of(crop: Rect) -> Point { Point { x: crop.x, y: crop.y } }

spec fn is_between(crop: Rect, small: Dimensions, large: Dimensions) -> Bool {
  small.width <= crop.width <= large.width and small.height <= crop.height <= large.height
}

spec fn is_well_placed(crop: Rect, image: Composition, slot: Slot) -> Bool {
  lies_within(crop, image.size) and every rect in image.protected {
    contains(crop, rect) and is_clear_of_text(rect, crop, slot)
  }
}

fn is_wide(shape: Dimensions) -> Bool { shape.width >= shape.height }

// Returns the size that has this shape, and whose longer side is `length`.
fn scaled(shape: Dimensions, length: Length) -> Dimensions {
  if is_wide(shape) {
    Dimensions {
      width: length,
      height: (2 * length * shape.height + shape.width) / (2 * shape.width),
    }
  } else {
    Dimensions {
      width: (2 * length * shape.width + shape.height) / (2 * shape.height),
      height: length,
    }
  }
}

// Returns zones that hold the corner of every valid crop from the size `small` to the size `large`.
// If those are the same size, the zones hold no other points.
fn possible_corners(
  image: Composition,
  slot: Slot,
  small: Dimensions,
  large: Dimensions,
) -> List<Zone> {
  claim every zone in result { not zone.is_empty() }
  claim every crop: Rect {
    if is_between(crop, small, large) and is_well_placed(crop, image, slot) {
      zones.is_in_any(result, corner_of(crop))
    }
  }

  claim every crop: Rect {
    if small == large
        and is_between(crop, small, large)
        and zones.is_in_any(result, corner_of(crop)) {
      is_well_placed(crop, image, slot)
    }
  }

  covered: List<Zone> = match slot.text {
    some(text) => image.protected.map(rect => covering_corners(rect, text, slot.size, small, large))
    none => []
  }

  zones.subtract(framing_corners(image, small, large), covered)
}

// Returns the corners from which a `small` crop stays in the image, and a `large` one contains all
// that's protected.
fn framing_corners(image: Composition, small: Dimensions, large: Dimensions) -> Zone {
  claim every corner: Point {
    result.has(corner)
      == (0 <= corner.x <= image.size.width - small.width
        and 0 <= corner.y <= image.size.height - small.height
        and every rect in image.protected {
          rect.right() - large.width <= corner.x <= rect.x
            and rect.bottom() - large.height <= corner.y <= rect.y
        })
  }

  var xs = Span { first: 0, last: image.size.width - small.width }
  var ys = Span { first: 0, last: image.size.height - small.height }
  for rect in image.protected {
    xs = xs.intersection(Span { first: rect.right() - large.width, last: rect.x })
    ys = ys.intersection(Span { first: rect.bottom() - large.height, last: rect.y })
  }

  Zone { xs, ys }
}

// Returns the corners from which the text covers part of `rect` at every size from `small` to
// `large`. The text's edges are rounded outward, since part of a pixel counts.
fn covering_corners(
  rect: Rect,
  text: Rect,
  slot: Dimensions,
  small: Dimensions,
  large: Dimensions,
) -> Zone {
  claim every crop: Rect {
    if is_between(crop, small, large) and contains(crop, rect) and result.has(corner_of(crop)) {
      not is_clear_of(rect, crop, text, slot)
    }
  }

  claim every crop: Rect {
    if small == large and is_between(crop, small, large) and not result.has(corner_of(crop)) {
      is_clear_of(rect, crop, text, slot)
    }
  }

  text_left = text.x * large.width / slot.width
  text_right = (text.right() * small.width).ceil_div(slot.width)
  text_top = text.y * large.height / slot.height
  text_bottom = (text.bottom() * small.height).ceil_div(slot.height)

  // Nothing fits past text that reaches the slot's far edge. Saying so only saves time: otherwise a
  // range of sizes seems to have room there, and the search has to try nearly every length.
  first_x = if text.right() == slot.width { 0 } else { rect.x - text_right + 1 }
  first_y = if text.bottom() == slot.height { 0 } else { rect.y - text_bottom + 1 }
  Zone {
    xs: Span { first: first_x, last: rect.right() - text_left - 1 },
    ys: Span { first: first_y, last: rect.bottom() - text_top - 1 },
  }
}

// Returns the corner that would center a crop on what's protected, or if nothing is, on the image.
// It isn't rounded, since that could make the farther of two corners seem the nearer.
fn centered_corner(image: Composition, size: Dimensions) -> Target {
  claim every crop: Rect {
    if crop.width == size.width and crop.height == size.height {
      zones.distance(corner_of(crop), result) == off_center(crop, image)
    }
  }

  left = image.protected.map(rect => rect.x).min() else 0
  right = image.protected.map(rect => rect.right()).max() else image.size.width
  top = image.protected.map(rect => rect.y).min() else 0
  bottom = image.protected.map(rect => rect.bottom()).max() else image.size.height
  Target { twice_x: left + right - size.width, twice_y: top + bottom - size.height }
}
