// What makes a crop acceptable. The search in cropping.stet is proved against these definitions, so
// they deliberately share none of its arithmetic.
import ./geometry { Composition, Dimensions, Rect, Slot, Zoom }

pub spec fn is_valid_crop(crop: Rect, image: Composition, slot: Slot) -> Bool {
  lies_within(crop, image.size)
    and has_shape(crop, slot.size)
    and needs_no_enlarging(crop, slot.size)
    and every rect in image.protected {
      contains(crop, rect) and is_clear_of_text(rect, crop, slot)
    }
}

pub spec fn lies_within(crop: Rect, image: Dimensions) -> Bool {
  crop.x + crop.width <= image.width and crop.y + crop.height <= image.height
}

pub spec fn needs_no_enlarging(crop: Rect, slot: Dimensions) -> Bool {
  crop.width >= slot.width and crop.height >= slot.height
}

// The crop's shorter side is in proportion to its longer one, to the nearest pixel. An exact ratio
// would leave a slot such as 1001 by 563 with only its own multiples to choose from.
pub spec fn has_shape(crop: Rect, slot: Dimensions) -> Bool {
  if slot.width >= slot.height {
    is_rounded(crop.height, crop.width * slot.height, slot.width)
  } else {
    is_rounded(crop.width, crop.height * slot.width, slot.height)
  }
}

// Whether `n` is the fraction rounded to the nearest whole number, with a half rounded up.
spec fn is_rounded(n: Int, numerator: Int, denominator: Int) -> Bool {
  (2 * n - 1) * denominator <= 2 * numerator < (2 * n + 1) * denominator
}

pub spec fn contains(crop: Rect, rect: Rect) -> Bool {
  crop.x <= rect.x
    and rect.x + rect.width <= crop.x + crop.width
    and crop.y <= rect.y
    and rect.y + rect.height <= crop.y + crop.height
}

pub spec fn is_clear_of_text(rect: Rect, crop: Rect, slot: Slot) -> Bool {
  if slot.text is some(text) { is_clear_of(rect, crop, text, slot.size) } else { true }
}

// Once the crop is scaled to fill the slot, `rect` is wholly to one side of the text. The image's
// column c lands at (c - crop.x) * slot.width / crop.width, and the comparisons are multiplied out
// so that nothing is rounded.
pub spec fn is_clear_of(rect: Rect, crop: Rect, text: Rect, slot: Dimensions) -> Bool {
  is_left = (rect.x + rect.width - crop.x) * slot.width <= text.x * crop.width
  is_right = (rect.x - crop.x) * slot.width >= (text.x + text.width) * crop.width
  is_above = (rect.y + rect.height - crop.y) * slot.height <= text.y * crop.height
  is_below = (rect.y - crop.y) * slot.height >= (text.y + text.height) * crop.height
  is_left or is_right or is_above or is_below
}

// Whether the crop is the smallest valid one that's no closer than the zoom asks. `largest` is the
// crop without zoom.
pub spec fn is_zoomed(
  crop: Rect,
  largest: Rect,
  zoom: Zoom,
  image: Composition,
  slot: Slot,
) -> Bool {
  is_within_zoom(crop, largest, zoom, slot.size) and every other: Rect {
    if is_valid_crop(other, image, slot) and is_within_zoom(other, largest, zoom, slot.size) {
      crop.width <= other.width and crop.height <= other.height
    }
  }
}

// The division is multiplied out, so the shortest length that passes is the quotient rounded up.
pub spec fn is_within_zoom(crop: Rect, largest: Rect, zoom: Zoom, slot: Dimensions) -> Bool {
  if slot.width >= slot.height {
    crop.width * zoom >= largest.width * 100
  } else {
    crop.height * zoom >= largest.height * 100
  }
}

// Whether no valid crop of the same size has its center nearer to that of what's protected.
pub spec fn is_best_centered(crop: Rect, image: Composition, slot: Slot) -> Bool {
  every other: Rect {
    if is_valid_crop(other, image, slot)
        and other.width == crop.width
        and other.height == crop.height {
      off_center(crop, image) <= off_center(other, image)
    }
  }
}

// The square of the distance, in half pixels, from the crop's center to that of the smallest box
// around the protected rectangles. If there are none, that box is the image.
pub spec fn off_center(crop: Rect, image: Composition) -> Int {
  left = image.protected.map(rect => rect.x).min() else 0
  right = image.protected.map(rect => rect.x + rect.width).max() else image.size.width
  top = image.protected.map(rect => rect.y).min() else 0
  bottom = image.protected.map(rect => rect.y + rect.height).max() else image.size.height
  across = (2 * crop.x + crop.width) - (left + right)
  down = (2 * crop.y + crop.height) - (top + bottom)
  across * across + down * down
}
