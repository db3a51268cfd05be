import random
import ./geometry { Offset }

fn rect(x: Offset, y: Offset, width: Length, height: Length) -> Rect {
  Rect { x, y, width, height }
}

fn full_hd(protected: [Rect]) -> Composition {
  Composition { size: Dimensions { width: 1920, height: 1080 }, protected }
}

fn slot_of(width: Length, height: Length, text: Rect? = none) -> Slot {
  Slot { size: Dimensions { width, height }, text }
}

test "with nothing protected, the crop is the largest one, in the middle" {
  expect find_crop(full_hd([]), slot_of(640, 360)) == rect(0, 0, 1920, 1080)
  expect find_crop(full_hd([]), slot_of(300, 300)) == rect(420, 0, 1080, 1080)
  expect find_crop(full_hd([]), slot_of(200, 300)) == rect(600, 0, 720, 1080)
  expect find_crop(full_hd([]), slot_of(1001, 563)) == rect(0, 0, 1920, 1080)
}

test "the crop is centered on a face, as far as the image's edge allows" {
  expect find_crop(full_hd([rect(1100, 200, 200, 300)]), slot_of(300, 300))
    == rect(660, 0, 1080, 1080)
  expect find_crop(full_hd([rect(1700, 200, 200, 300)]), slot_of(300, 300))
    == rect(840, 0, 1080, 1080)
}

test "the crop is centered vertically too" {
  banner = slot_of(960, 200)
  expect find_crop(full_hd([]), banner) == rect(0, 340, 1920, 400)
  expect find_crop(full_hd([rect(800, 500, 200, 300)]), banner) == rect(0, 450, 1920, 400)
  expect find_crop(full_hd([rect(800, 900, 200, 100)]), banner) == rect(0, 680, 1920, 400)

  // The center is midway between the outermost edges, and isn't the average of the faces.
  faces = [rect(100, 500, 50, 50), rect(200, 510, 50, 50), rect(300, 700, 50, 100)]
  expect find_crop(full_hd(faces), banner) == rect(0, 450, 1920, 400)
}

test "when the center is between two pixels, the crop still goes to the nearer side of the text" {
  // The centered corner is at 410.5, and the text leaves 310 and 510.
  slot = slot_of(1080, 1080, rect(491, 0, 99, 1080))
  expect find_crop(full_hd([rect(900, 200, 101, 300)]), slot) == rect(510, 0, 1080, 1080)

  // The comparison with every rectangle found this one.
  small = Composition { size: Dimensions { width: 10, height: 10 }, protected: [rect(2, 4, 3, 1)] }
  expect find_crop(small, slot_of(7, 6, rect(3, 2, 4, 4))) == rect(0, 3, 8, 7)
}

test "an image is never enlarged" {
  expect find_crop(full_hd([]), slot_of(1920, 1080)) == rect(0, 0, 1920, 1080)
  expect find_crop(full_hd([]), slot_of(1921, 1080)) is none
  expect find_crop(full_hd([]), slot_of(1920, 1081)) is none
}

test "faces that are a pixel too far apart have no crop" {
  left = rect(100, 200, 200, 300)
  expect find_crop(full_hd([left, rect(980, 200, 200, 300)]), slot_of(300, 300))
    == rect(100, 0, 1080, 1080)
  expect find_crop(full_hd([left, rect(981, 200, 200, 300)]), slot_of(300, 300)) is none
}

test "the crop slides, or else zooms in, to get a face out from under the text" {
  image = full_hd([rect(860, 200, 200, 300)])
  expect find_crop(image, slot_of(300, 300, rect(0, 0, 150, 300))) == rect(320, 0, 1080, 1080)
  expect find_crop(image, slot_of(640, 360, rect(0, 0, 320, 360))) == rect(0, 0, 1720, 968)
  expect find_crop(image, slot_of(640, 360, rect(0, 0, 640, 360))) is none
}

test "text may go between two faces" {
  image = full_hd([rect(500, 200, 200, 300), rect(1100, 200, 200, 300)])
  expect find_crop(image, slot_of(640, 360, rect(240, 0, 160, 360))) == rect(100, 0, 1600, 900)
}

test "the largest and thinnest sizes" {
  huge = Composition {
    size: Dimensions { width: 30_000, height: 30_000 },
    protected: [rect(29_999, 29_999, 1, 1)],
  }

  expect find_crop(huge, slot_of(1, 1)) == rect(0, 0, 30_000, 30_000)
  expect find_crop(huge, slot_of(30_000, 1)) == rect(0, 29_999, 30_000, 1)
  expect find_crop(huge, slot_of(1, 30_000, rect(0, 29_999, 1, 1))) is none
}

fn zoomed(image: Composition, slot: Slot, zoom: Zoom) -> Rect? {
  zoom_in(try find_crop(image, slot), zoom, image, slot)
}

test "a zoomed crop is centered on a face, as far as the image's edge allows" {
  thumbnail = slot_of(160, 90)
  expect zoomed(full_hd([rect(1100, 200, 200, 300)]), thumbnail, 200) == rect(720, 80, 960, 540)
  expect zoomed(full_hd([rect(1700, 0, 200, 300)]), thumbnail, 200) == rect(960, 0, 960, 540)
}

test "zooming stops before it would enlarge the image" {
  expect zoomed(full_hd([]), slot_of(960, 540), 200) == rect(480, 270, 960, 540)
  expect zoomed(full_hd([]), slot_of(960, 540), 201) == rect(480, 270, 960, 540)
  expect zoomed(full_hd([]), slot_of(400, 600), 400) == rect(760, 240, 400, 600)
  expect zoomed(full_hd([]), slot_of(1920, 1080), 400) == rect(0, 0, 1920, 1080)
}

test "zooming stops before it would cut a face" {
  faces = [rect(500, 400, 200, 200), rect(1100, 400, 200, 200)]
  expect zoomed(full_hd(faces), slot_of(160, 90), 400) == rect(500, 275, 800, 450)
  expect zoomed(full_hd([rect(0, 0, 1920, 10)]), slot_of(160, 90), 400) == rect(0, 0, 1920, 1080)
}

test "a zoomed crop slides, or else stops short, to keep a face out from under the text" {
  image = full_hd([rect(860, 200, 200, 300)])
  slot = slot_of(100, 100, rect(0, 0, 50, 100))
  expect zoomed(image, slot, 200) == rect(590, 80, 540, 540)
  expect zoomed(image, slot, 400) == rect(660, 150, 400, 400)
}

test "a zoom is of the crop without it, even if text has already made that smaller" {
  image = full_hd([rect(860, 200, 200, 300)])
  expect zoomed(image, slot_of(640, 360, rect(0, 0, 320, 360)), 200) == rect(430, 108, 860, 484)
}

test "where text rules out the length, the crop is longer, even if a shorter one is nearer" {
  // The text fits between these in a crop of up to 200. From 400, both fit to its left.
  image = Composition {
    size: Dimensions { width: 804, height: 804 },
    protected: [rect(100, 400, 10, 10), rect(190, 400, 10, 10)],
  }

  slot = slot_of(100, 100, rect(25, 0, 40, 100))
  expect zoomed(image, slot, 400) == rect(100, 205, 400, 400)
}

test "the largest and thinnest sizes can be zoomed" {
  huge = Composition {
    size: Dimensions { width: 30_000, height: 30_000 },
    protected: [rect(29_999, 29_999, 1, 1)],
  }

  expect zoomed(huge, slot_of(1, 1), 400) == rect(22_500, 22_500, 7500, 7500)
  expect zoomed(huge, slot_of(1, 7000), 400) == rect(29_999, 22_500, 1, 7500)
  expect zoomed(huge, slot_of(30_000, 1), 400) == rect(0, 29_999, 30_000, 1)
}

// The model paints the slot on a grid that's fine enough to have a line at every edge of both the
// crop's pixels and the slot's, and looks for a cell that has both text and something protected.
fn model_overlaps(
  start: Int,
  size: Int,
  crop_size: Int,
  text_start: Int,
  text_size: Int,
  slot_size: Int,
) -> Bool {
  for cell in 0..crop_size * slot_size {
    if start <= cell / slot_size < start + size
        and text_start <= cell / crop_size < text_start + text_size {
      return true
    }
  }

  false
}

fn model_accepts(crop: Rect, image: Composition, slot: Slot) -> Bool {
  (width, height) = (slot.size.width, slot.size.height)
  is_in_proportion = if width >= height {
    F64(crop.height) == (F64(crop.width * height) / F64(width)).round()
  } else {
    F64(crop.width) == (F64(crop.height * width) / F64(height)).round()
  }

  is_in_proportion
    and crop.width >= width
    and crop.height >= height
    and image.protected.all(face => {
      (x, y) = (face.x - crop.x, face.y - crop.y)
      is_covered = slot.text is some(text)
        and model_overlaps(x, face.width, crop.width, text.x, text.width, width)
        and model_overlaps(y, face.height, crop.height, text.y, text.height, height)
      0 <= x <= crop.width - face.width and 0 <= y <= crop.height - face.height and not is_covered
    })
}

// Tries every rectangle in the image.
fn model_crops(image: Composition, slot: Slot) -> List<Rect> {
  var crops = List<Rect>()
  for width in 1..=image.size.width {
    for height in 1..=image.size.height {
      for x in 0..=image.size.width - width {
        for y in 0..=image.size.height - height {
          crop = rect(x, y, width, height)
          if model_accepts(crop, image, slot) { crops.push(crop) }
        }
      }
    }
  }

  crops
}

// The distance from the crop's center to the middle of what's protected, or else of the image.
fn model_off_center(crop: Rect, image: Composition) -> F64 {
  whole = rect(0, 0, image.size.width, image.size.height)
  focus: List<Rect> = if image.protected.is_empty() { [whole] } else { image.protected }
  columns = focus.flat_map(face => [face.x, face.x + face.width]).sorted()
  rows = focus.flat_map(face => [face.y, face.y + face.height]).sorted()
  across = F64(crop.x) + F64(crop.width) / 2.0 - F64(columns[0] + columns[columns.size - 1]) / 2.0
  down = F64(crop.y) + F64(crop.height) / 2.0 - F64(rows[0] + rows[rows.size - 1]) / 2.0
  (across * across + down * down).sqrt()
}

fn random_rect(edit rng: random.Rng, within: Dimensions, largest: Int) -> Rect {
  width = 1 + rng.below(min(largest, within.width))
  height = 1 + rng.below(min(largest, within.height))
  rect(rng.below(within.width - width + 1), rng.below(within.height - height + 1), width, height)
}

fn random_image_and_slot(seed: Int) -> (Composition, Slot) {
  var rng = random.new(seed)
  size = Dimensions { width: 4 + rng.below(11), height: 4 + rng.below(11) }
  protected = List.filled_by(rng.below(4), _ => random_rect(edit rng, size, 3))
  image = Composition { size, protected }
  shape = Dimensions { width: 1 + rng.below(7), height: 1 + rng.below(7) }
  slot = Slot {
    size: shape,
    text: if rng.below(5) > 0 { random_rect(edit rng, shape, 4) } else { none },
  }

  (image, slot)
}

test "the search agrees with trying every rectangle" (seed: Int) {
  (image, slot) = random_image_and_slot(seed)
  valid = model_crops(image, slot)
  match find_crop(image, slot) {
    some(crop) => {
      expect valid.has(crop)
      expect valid.all(other => other.width <= crop.width and other.height <= crop.height)

      as_large = valid.filter(other => other.area() == crop.area())
      expect as_large.map(other => model_off_center(other, image)).min()
        == model_off_center(crop, image)
    }
    none => expect valid.is_empty()
  }
}

test "zooming agrees with trying every rectangle" (seed: Int, zoom: Zoom) {
  (image, slot) = random_image_and_slot(seed)
  largest = find_crop(image, slot) else return
  expect zoom_in(largest, 100, image, slot) == largest

  wide_enough = model_crops(image, slot).filter(other => if slot.size.width >= slot.size.height {
    F64(other.width) >= (F64(largest.width * 100) / F64(zoom)).ceil()
  } else {
    F64(other.height) >= (F64(largest.height * 100) / F64(zoom)).ceil()
  })

  crop = zoom_in(largest, zoom, image, slot)
  expect wide_enough.has(crop)
  expect wide_enough.map(other => (other.area(), model_off_center(other, image))).min_by(it => it)
    == (crop.area(), model_off_center(crop, image))
}
