// Says what stands between an image and a slot.
import ./cropping { find_crop }
import ./geometry { Composition, Rect, Slot }

pub type Reason = too_small | cuts_protected | under_text | not_licensed

// An image's crop for a slot, and why a pick would pass the image over.
pub data Fit { crop: Rect?, reason: Reason }

pub fn fit(image: Composition, slot: Slot) -> Fit {
  crop = find_crop(image, slot)
  no_text = Slot { size: slot.size }
  reason: Reason = if crop is not none {
    :not_licensed
  } else if find_crop(Composition { size: image.size, protected: [] }, no_text) is none {
    :too_small
  } else if find_crop(image, no_text) is none {
    :cuts_protected
  } else {
    :under_text
  }

  Fit { crop, reason }
}
