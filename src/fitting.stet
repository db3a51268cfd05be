// Says what stands between an image and a slot.
import ./crop_rules { is_valid_crop }
import ./cropping { find_crop }
import ./geometry { Composition, Rect, Slot }

pub type Reason = too_small | cuts_protected | under_text | not_licensed

// An image's crop for a slot, and why a pick would pass the image over.
pub data Fit { crop: Rect?, reason: Reason }

spec fn has_crop(image: Composition, slot: Slot) -> Bool {
  any crop: Rect { is_valid_crop(crop, image, slot) }
}

// Whether this is the first reason that applies to an image that a pick can't use.
pub spec fn is_first_reason(reason: Reason, image: Composition, slot: Slot) -> Bool {
  opaque
  (bare, no_text) = (Composition { size: image.size, protected: [] }, Slot { size: slot.size })
  match reason {
    :too_small => not has_crop(bare, no_text)
    :cuts_protected => has_crop(bare, no_text) and not has_crop(image, no_text)
    :under_text => has_crop(image, no_text) and not has_crop(image, slot)
    :not_licensed => has_crop(image, slot)
  }
}

pub spec fn is_fit(found: Fit, image: Composition, slot: Slot) -> Bool {
  found.crop == find_crop(image, slot)
    and is_first_reason(found.reason, image, slot)
    and (found.reason is :not_licensed) == (found.crop is not none)
}

pub fn fit(image: Composition, slot: Slot) -> Fit {
  claim is_fit(result, image, slot)

  crop = find_crop(image, slot)
  no_text = Slot { size: slot.size }
  reason: Reason = if crop is not none {
    :not_licensed
  } else if find_crop(Composition { size: image.size, protected: [] }, no_text) is none {
    :too_small
  } else if find_crop(image, no_text) is none {
    :cuts_protected
  } else {
    :under_text
  }

  Fit { crop, reason }
}
