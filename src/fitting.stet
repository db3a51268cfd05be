// Says whether an image fits a slot, and if not, what stands in the way.
import ./crop_rules { is_valid_crop }
import ./cropping { find_crop }
import ./geometry { Composition, Rect, Slot }

pub type Fit = fits(Rect) | too_small | cuts_protected | under_text

pub fn Fit.crop(self) -> Rect? {
  if self is :fits(crop) { crop } else { none }
}

// Why a pick passes an image over.
pub type Reason = too_small | cuts_protected | under_text | not_licensed

// A Fit knows nothing of licenses. But if an image fits and was still passed over, it lacked one.
pub table Fit.reason_if_passed_over(self) -> Reason {
  :too_small      => :too_small
  :cuts_protected => :cuts_protected
  :under_text     => :under_text
  :fits(_)        => :not_licensed
}

spec fn has_crop(image: Composition, slot: Slot) -> Bool {
  any crop: Rect { is_valid_crop(crop, image, slot) }
}

// Whether this is the first reason that applies to an image that a pick can't use.
pub spec fn is_first_reason(reason: Reason, image: Composition, slot: Slot) -> Bool {
  opaque
  (bare, no_text) = (Composition { size: image.size, protected: [] }, Slot { size: slot.size })
  match reason {
    :too_small => not has_crop(bare, no_text)
    :cuts_protected => has_crop(bare, no_text) and not has_crop(image, no_text)
    :under_text => has_crop(image, no_text) and not has_crop(image, slot)
    :not_licensed => has_crop(image, slot)
  }
}

pub spec fn is_fit(found: Fit, image: Composition, slot: Slot) -> Bool {
  reason = found.reason_if_passed_over()
  found.crop() == find_crop(image, slot)
    and is_first_reason(reason, image, slot)
    and (reason is :not_licensed) == (found.crop() is not none)
}

pub fn fit(image: Composition, slot: Slot) -> Fit {
  claim is_fit(result, image, slot)

  if find_crop(image, slot) is some(crop) { return :fits(crop) }

  no_text = Slot { size: slot.size }
  if find_crop(Composition { size: image.size, protected: [] }, no_text) is none {
    :too_small
  } else if find_crop(image, no_text) is none {
    :cuts_protected
  } else {
    :under_text
  }
}
