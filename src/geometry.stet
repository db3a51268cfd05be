// Sizes and rectangles in whole pixels. x runs to the right and y down, from the top left corner.
import json { Json }

pub const max_side = 30_000
pub const max_protected = 64

pub type Length = Int where 1 <= it <= max_side
pub type Offset = Int where 0 <= it < max_side

// How much closer a crop is than the largest one, as a percentage.
pub type Zoom = Int where 100 <= it <= 400
pub const no_zoom: Zoom = 100

pub data Dimensions { width: Length, height: Length }

pub data Rect { x: Offset, y: Offset, width: Length, height: Length }
pub Rect is Json

// The first column past the rectangle.
pub fn Rect.right(self) -> Int { @x + @width }

// The first row past the rectangle.
pub fn Rect.bottom(self) -> Int { @y + @height }

pub fn Rect.area(self) -> Int { @width * @height }

pub fn Dimensions.area(self) -> Int { @width * @height }

pub fn Dimensions.holds(self, rect: Rect) -> Bool {
  rect.right() <= @width and rect.bottom() <= @height
}

pub type ProtectedRects = List<Rect> where it.size <= max_protected

// An image's size, and the rectangles in it that must stay visible.
pub data Composition { size: Dimensions, protected: ProtectedRects }
  where protected.all(rect => size.holds(rect))

// A place on a page, and the part of it that text will cover, both in the page's pixels.
pub data Slot { size: Dimensions, text: Rect? = none }
  where if text is some(area) { size.holds(area) } else { true }

test "a rectangle may touch the image's edges, but not cross them" {
  size = Dimensions { width: 10, height: 6 }
  expect size.holds(Rect { x: 0, y: 0, width: 10, height: 6 })
  expect not size.holds(Rect { x: 1, y: 0, width: 10, height: 6 })
  expect not size.holds(Rect { x: 0, y: 1, width: 10, height: 6 })
}
