// Whether something can be seen, for the tests that lay the page out in Chromium.
import test_tabs { BoundingBox }

pub fn window_of(width: Int, height: Int) -> BoundingBox {
  BoundingBox { x: 0.0, y: 0.0, width: F64(width), height: F64(height) }
}

// A box that isn't drawn is inside nothing.
pub fn is_inside(box: BoundingBox, frame: BoundingBox) -> Bool {
  box.width > 0.0
    and box.height > 0.0
    and frame.x <= box.x
    and box.x + box.width <= frame.x + frame.width
    and frame.y <= box.y
    and box.y + box.height <= frame.y + frame.height
}
