// Where the picture is in the window. Only this file finds the canvas, or converts between the
// window's pixels and the picture's units.
import browser
import page { Rect }
import ./picture/layout { Point }
import ./rules/cell { Spot }
import ./rules/lens { Injection }

pub const id = "mountain"
const selector = "#{id}"

pub fn box() -> Rect {
  page.rect(selector) else panic("the picture is always drawn")
}

pub fn has_focus() -> Bool { document.active_element?.id == id }

pub fn focus(may_scroll: Bool) {
  document.element(selector).focus(prevent_scroll: not may_scroll)
}

// False if that place in the window is off the picture, or the help or a toast is in between.
pub fn shows_at(place: Point) -> Bool { document.element_from_point(place.x, place.y)?.id == id }

// The cell at a place in the window, which may be in the sky.
pub fn cell_at(place: Point) -> Spot {
  picture = box()
  layout.spot_at((place - Point { x: picture.x, y: picture.y }) * (layout.width / picture.width))
}

// Where a lens is drawn in the window.
pub fn box_of(injection: Injection) -> Rect {
  picture = box()
  scale = picture.width / layout.width
  (top_left, bottom_right) = layout.lens_bounds(injection)
  Rect {
    x: picture.x + scale * top_left.x,
    y: picture.y + scale * top_left.y,
    width: scale * (bottom_right.x - top_left.x),
    height: scale * (bottom_right.y - top_left.y),
  }
}
