// Scrolls the page to something that the player has to see.
import browser
import page { Rect }

// Whole pixels down from the top of the window.
data Span { top: Int, bottom: Int }

// What's scrolled to stops this far from the edge, if there's room.
const margin = 8

// Brings the boxes into view together, leaving out any that's none. If they can't all fit, the
// lowest wins.
pub fn show(parts: [Rect?]) {
  boxes = parts.filter_map(it => it)
  spans = boxes.map(span_of)
  wanted = Span {
    top: spans.map(it => it.top).min() else return,
    bottom: spans.map(it => it.bottom).max() else return,
  }

  down = distance(wanted, room_for(boxes))
  if down != 0 { window.scroll_by(top: down) }
}

// How far down to scroll.
fn distance(wanted: Span, room: Span) -> Int {
  claim (result == 0) == (room.top <= wanted.top and wanted.bottom <= room.bottom)
    or wanted.bottom - wanted.top > room.bottom - room.top
  claim wanted.bottom - result <= room.bottom
  claim if wanted.bottom - wanted.top <= room.bottom - room.top { wanted.top - result >= room.top }

  (least, most) = (wanted.bottom - room.bottom, wanted.top - room.top)
  if least <= 0 <= most { return 0 }
  max(least, if most < 0 { most - margin } else { min(least + margin, most) })
}

// The window, less any toasts that could cover a box. They're at its top or at its foot.
fn room_for(boxes: [Rect]) -> Span {
  whole = Span { top: 0, bottom: Window.size().1 }
  toasts = page.rect(".toasts:has(.toast)") else return whole
  if not boxes.any(box => Rect { ..box, y: toasts.y }.overlaps(toasts)) { return whole }
  covered = span_of(toasts)
  if covered.top < whole.bottom - covered.bottom {
    Span { ..whole, top: covered.bottom }
  } else {
    Span { ..whole, bottom: covered.top }
  }
}

fn span_of(box: Rect) -> Span {
  Span {
    top: box.y.floor().to_int() else panic("a box has a place"),
    bottom: (box.y + box.height).ceil().to_int() else panic("a box has a size"),
  }
}
