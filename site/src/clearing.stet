// Keeps notices off the title and the main buttons. No fixed place would do, since on a phone those
// span the page and scroll through every part of the window.
import browser
import page { Rect }

const margin = 12.0

// Our own toasts, and the notices that Stet gives by itself, as when a save fails.
const notices = ".toasts:has(.toast), #notices:has(*)"

// The highest place for a notice where it covers none of `taken`, or else the window's top.
fn clear_top(notice: Rect, taken: [Rect], window_height: F64) -> F64 {
  var top = margin
  while taken.first_where(box => box.overlaps(Rect { ..notice, y: top })) is some(covered) {
    top = covered.y + covered.height + margin
  }

  if top + notice.height <= window_height { top } else { margin }
}

fn box_of(element: Element) -> Rect {
  box = element.get_bounding_client_rect()
  Rect { x: box.x, y: box.y, width: box.width, height: box.height }
}

fn place_notices() {
  var taken = document.query_selector_all(".keep-clear").list().map(box_of)
  for notice in document.query_selector_all(notices).list() {
    top = clear_top(box_of(notice), taken, F64(Window.size().1))
    notice.as<HTMLElement>()?.style.set_property("--notice-top", "{top}px")
    taken.push(box_of(notice))
  }
}

pub fn keep_notices_clear() {
  loop {
    if page.exists(notices) {
      place_notices()
      _ = await Window.next_frame()
    } else {
      await Window.wait_for_match(notices)
    }
  }
}
