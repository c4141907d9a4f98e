// Whether the page is on the move. Times are in milliseconds, on the clock of an event's stamp.
import browser

// Not every scroll is followed by word of its end, so one also ends if there's no more for this
// long.
const longest_gap = 100.0

pub type Place = (F64, F64)

var moving_until = 0.0

task watch {
  window.on_scroll(_ => @moving_until = window.performance.now() + longest_gap)
  window.on_scrollend(_ => @moving_until = window.performance.now())

  // A page that's zoomed in can glide while the window stays where it is.
  window.visual_viewport?.on_scroll(_ => @moving_until = window.performance.now() + longest_gap)
}

pub fn was_moving_at(time: F64) -> Bool { time < @moving_until }

// The point of the page that's at the screen's top left corner.
pub fn place() -> Place {
  view = window.visual_viewport else return (window.scroll_x, window.scroll_y)
  (view.page_left, view.page_top)
}
