// What the page makes of a press as it lands. The second half of a double tap works no control, and
// a finger that stops a glide is no tap. finger.stet says what a finger on a slider does next.
//
// A slow page may hear of a press long after it landed, so this goes by stamps, and not by timers.
// They're in milliseconds, and come from handlers in markup or from `performance.now()`. A page
// test's clock drives those two, but not the stamp that one of the browser's own listeners gets.
import browser
import ./finger { Place, Press }

// How long after a tap another can land, and be the second half of a double tap.
const double_tap_time = 500.0

// Not every scroll is followed by word of its end, so one also ends if there's no more for this
// long.
const longest_scroll_gap = 100.0

var landed_at = 0.0
var ignored_until = 0.0
var gliding_until = 0.0

live is_ignored = @landed_at < @ignored_until

// The page's <main>, which notes when each press lands, and keeps an ignored one from its controls.
pub view GuardedMain(children: view(), ...main) {
  <main on.mount={block_ignored(element)} on.pointerdown={@landed_at = event.time_stamp} ...>
    children()
  </main>
}

fn block_ignored(area: HTMLElement) {
  // A slider moves as soon as a mouse's button goes down.
  area.on_mousedown(event => if @is_ignored { event.prevent_default() }, capture: true)
  area.on_click(event => {
    // A key's click has no count.
    if @is_ignored and event.detail > 0 {
      event.prevent_default()
      event.stop_propagation()
    }
  }, capture: true)
}

// Call this when a press has put other controls under the finger.
pub fn ignore_second_tap(first_tap_at: F64) { @ignored_until = first_tap_at + double_tap_time }

pub fn latest() -> Press {
  Press {
    is_ignored: @is_ignored,
    was_gliding: @landed_at < @gliding_until,
    page_place: page_place(),
  }
}

task watch_scrolling {
  window.on_scroll(_ => keep_gliding())
  window.on_scrollend(_ => @gliding_until = window.performance.now())

  // A page that's zoomed in can glide while the window stays where it is.
  window.visual_viewport?.on_scroll(_ => keep_gliding())
}

fn keep_gliding() {
  @gliding_until = window.performance.now() + longest_scroll_gap
}

// Whether the page has stayed where a press found it. A busy page can hear of a whole touch before
// the frames that tell it that it was gliding, so this waits for those.
pub fn has_page_stayed_at(place: Place) -> Bool {
  for _ in 0..2 { _ = await Window.next_frame() }
  page_place() == place
}

fn page_place() -> Place {
  view = window.visual_viewport else return (window.scroll_x, window.scroll_y)
  (view.page_left, view.page_top)
}
