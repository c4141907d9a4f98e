// Has the page ignore a finger or a mouse for a moment. This goes by when each press landed, since
// a slow page may hear of it much later. Times are in milliseconds, on the clock of an event's
// stamp.
import browser

pub var landed_at = 0.0
var ignored_until = 0.0

// Whether the latest press is one to ignore.
pub live is_ignored = @landed_at < @ignored_until

pub fn land(time: F64) { @landed_at = time }

pub fn ignore_until(time: F64) { @ignored_until = time }

// Keeps an ignored press from the controls within `area`, which has to report each press to `land`.
pub fn guard(area: HTMLElement) {
  // A slider moves as soon as a mouse's button goes down.
  area.on_mousedown(event => if @is_ignored { event.prevent_default() }, capture: true)
  area.on_click(event => {
    // A key's click has no count.
    if @is_ignored and event.detail > 0 {
      event.prevent_default()
      event.stop_propagation()
    }
  }, capture: true)
}
