// The browser's own slider, made safe to scroll and pinch over. It passes each event to its Finger,
// which says whether the slider moves.
import browser
import ./finger { Finger, Spot, Tap }
import ./presses

pub view Slider(position: Int, on.slide: Int, ...input) {
  var finger = Finger.away

  fn slide(to: Int?) {
    if to is some(next) { on.slide(next) }
  }

  fn land(event: TouchEvent) {
    if spot_of(event) is some(spot) {
      slide(@finger.land(spot, presses.latest(), event.touches.size))
    }
  }

  fn move(event: TouchEvent) {
    if spot_of(event) is some(spot) { @finger.move(spot, position) }
  }

  fn give_up() { slide(@finger.give_up()) }

  fn lift() {
    if @finger.lift() is some(tap) { finish_tap(tap) }
  }

  action finish_tap(tap: Tap) {
    queue if running

    if await presses.has_page_stayed_at(tap.page_place) { on.slide(tap.aim) }
  }

  // The browser's slider goes by touch events, which go on after their pointer has been canceled.
  fn follow_fingers(element: HTMLElement) {
    window.on_touchstart(event => if event.touches.size > 1 { give_up() }, passive: true)
    element.on_touchstart(event => land(event), passive: true)
    element.on_touchmove(event => move(event), passive: true)
    element.on_touchend(event => if event.target_touches.is_empty() { lift() })
    element.on_touchcancel(_ => @finger.cancel())
  }

  <input
    type="range"
    value={position}
    on.mount={follow_fingers(element)}
    on.pointercancel={give_up()}
    on.input={slide(@finger.aim_at(value))}
    ...
  />
}

fn spot_of(event: TouchEvent) -> Spot? {
  touch = try event.changed_touches.first()
  Spot { x: touch.client_x, y: touch.client_y, time: event.time_stamp }
}
