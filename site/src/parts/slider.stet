// The browser's own slider, made safe to scroll and pinch over. Chromium moves a slider as soon as
// a finger lands on it, whatever that finger is there for. So its moves count only once the finger
// has turned out to be a tap on a still page, or a sideways drag.
import browser
import ./presses
import ./scrolling { Place }

// How many pixels sideways make a drag. It takes more while there's doubt: a finger that stops a
// glide tends to roll, and one that has only just landed may be the first of a pinch.
const least_drag = 8.0
const least_doubtful_drag = 32.0

// How many milliseconds a pinch's second finger may be behind its first.
const pinch_lag = 150.0

data Landing {
  x: F64,
  y: F64,
  time: F64,
  page_place: Place,
  was_gliding: Bool,
  // Where the browser would have put the thumb.
  aim: Int? = none,
}

type Finger = away | resting(Landing) | dragging(from: Int) | stray

pub view Slider(position: Int, on.slide: Int, ...input) {
  var finger = Finger.away

  fn land(event: TouchEvent) {
    if event.touches.size > 1 or presses.is_ignored {
      give_up()
      @finger = :stray
      return
    }

    touch = event.changed_touches.first() else return
    @finger = :resting(Landing {
      x: touch.client_x,
      y: touch.client_y,
      time: event.time_stamp,
      page_place: scrolling.place(),
      was_gliding: scrolling.was_moving_at(presses.landed_at),
    })
  }

  fn move(event: TouchEvent) {
    :resting(landing) = @finger else return
    touch = event.changed_touches.first() else return
    (across, down) = ((touch.client_x - landing.x).abs(), (touch.client_y - landing.y).abs())
    is_in_doubt = landing.was_gliding or event.time_stamp - landing.time < pinch_lag
    least = if is_in_doubt { least_doubtful_drag } else { least_drag }
    if across > down and across >= least { @finger = :dragging(position) }
  }

  fn lift() {
    if @finger is :resting(landing) and not landing.was_gliding { tap(landing) }
    @finger = :away
  }

  action tap(landing: Landing) {
    queue if running

    // A busy page can hear of a whole touch before the frames that tell it that it was gliding.
    for _ in 0..2 { _ = await Window.next_frame() }
    if landing.aim is some(aim) and scrolling.place() == landing.page_place { on.slide(aim) }
  }

  // The finger is there for something else, so anything that it has done is undone.
  fn give_up() {
    if @finger is :dragging(from) { on.slide(from) }
    if @finger != :away { @finger = :stray }
  }

  // The browser's slider goes by touch events, which go on after their pointer has been canceled.
  fn follow_fingers(element: HTMLElement) {
    window.on_touchstart(event => if event.touches.size > 1 { give_up() }, passive: true)
    element.on_touchstart(event => land(event), passive: true)
    element.on_touchmove(event => move(event), passive: true)
    element.on_touchend(event => if event.target_touches.is_empty() { lift() })
    element.on_touchcancel(_ => @finger = :away)
  }

  <input
    type="range"
    value={position}
    on.mount={follow_fingers(element)}
    on.pointercancel={give_up()}
    on.input={match @finger {
      :away | :dragging(_) => on.slide(value)
      :resting(landing) => @finger = :resting(Landing { ..landing, aim: value })
      :stray => {}
    }}
    ...
  />
}
