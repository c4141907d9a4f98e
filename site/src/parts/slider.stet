// The browser's own slider, made safe to scroll over. Chromium moves a slider as soon as a finger
// lands on it, whatever that finger is there for. So its moves count only once the finger has
// turned out to be a tap on a still page, or a sideways drag.
import browser
import ./scrolling { Place }

// How many pixels sideways make a drag. A finger that stops a glide tends to roll a little.
const least_drag = 8.0
const least_drag_after_glide = 32.0

data Landing {
  x: F64,
  y: F64,
  page_place: Place,
  was_gliding: Bool,
  // Where the browser would have put the thumb.
  aim: Int? = none,
}

type Finger = away | resting(Landing) | dragging(from: Int) | stray

pub view Slider(position: Int, on.slide: Int, ...input) {
  var finger = Finger.away
  var landed_at = 0.0

  fn land(event: TouchEvent) {
    touch = event.changed_touches.first() else return
    @finger = :resting(Landing {
      x: touch.client_x,
      y: touch.client_y,
      page_place: scrolling.place(),
      was_gliding: scrolling.was_moving_at(@landed_at),
    })
  }

  fn move(event: TouchEvent) {
    :resting(landing) = @finger else return
    touch = event.changed_touches.first() else return
    (across, down) = ((touch.client_x - landing.x).abs(), (touch.client_y - landing.y).abs())
    least = if landing.was_gliding { least_drag_after_glide } else { least_drag }
    if across > down and across >= least { @finger = :dragging(position) }
  }

  fn lift() {
    if @finger is :resting(landing) and not landing.was_gliding { tap(landing) }
    @finger = :away
  }

  action tap(landing: Landing) {
    queue if running

    // A busy page can hear of a whole touch before the frames that tell it that it was gliding.
    for _ in 0..2 { _ = await Window.next_frame() }
    if landing.aim is some(aim) and scrolling.place() == landing.page_place { on.slide(aim) }
  }

  // The finger is there for something else, so anything that it has done is undone.
  fn give_up() {
    if @finger is :dragging(from) { on.slide(from) }
    if @finger != :away { @finger = :stray }
  }

  // The browser's slider goes by touch events, which go on after their pointer has been canceled.
  fn follow_fingers(element: HTMLElement) {
    element.on_touchstart(event => land(event), passive: true)
    element.on_touchmove(event => move(event), passive: true)
    element.on_touchend(_ => lift())
    element.on_touchcancel(_ => @finger = :away)
  }

  <input
    type="range"
    value={position}
    on.mount={follow_fingers(element)}
    on.pointerdown={@landed_at = event.time_stamp}
    on.pointercancel={give_up()}
    on.input={match @finger {
      :away | :dragging(_) => on.slide(value)
      :resting(landing) => @finger = :resting(Landing { ..landing, aim: value })
      :stray => {}
    }}
    ...
  />
}
