// What a finger on a slider is there for. Chromium moves a slider as soon as a finger lands on it,
// even to scroll or pinch. So its moves count only once the finger has turned out to be a tap on a
// still page, or a sideways drag.

// How many pixels sideways make a drag. It takes more while there's doubt: a finger that stops a
// glide tends to roll, and one that has only just landed may be the first of a pinch.
const least_drag = 8.0
const least_doubtful_drag = 32.0

// How many milliseconds a pinch's second finger may be behind its first.
const pinch_lag = 150.0

// The point of the page that's at the screen's top left corner.
pub type Place = (F64, F64)

// What the page knew as a press landed.
pub data Press { is_ignored: Bool, was_gliding: Bool, page_place: Place }

// Where a finger was on the screen, and when. The time is a touch event's own stamp, which in a
// page test isn't on the clock of presses.stet. So compare it only with another Spot's.
pub data Spot { x: F64, y: F64, time: F64 }

// A tap moves the slider to `aim`, if the page turns out to have stayed at `page_place`.
pub data Tap { aim: Int, page_place: Place }

// `aim` is where the browser would have put the thumb.
pub data Landing { spot: Spot, press: Press, aim: Int? = none }

// - away: no finger is on the slider, so any move is a mouse's or a key's, and counts at once.
// - resting: one has landed, and may yet be a tap, a drag or neither. Its moves are held back.
// - dragging: it has gone sideways, so its moves count. `from` is where the slider was till then.
// - stray: it's there for something else, and nothing counts until it lifts.
pub type Finger = away | resting(Landing) | dragging(from: Int) | stray

// Each of the next three returns where the slider has to go now, or none if it stays put.

pub fn Finger.land(edit self, spot: Spot, press: Press, finger_count: Int) -> Int? {
  if finger_count > 1 or press.is_ignored {
    back = @give_up()
    self = :stray
    return back
  }

  self = :resting(Landing { spot, press })
  none
}

// The browser has moved its slider to `aim`.
pub fn Finger.aim_at(edit self, aim: Int) -> Int? {
  if self is :away | :dragging(_) { return aim }
  if self is :resting(landing) { self = :resting(Landing { ..landing, aim }) }
  none
}

// A scroll or a pinch has begun, so anything that the finger has done is undone.
pub fn Finger.give_up(edit self) -> Int? {
  back: Int? = if self is :dragging(from) { from } else { none }
  if self != :away { self = :stray }
  back
}

// `position` is where the slider is.
pub fn Finger.move(edit self, to: Spot, position: Int) {
  :resting(landing) = self else return
  (across, down) = ((to.x - landing.spot.x).abs(), (to.y - landing.spot.y).abs())
  is_in_doubt = landing.press.was_gliding or to.time - landing.spot.time < pinch_lag
  least = if is_in_doubt { least_doubtful_drag } else { least_drag }
  if across > down and across >= least { self = :dragging(position) }
}

pub fn Finger.lift(edit self) -> Tap? {
  :resting(landing) = replace(edit self, :away) else return none
  if landing.press.was_gliding { return none }
  Tap { aim: try landing.aim, page_place: landing.press.page_place }
}

// The touch was interrupted, as by a call, so it's no tap.
pub fn Finger.cancel(edit self) { self = :away }
