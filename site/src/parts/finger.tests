const on_still_page = Press { is_ignored: false, was_gliding: false, page_place: (0.0, 70.0) }
const on_gliding_page = Press { ..on_still_page, was_gliding: true }
const start = Spot { x: 100.0, y: 100.0, time: 1000.0 }

// A lone finger that has landed where the browser would put the thumb at 7.
fn landed(press: Press) -> Finger {
  var finger = Finger.away
  expect finger.land(start, press, 1) is none and finger.aim_at(7) is none
  finger
}

// Whether that finger is dragging once it has gone this far, this many milliseconds later.
fn is_drag(was_gliding: Bool, across: F64, down: F64, later: F64) -> Bool {
  var finger = landed(Press { ..on_still_page, was_gliding })
  finger.move(Spot { x: start.x + across, y: start.y + down, time: start.time + later }, 3)
  finger.aim_at(9) == 9
}

test is_drag {
  false, 8.0, 0.0, 150.0    => true
  false, -8.0, 7.0, 150.0   => true
  false, 7.9, 0.0, 150.0    => false
  false, 40.0, -40.0, 150.0 => false
  false, 31.9, 0.0, 149.0   => false
  false, 32.0, 0.0, 149.0   => true
  true, 31.9, 0.0, 900.0    => false
  true, 32.0, 0.0, 900.0    => true
}

test "with no finger on a slider, a move counts at once, even during a pinch elsewhere" {
  var finger = Finger.away
  expect finger.give_up() is none and finger.aim_at(7) == 7
}

test "a finger that lifts from a still page is a tap" {
  var finger = landed(on_still_page)
  expect finger.lift() == Tap { aim: 7, page_place: (0.0, 70.0) } and finger == :away
}

test "a finger is no tap if it stopped a glide, was ignored, scrolled or was interrupted" {
  var gliding = landed(on_gliding_page)
  var ignored = landed(Press { ..on_still_page, is_ignored: true })
  var scrolled = landed(on_still_page), interrupted = landed(on_still_page)
  expect scrolled.give_up() is none and scrolled.aim_at(9) is none
  interrupted.cancel()
  expect gliding.lift() is none and ignored.lift() is none
  expect scrolled.lift() is none and interrupted.lift() is none
}

test "a second finger undoes a drag, whether it lands on the slider or elsewhere" {
  var finger = landed(on_still_page)
  finger.move(Spot { ..start, x: 150.0 }, 3)
  finger.move(Spot { ..start, x: 200.0 }, 5)
  back = if each(true, false) { finger.land(start, on_still_page, 2) } else { finger.give_up() }
  expect back == 3 and finger.aim_at(9) is none and finger.lift() is none
}
