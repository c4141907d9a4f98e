// The clock of chapter 2, which plays the story's day.
import ../rules/story
import ../rules/tally { AnswerId, day_length }

pub const last_minute = day_length - 1

// In minutes. The fraction lets the drawing glide from one visitor to the next.
pub var playhead = 0.0
pub var is_playing = false

pub live minute = @playhead.floor().to_int_clamped(0, last_minute)
pub live is_over = @minute == last_minute

pub fn play() {
  if @is_over { @playhead = 0.0 }
  @is_playing = true
}

pub fn pause_at(to: Int) {
  @is_playing = false
  @playhead = F64(to.clamp(0, last_minute))
}

task advance {
  run while @is_playing

  var last_frame = await Window.next_frame()
  loop {
    now = await Window.next_frame()

    // A hidden tab gets no frames, and the day shouldn't leap ahead when it comes back.
    seconds = min(now - last_frame, 250.0) / 1000.0
    last_frame = now
    @playhead += visitors_a_second(@minute) * seconds
    if @is_over { pause_at(last_minute) }
  }
}

// The day slows down as each answer arrives, so that there's time to read about it.
fn visitors_a_second(at: Int) -> F64 {
  age = at - story.setup.answers[newest_answer(at)].posted
  min(2.0 + F64(age) / 2.0, 50.0)
}

pub fn newest_answer(at: Int) -> AnswerId {
  newest = story.final_tallies.last_where(tally => tally.posted <= at)
    else panic("the story starts with an answer")
  newest.answer
}
