// The day that the reader is experimenting with.
import ../rules/contest { Contest, Setup }
import ../rules/story
import ../rules/tally { AnswerId, Minute }

pub var setup = story.setup

pub live outcome = Contest(@setup)

pub fn load(next: Setup) { @setup = next }

pub fn move_arrival(answer: AnswerId, posted: Minute) { @setup.answers[answer].posted = posted }
