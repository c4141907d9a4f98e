// What the tests of the rules share.
import ./contest { Setup }
import ./story

pub const moderated_story = Setup { ..story.setup, has_moderator: true }
