// What the tests of the rules share.
import ./setups { Setup }
import ./story

pub const moderated_story = Setup { ..story.setup, has_moderator: true }
