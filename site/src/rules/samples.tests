// Days and visits for tests to start from.
import ./crowd { Visitor }
import ./day { Visit }
import ./setups { Setup }
import ./story
import ./tally { AnswerId, Tally, answer_count }

pub const moderated_story = Setup { ..story.setup, has_moderator: true }

// A visit by someone who reads only the top answer.
pub fn glance(order: [AnswerId]) -> Visit {
  Visit {
    visitor: Visitor { depth: 1, standards: [none; answer_count] },
    page: order.map(answer => Tally { answer, posted: 0 }),
    tallies: [],
  }
}
