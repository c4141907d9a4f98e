// A bead shows what one visitor did with one answer.
import messages
import ../rules/tally { Reaction }

table Say       | text: Literal? {
  unreached     | `never reached`
  just_read     | `read`
  upvoted       | `voted up`
  downvoted     | `voted down`
  already_voted | `already voted`
}

Say is translated

pub fn describe(reaction: Reaction) -> Text {
  say(match reaction {
    :unreached => :unreached
    :read => :just_read
    :upvoted => :upvoted
    :downvoted => :downvoted
    :already_voted => :already_voted
  })
}

// It takes the color of the author's class that it's inside.
pub view Bead(reaction: Reaction) { <i class="bead {reaction.name}"></i> }

pub view Legend() {
  <span class="legend">
    for reaction in [Reaction.read, Reaction.upvoted, Reaction.downvoted] {
      <span><Bead reaction={reaction}/>{describe(reaction)}</span>
    }
  </span>
}
