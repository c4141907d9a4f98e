// Every method faces the same visitors.
//
// The claim on the type Contest says that all three runs have one roster. This file proves that the
// answers have no say in who's on it, and that the moderator changes nobody else.
import ../contest { Contest }
import ../crowd
import ../ranking { Method }
import ../setups { Setup, differ_only_in_quality }
import ../tally { day_length }

// Changing a quality changes no visitor, all day long and however differently the votes fall.
pub proof fn quality_changes_no_visitor(one: Contest, other: Contest, method: Method, now: Int) {
  require differ_only_in_quality(one.setup, other.setup) and 0 <= now < day_length

  claim one.run(method).visits[now].visitor == other.run(method).visits[now].visitor
}

// Without the moderator a day has just the usual crowd, and with her only the visitors on the hour
// are replaced. So her switch changes nobody else, however differently the votes fall.
pub proof fn usual_visitors_stay(contest: Contest, method: Method, now: Int) {
  require 0 <= now < day_length and not contest.setup.is_moderator_at(now)

  claim contest.run(method).visits[now].visitor
    == crowd.gather(contest.setup.seed, contest.setup.patience)[now]
}
