// The ways to order a page. This file imports only the tallies, so it can't see hidden quality.
import ./tally { AnswerId, Tally }

pub type Method = raw | cautious | trial

// How many people have to read a newcomer before its trial ends.
pub type TrialLength = Int where 0 <= it <= 200

pub data Ranking { method: Method, trial_length: TrialLength }

pub fn Ranking.is_on_trial(self, tally: Tally) -> Bool {
  @method == :trial and tally.readers < @trial_length
}

// Smaller keys go nearer the top. Newcomers queue for their trials in the order that they came, and
// any other tie also goes to the earlier answer. Within one minute, the earlier letter goes first.
fn Ranking.sort_key(self, tally: Tally) -> (Int, Int, Int, Int) {
  if @is_on_trial(tally) { return (0, 0, tally.posted, tally.answer) }
  merit = match @method {
    :raw => tally.score()
    :cautious | :trial => tally.cautious_approval()
  }

  (1, -merit, tally.posted, tally.answer)
}

// Returns the answers that have been posted by `now`, from the top of the page down.
pub fn Ranking.page(self, tallies: [Tally], now: Int) -> List<Tally> {
  // No method hides an answer, repeats one, shows one early or alters its votes.
  claim is_permutation(result, tallies.filter(tally => tally.posted <= now))
  claim every i in 1..result.size { @may_precede(result[i - 1], result[i]) }

  tallies.filter(tally => tally.posted <= now).sorted_by(tally => @sort_key(tally))
}

// What each method promises about an answer and the one below it. This settles every tie, so it
// leaves a page only one possible order.
spec fn Ranking.may_precede(self, above: Tally, below: Tally) -> Bool {
  came_first =
    above.posted < below.posted or (above.posted == below.posted and above.answer <= below.answer)
  (score, other_score) = (above.up - above.down, below.up - below.down)
  (approval, other_approval) = (above.cautious_approval(), below.cautious_approval())
  leads_on_approval = approval > other_approval or (approval == other_approval and came_first)
  match @method {
    :raw => score > other_score or (score == other_score and came_first)
    :cautious => leads_on_approval
    :trial => if above.readers < @trial_length {
      below.readers >= @trial_length or came_first
    } else {
      below.readers >= @trial_length and leads_on_approval
    }
  }
}
