// The ways to order a page. This file imports only the tallies, so it can't see hidden quality.
import ./tally { AnswerId, Tally }

pub type Method = raw | cautious | trial

// How many people have to read a newcomer before its trial ends.
pub type TrialLength = Int where 0 <= it <= 200

pub data Ranking { method: Method, trial_length: TrialLength }

pub fn Ranking.is_on_trial(self, tally: Tally) -> Bool {
  @method == :trial and tally.readers < @trial_length
}

// Smaller keys go nearer the top. Newcomers queue for their trials in the order that they came, and
// any other tie also goes to the earlier answer.
fn Ranking.sort_key(self, tally: Tally) -> (Int, Int, Int) {
  if @is_on_trial(tally) { return (0, 0, tally.posted) }
  merit = match @method {
    :raw => tally.score()
    :cautious | :trial => tally.cautious_approval()
  }

  (1, -merit, tally.posted)
}

// Returns the answers that have been posted by `now`, from the top of the page down.
pub fn Ranking.page(self, tallies: [Tally], now: Int) -> List<Tally> {
  // No method hides an answer, repeats one, shows one early or alters its votes.
  claim is_permutation(result, tallies.filter(tally => tally.posted <= now))
  claim every i in 1..result.size { @may_precede(result[i - 1], result[i]) }

  tallies.filter(tally => tally.posted <= now).sorted_by(tally => @sort_key(tally))
}

// What each method promises about an answer and the one below it.
spec fn Ranking.may_precede(self, above: Tally, below: Tally) -> Bool {
  is_as_approved = above.cautious_approval() >= below.cautious_approval()
  match @method {
    :raw => above.up - above.down >= below.up - below.down
    :cautious => is_as_approved
    :trial => above.readers < @trial_length or (below.readers >= @trial_length and is_as_approved)
  }
}
