// What a site can know about an answer. Its quality is left out on purpose, since tallies are all
// that a ranking method is given.

pub const answer_count = 5

// The day runs from 08:00 to midnight, and one visitor comes in each minute of it.
pub const day_length = 960

pub type AnswerId = Int where 0 <= it < answer_count

pub const answer_ids: List<AnswerId> = List.filled_by(answer_count, id => id)

// A number of minutes since 08:00. An answer that's posted at `day_length` has missed everyone.
pub type Minute = Int where 0 <= it <= day_length

// What one visit did with one answer.
pub type Reaction = unreached | read | upvoted | downvoted | already_voted

pub data Tally {
  key answer: AnswerId,
  posted: Minute,
  readers: Int = 0,
  up: Int = 0,
  down: Int = 0,
} where 0 <= up and 0 <= down and up <= readers and down <= readers - up

pub fn Tally.votes(self) -> Int { @up + @down }

pub fn Tally.score(self) -> Int { @up - @down }

// Returns the tally once one more visitor has come and gone.
pub fn Tally.after(self, reaction: Reaction) -> Tally {
  claim result.answer == @answer and result.posted == @posted
  claim result.readers == @readers + Int(reaction is :read | :upvoted | :downvoted)
  claim result.up == @up + Int(reaction == :upvoted)
  claim result.down == @down + Int(reaction == :downvoted)

  match reaction {
    :unreached | :already_voted => self
    :read => Tally { ..self, readers: @readers + 1 }
    :upvoted => Tally { ..self, readers: @readers + 1, up: @up + 1 }
    :downvoted => Tally { ..self, readers: @readers + 1, down: @down + 1 }
  }
}

// The lowest approval rate that the votes make plausible, in millionths. This is the lower end of
// Wilson's 95% interval, so a few votes count for little, however good they are.
pub fn Tally.cautious_approval(self) -> Int {
  if @up == 0 { return 0 }
  z = 1.96
  (up, down, votes) = (F64(@up), F64(@down), F64(@votes()))
  doubt = z * (up * down / votes + z * z / 4.0).sqrt()
  rate = (up + z * z / 2.0 - doubt) / (votes + z * z)
  (rate * 1_000_000.0).round().to_int_clamped(0, 1_000_000)
}

// Approval comes from the votes alone, so it can't look an answer's quality up by its id.
pub proof fn approval_sees_only_votes(one: Tally, other: Tally) {
  require one.up == other.up and one.down == other.down

  claim one.cautious_approval() == other.cautious_approval()
}
