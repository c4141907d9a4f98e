// Ranking methods never see hidden quality.
//
// This file proves it of a whole day. `Visitor.opinion` claims that quality decides only which way
// a vote goes, and `tally.approval_sees_only_votes` that approval comes from the votes alone.
import ../contest { Contest }
import ../day
import ../ranking { Method }
import ../setups { differ_only_in_quality }
import ../tally { AnswerId, day_length }

// Give the answers any other qualities, and a method shows each visitor the very same page, until
// some visitor has reacted differently.
pub proof fn quality_is_hidden(one: Contest, other: Contest, method: Method, now: Int) {
  require differ_only_in_quality(one.setup, other.setup) and 0 <= now < day_length
  require react_alike(one, other, method, now)

  claim one.run(method).visits[now].page == other.run(method).visits[now].page

  tallies_agree(one, other, method, now)
}

// By induction on the minutes, the same reactions leave the same tallies.
proof fn tallies_agree(one: Contest, other: Contest, method: Method, now: Int) {
  require differ_only_in_quality(one.setup, other.setup) and 0 <= now < day_length
  require react_alike(one, other, method, now)

  claim day.found_at(now, one.run(method).visits, one.setup.answers)
    == day.found_at(now, other.run(method).visits, other.setup.answers)

  if now > 0 { tallies_agree(one, other, method, now - 1) }
}

spec fn react_alike(one: Contest, other: Contest, method: Method, until: Int) -> Bool {
  every minute in 0..until {
    every id: AnswerId {
      one.run(method).visits[minute].reaction(id, one.setup.answers)
        == other.run(method).visits[minute].reaction(id, other.setup.answers)
    }
  }
}
