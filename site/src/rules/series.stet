// The same answers put before one crowd after another, to tell a method's worth from its luck.
import ./contest { Contest, Setup }
import ./ranking { Method }

type Round { shown: List<Int>, winners: List<Method> }

pub type Series { latest: Setup, rounds: List<Round> }

// The series starts with the crowd after the setup's own.
pub fn Series.new(setup: Setup) -> Series { Series { latest: setup, rounds: [] } }

pub fn Series.size(self) -> Int { @rounds.size }

pub fn Series.add_crowd(edit self) {
  @latest = @latest.with_next_crowd()
  outcome = Contest(@latest)
  @rounds.push(Round { shown: outcome.runs.map(run => run.shown), winners: outcome.winners() })
}

// How many of each crowd's visitors the method showed the best answer to.
pub fn Series.counts(self, method: Method) -> List<Int> {
  @rounds.map(round => round.shown[Int(method)])
}

// This is rounded to the nearest visitor.
pub fn Series.average(self, method: Method) -> Int? {
  if @rounds.is_empty() { return none }
  (@counts(method).sum() + @rounds.size / 2) / @rounds.size
}

pub fn Series.wins(self, method: Method) -> Int {
  @rounds.count(round => round.winners == [method])
}

pub fn Series.ties(self, method: Method) -> Int {
  @rounds.count(round => round.winners.size > 1 and round.winners.has(method))
}
