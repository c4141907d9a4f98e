// The same answers put before one crowd after another, to tell a method's worth from its luck.
import ./contest { Contest }
import ./judging
import ./ranking { Method }
import ./setups { Setup }

type Round { shown: List<Int>, winners: List<Method> }
  claim @shown.size == Method.all.size and every count in @shown { count >= 0 }
  claim every method: Method { @winners.has(method) == is_first(@shown, method) }
  claim every i in 1..@winners.size { Int(@winners[i - 1]) < Int(@winners[i]) }

pub type Series { latest: Setup, rounds: List<Round> }

// The series starts with the crowd after the setup's own.
pub fn Series.new(setup: Setup) -> Series {
  claim result.latest == setup and result.rounds.is_empty()

  Series { latest: setup, rounds: [] }
}

pub fn Series.size(self) -> Int { @rounds.size }

pub fn Series.add_crowd(edit self) {
  // It adds the counts of a real contest before the next crowd, and keeps the earlier ones.
  claim @latest == (old @latest).with_next_crowd()
  claim @rounds.size == old @rounds.size + 1 and @rounds[..@rounds.size - 1] == old @rounds
  claim every method: Method {
    @rounds[@rounds.size - 1].shown[Int(method)] == Contest(@latest).run(method).shown
  }

  @latest = @latest.with_next_crowd()
  outcome = Contest(@latest)
  @rounds.push(Round {
    shown: outcome.runs.map(run => run.shown),
    winners: judging.winners(outcome),
  })
}

// How many of each crowd's visitors the method showed a best answer to.
pub fn Series.counts(self, method: Method) -> List<Int> {
  claim result.size == @rounds.size
  claim every at, round in @rounds { result[at] == round.shown[Int(method)] }

  @rounds.map(round => round.shown[Int(method)])
}

// This is rounded to the nearest visitor.
pub fn Series.average(self, method: Method) -> Int? {
  claim (result is none) == @rounds.is_empty()
  claim if result is some(mean) {
    -@rounds.size < 2 * (mean * @rounds.size - @counts(method).sum()) <= @rounds.size
  }

  if @rounds.is_empty() { return none }
  (@counts(method).sum() + @rounds.size / 2) / @rounds.size
}

pub fn Series.wins(self, method: Method) -> Int {
  claim result
    == @rounds.count(round => is_first(round.shown, method) and not is_matched(round.shown, method))

  @rounds.count(round => round.winners == [method])
}

pub fn Series.ties(self, method: Method) -> Int {
  claim result
    == @rounds.count(round => is_first(round.shown, method) and is_matched(round.shown, method))

  @rounds.count(round => round.winners.size > 1 and round.winners.has(method))
}

// The method showed a best answer to somebody, and no other showed it to more.
spec fn is_first(shown: [Int], method: Method) -> Bool {
  shown[Int(method)] > 0 and every count in shown { count <= shown[Int(method)] }
}

spec fn is_matched(shown: [Int], method: Method) -> Bool {
  any other: Method { other != method and shown[Int(other)] == shown[Int(method)] }
}
