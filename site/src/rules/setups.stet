// All that decides a day: the answers, the crowd and the settings.
import ./crowd { Patience, Quality, Visitor }
import ./day { Answers }
import ./ranking { Method, Ranking, TrialLength }
import ./tally { AnswerId, Minute, answer_count, answer_ids, day_length }

const last_seed = 9999

pub type Seed = Int where 1 <= it <= last_seed

pub data Setup {
  answers: Answers,
  seed: Seed,
  patience: Patience,
  trial_length: TrialLength,
  has_moderator: Bool,
}

pub fn Setup.visitors(self) -> List<Visitor> { crowd.roster(@seed, @patience, @has_moderator) }

pub fn Setup.is_moderator_at(self, minute: Int) -> Bool {
  claim result == (@has_moderator and minute % 60 == 0)

  @has_moderator and crowd.is_on_the_hour(minute)
}

pub fn Setup.ranking(self, method: Method) -> Ranking {
  // The answers have no say in how a method is set up.
  claim result.method == method and result.trial_length == @trial_length

  Ranking { method, trial_length: @trial_length }
}

// Each `with_` function is one change that the reader can make to a day.

pub fn Setup.with_quality(self, answer: AnswerId, quality: Quality) -> Setup {
  claim differ_only_in_quality(self, result)
  claim every id: AnswerId {
    result.answers[id].quality == if id == answer { quality } else { @answers[id].quality }
  }

  var changed = self
  changed.answers[answer].quality = quality
  changed
}

pub fn Setup.with_arrival(self, answer: AnswerId, posted: Minute) -> Setup {
  var changed = self
  changed.answers[answer].posted = posted
  changed
}

pub fn Setup.with_patience(self, patience: Patience) -> Setup { Setup { ..self, patience } }

pub fn Setup.with_trial_length(self, trial_length: TrialLength) -> Setup {
  Setup { ..self, trial_length }
}

pub fn Setup.with_moderator(self, has_moderator: Bool) -> Setup { Setup { ..self, has_moderator } }

pub fn Setup.with_next_crowd(self) -> Setup {
  // Only the crowd changes, and none comes round again until all of the others have.
  claim result.answers == @answers and result.patience == @patience
  claim result.trial_length == @trial_length and result.has_moderator == @has_moderator
  claim result.seed == if @seed == last_seed { 1 } else { @seed + 1 }

  Setup { ..self, seed: @seed % last_seed + 1 }
}

// Every answer of the highest quality is a best answer, even one that's posted too late.
pub fn Setup.is_best(self, answer: AnswerId) -> Bool {
  claim result == every other in @answers { @answers[answer].quality >= other.quality }

  not @answers.any(other => other.quality > @answers[answer].quality)
}

pub fn Setup.best_answers(self) -> List<AnswerId> {
  claim every id: AnswerId { result.count_of(id) == Int(@is_best(id)) }

  answer_ids.filter(id => @is_best(id))
}

pub fn Setup.is_best_shared(self) -> Bool {
  claim result == any id: AnswerId { @is_best(id) and id != @earliest_best() }

  @best_answers().size > 1
}

pub fn Setup.earliest_best(self) -> AnswerId {
  claim @is_best(result)
  claim every id: AnswerId {
    if @is_best(id) { @answers[result].posted <= @answers[id].posted }
  }

  var best: AnswerId = 0
  for id in 1..answer_count {
    (one, other) = (@answers[id], @answers[best])
    if one.quality > other.quality or (one.quality == other.quality and one.posted < other.posted) {
      best = id
    }
  }

  best
}

// When the earliest best answer is posted.
pub fn Setup.best_posted(self) -> Minute {
  claim any id: AnswerId { @is_best(id) and result == @answers[id].posted }
  claim every id: AnswerId {
    if @is_best(id) { result <= @answers[id].posted }
  }

  @answers[@earliest_best()].posted
}

// How many people come once a best answer has been posted. That's one for each visit, except when
// the moderator comes back.
pub fn Setup.audience(self) -> Int {
  visits = day_length - @best_posted()
  if @has_moderator { visits - crowd.moderator_returns_from(@best_posted()) } else { visits }
}

pub spec fn differ_only_in_quality(one: Setup, other: Setup) -> Bool {
  other == Setup { ..one, answers: other.answers }
    and every id: AnswerId { one.answers[id].posted == other.answers[id].posted }
}
