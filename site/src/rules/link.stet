// A setup as it's written in a link: its crowd, its patience, its trial and then its arrivals.
import ./contest { Seed, Setup }
import ./crowd { Patience }
import ./ranking { TrialLength }
import ./story
import ./tally { Minute, answer_count }

pub fn write(setup: Setup) -> Text {
  arrivals = setup.answers.map(answer => "{answer.posted}").join("-")
  "{setup.seed}-{setup.patience}-{setup.trial_length}-{arrivals}"
}

// Returns none if the text is damaged. The qualities are always the story's.
pub fn parse(text: Str) -> Setup? {
  var numbers = List<Int>()
  for part in text.split('-') { numbers.push(try part.to_int()) }
  if numbers.size != 3 + answer_count { return none }
  var answers = story.setup.answers
  for id in 0..answer_count { answers[id].posted = try Minute.of(numbers[3 + id]) }
  Setup {
    answers,
    seed: try Seed.of(numbers[0]),
    patience: try Patience.of(numbers[1]),
    trial_length: try TrialLength.of(numbers[2]),
  }
}
