// A setup as it's written in a link: its crowd, its patience, its trial and then its arrivals.
import ./contest { Seed, Setup }
import ./crowd { Patience }
import ./ranking { TrialLength }
import ./story
import ./tally { Minute, answer_count }

pub fn write(setup: Setup) -> Text {
  claim spells(result, setup)

  arrivals = setup.answers.map(answer => "{answer.posted}").join("-")
  "{setup.seed}-{setup.patience}-{setup.trial_length}-{arrivals}"
}

// Returns none if the text is damaged. The qualities are always the story's.
pub fn parse(text: Str) -> Setup? {
  claim if result is some(setup) { spells(text, setup) and has_story_qualities(setup) }
  claim every setup: Setup {
    if spells(text, setup) and has_story_qualities(setup) { result == setup }
  }

  claim never panics

  var numbers = List<Int>()
  for at, part in text.split('-').list() {
    invariant numbers.size == at
    invariant every i in 0..at { parsed_int(text.bytes.parts('-')[i]) == numbers[i] }

    numbers.push(try part.to_int())
  }

  if numbers.size != 3 + answer_count { return none }
  var answers = story.setup.answers
  for id in 0..answer_count { answers[id].posted = try Minute.of(numbers[3 + id]) }

  Setup {
    answers,
    seed: try Seed.of(numbers[0]),
    patience: try Patience.of(numbers[1]),
    trial_length: try TrialLength.of(numbers[2]),
  }
}

// A link opens the very day that it was written for.
pub proof fn reads_back(setup: Setup) {
  require has_story_qualities(setup)

  claim parse(write(setup)) == setup
}

spec fn has_story_qualities(setup: Setup) -> Bool {
  every id in 0..answer_count { setup.answers[id].quality == story.setup.answers[id].quality }
}

spec fn spells(text: [u8], setup: Setup) -> Bool {
  parts = text.parts('-')
  parts.size == 3 + answer_count
    and parsed_int(parts[0]) == setup.seed
    and parsed_int(parts[1]) == setup.patience
    and parsed_int(parts[2]) == setup.trial_length
    and every id in 0..answer_count { parsed_int(parts[3 + id]) == setup.answers[id].posted }
}
