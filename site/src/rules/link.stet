// A setup as it's written in a link: its crowd, its patience, its trial and then its arrivals.
import ./contest { Seed, Setup }
import ./crowd { Patience }
import ./ranking { TrialLength }
import ./story
import ./tally { Minute, answer_count }

pub fn write(setup: Setup) -> Text {
  claim spells(result, setup)

  arrivals = setup.answers.map(answer => "{answer.posted}").join("-")
  "{setup.seed}-{setup.patience}-{setup.trial_length}-{arrivals}"
}

// Returns none if the text is damaged. The qualities are always the story's.
pub fn parse(text: Str) -> Setup? {
  claim if result is some(setup) { spells(text, setup) and has_story_qualities(setup) }
  claim every setup: Setup {
    if spells(text, setup) and has_story_qualities(setup) { result == setup }
  }

  claim never panics

  var numbers = List<Int>()
  for at, part in text.split('-').list() {
    invariant numbers.size == at
    invariant every i in 0..at { parsed_int(text.bytes.parts('-')[i]) == numbers[i] }

    numbers.push(try part.to_int())
  }

  if numbers.size != 3 + answer_count { return none }
  var answers = story.setup.answers
  for id in 0..answer_count { answers[id].posted = try Minute.of(numbers[3 + id]) }

  Setup {
    answers,
    seed: try Seed.of(numbers[0]),
    patience: try Patience.of(numbers[1]),
    trial_length: try TrialLength.of(numbers[2]),
  }
}

// The day on the page, and whether it's only standing in for a link that can't be read.
pub type OpenDay { pub readonly setup: Setup, pub readonly is_link_damaged: Bool }
  // The notice of a damaged link says that this is the story's own day.
  claim if @is_link_damaged { @setup == story.setup }

// `day` is none if the address has no day, which isn't the same as an empty one.
pub fn OpenDay.new(day: Str?) -> OpenDay {
  claim if day is none { result.setup == story.setup and not result.is_link_damaged }

  // A link that spells a day opens it, and is never called damaged.
  claim every setup: Setup {
    if day is some(text) and spells(text, setup) and has_story_qualities(setup) {
      result.setup == setup and not result.is_link_damaged
    }
  }

  // No other day passes for the sender's.
  claim if day is some(text) { result.is_link_damaged or spells(text, result.setup) }
  claim never panics

  text = day else return OpenDay { setup: story.setup, is_link_damaged: false }
  setup = parse(text) else return OpenDay { setup: story.setup, is_link_damaged: true }
  OpenDay { setup, is_link_damaged: false }
}

pub fn OpenDay.change(edit self, next: Setup) {
  claim @setup == next

  // The link counts as damaged until the day really changes, and never again after that.
  claim @is_link_damaged == (old @is_link_damaged and next == old @setup)

  if next != @setup { self = OpenDay { setup: next, is_link_damaged: false } }
}

// A link opens the very day that it was written for.
pub proof fn reads_back(setup: Setup) {
  require has_story_qualities(setup)

  claim parse(write(setup)) == setup
}

spec fn has_story_qualities(setup: Setup) -> Bool {
  every id in 0..answer_count { setup.answers[id].quality == story.setup.answers[id].quality }
}

spec fn spells(text: [u8], setup: Setup) -> Bool {
  parts = text.parts('-')
  parts.size == 3 + answer_count
    and parsed_int(parts[0]) == setup.seed
    and parsed_int(parts[1]) == setup.patience
    and parsed_int(parts[2]) == setup.trial_length
    and every id in 0..answer_count { parsed_int(parts[3 + id]) == setup.answers[id].posted }
}
