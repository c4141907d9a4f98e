// A setup as it's written in a link: its crowd, its patience, its trial and then its arrivals.
// Qualities other than the story's come next, and then a `q` at each end shows that it's all there.
import ./contest { Seed, Setup }
import ./crowd { Patience, Quality }
import ./ranking { TrialLength }
import ./story { has_story_qualities }
import ./tally { Minute, answer_count }

pub fn write(setup: Setup) -> Text {
  claim if has_story_qualities(setup) {
    spells_short(result, setup)
  } else {
    spells_long(result, setup)
  }

  arrivals = setup.answers.map(answer => "{answer.posted}").join("-")
  numbers = "{setup.seed}-{setup.patience}-{setup.trial_length}-{arrivals}"
  if has_story_qualities(setup) { return numbers }
  qualities = setup.answers.map(answer => "{answer.quality}").join("-")
  "q-{numbers}-{qualities}-q"
}

// Returns none if the text is damaged.
pub fn parse(text: Str) -> Setup? {
  claim if result is some(setup) { spells(text, setup) }
  claim every setup: Setup {
    if spells(text, setup) { result == setup }
  }

  claim never panics

  parts = text.split('-').list()
  if parts.size == 8 { return parse_short(parts) }
  if parts.size != 15 or parts[0] != "q" or parts[14] != "q" { return none }
  var setup = try parse_short(parts[1..9])
  for id in 0..answer_count {
    setup.answers[id].quality = try Quality.of(try parts[9 + id].to_int())
  }

  setup
}

// Reads the eight numbers that every link has, and gives the answers the story's qualities.
fn parse_short(parts: [Str]) -> Setup? {
  var answers = story.setup.answers
  for id in 0..answer_count {
    answers[id].posted = try Minute.of(try parts[3 + id].to_int())
  }

  Setup {
    answers,
    seed: try Seed.of(try parts[0].to_int()),
    patience: try Patience.of(try parts[1].to_int()),
    trial_length: try TrialLength.of(try parts[2].to_int()),
  }
}

// The day on the page, and whether it's only standing in for a link that can't be read.
pub type OpenDay { pub readonly setup: Setup, pub readonly is_link_damaged: Bool }
  // The notice of a damaged link says that this is the story's own day.
  claim if @is_link_damaged { @setup == story.setup }

// `day` is none if the address has no day, which isn't the same as an empty one.
pub fn OpenDay.new(day: Str?) -> OpenDay {
  claim if day is none { result.setup == story.setup and not result.is_link_damaged }

  // A link that spells a day opens it, and is never called damaged.
  claim every setup: Setup {
    if day is some(text) and spells(text, setup) {
      result.setup == setup and not result.is_link_damaged
    }
  }

  // No other day passes for the sender's.
  claim if day is some(text) { result.is_link_damaged or spells(text, result.setup) }
  claim never panics

  text = day else return OpenDay { setup: story.setup, is_link_damaged: false }
  setup = parse(text) else return OpenDay { setup: story.setup, is_link_damaged: true }
  OpenDay { setup, is_link_damaged: false }
}

pub fn OpenDay.change(edit self, next: Setup) {
  claim @setup == next

  // The link counts as damaged until the day really changes, and never again after that.
  claim @is_link_damaged == (old @is_link_damaged and next == old @setup)

  if next != @setup { self = OpenDay { setup: next, is_link_damaged: false } }
}

// A link opens the very day that it was written for.
pub proof fn reads_back(setup: Setup) { claim parse(write(setup)) == setup }

// A link with qualities never passes for another day, wherever it's cut short.
pub proof fn cut_short_is_damaged(setup: Setup, text: Str) {
  require not has_story_qualities(setup)
  require write(setup).starts_with(text) and text.size < write(setup).size

  claim OpenDay(text).is_link_damaged
}

spec fn spells(text: [u8], setup: Setup) -> Bool {
  spells_short(text, setup) or spells_long(text, setup)
}

spec fn spells_short(text: [u8], setup: Setup) -> Bool {
  parts = text.parts('-')
  parts.size == 3 + answer_count
    and parsed_int(parts[0]) == setup.seed
    and parsed_int(parts[1]) == setup.patience
    and parsed_int(parts[2]) == setup.trial_length
    and every id in 0..answer_count {
      parsed_int(parts[3 + id]) == setup.answers[id].posted
        and setup.answers[id].quality == story.setup.answers[id].quality
    }
}

spec fn spells_long(text: [u8], setup: Setup) -> Bool {
  parts = text.parts('-')
  parts.size == 15
    and parts[0] == "q".bytes
    and parts[14] == "q".bytes
    and parsed_int(parts[1]) == setup.seed
    and parsed_int(parts[2]) == setup.patience
    and parsed_int(parts[3]) == setup.trial_length
    and every id in 0..answer_count {
      parsed_int(parts[4 + id]) == setup.answers[id].posted
        and parsed_int(parts[9 + id]) == setup.answers[id].quality
    }
}
