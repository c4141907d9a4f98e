// A setup as it's written in a link: its crowd, its patience, its trial and then its arrivals.
// The long form adds the qualities, and a letter at each end to show that it's all there. That's an
// `m` for a day with the moderator, and otherwise a `q`.
import ./crowd { Patience, Quality }
import ./ranking { TrialLength }
import ./setups { Seed, Setup }
import ./story { has_story_qualities }
import ./tally { Minute, answer_count }

pub fn write(setup: Setup) -> Text {
  claim if has_story_qualities(setup) and not setup.has_moderator {
    spells_short(result, setup)
  } else {
    spells_long(result, setup)
  }

  numbers = write_numbers(setup)
  if setup.has_moderator { return "m-{numbers}-{write_qualities(setup)}-m" }
  if has_story_qualities(setup) { return numbers }
  "q-{numbers}-{write_qualities(setup)}-q"
}

fn write_numbers(setup: Setup) -> Text {
  claim are_numbers(result.bytes.parts('-'), setup)

  arrivals = setup.answers.map(answer => "{answer.posted}").join("-")
  "{setup.seed}-{setup.patience}-{setup.trial_length}-{arrivals}"
}

fn write_qualities(setup: Setup) -> Text {
  claim are_qualities(result.bytes.parts('-'), setup)

  setup.answers.map(answer => "{answer.quality}").join("-")
}

// Returns none if the text is damaged.
pub fn parse(text: Str) -> Setup? {
  claim if result is some(setup) { spells(text, setup) }
  claim every setup: Setup {
    if spells(text, setup) { result == setup }
  }

  claim never panics

  parts = text.split('-').list()
  if parts.size == 8 { return parse_numbers(parts) }
  if parts.size != 15 or parts[0] is not ("q" | "m") or parts[14] != parts[0] { return none }
  var setup = try parse_numbers(parts[1..9])
  setup.has_moderator = parts[0] == "m"
  for id in 0..answer_count {
    setup.answers[id].quality = try Quality.of(try parts[9 + id].to_int())
  }

  setup
}

// Reads the eight numbers that every link has, as a day with the story's qualities and no
// moderator.
fn parse_numbers(parts: [Str]) -> Setup? {
  var answers = story.setup.answers
  for id in 0..answer_count {
    answers[id].posted = try Minute.of(try parts[3 + id].to_int())
  }

  Setup {
    answers,
    seed: try Seed.of(try parts[0].to_int()),
    patience: try Patience.of(try parts[1].to_int()),
    trial_length: try TrialLength.of(try parts[2].to_int()),
    has_moderator: false,
  }
}

// The day on the page, and whether it's only standing in for a link that can't be read.
pub type OpenDay { pub readonly setup: Setup, pub readonly is_link_damaged: Bool }
  // The notice of a damaged link says that this is the story's own day.
  claim if @is_link_damaged { @setup == story.setup }

// `day` is none if the address has no day, which isn't the same as an empty one.
pub fn OpenDay.new(day: Str?) -> OpenDay {
  claim if day is none { result.setup == story.setup and not result.is_link_damaged }

  // A link that spells a day opens it, and is never called damaged.
  claim every setup: Setup {
    if day is some(text) and spells(text, setup) {
      result.setup == setup and not result.is_link_damaged
    }
  }

  // No other day passes for the sender's.
  claim if day is some(text) { result.is_link_damaged or spells(text, result.setup) }
  claim never panics

  text = day else return OpenDay { setup: story.setup, is_link_damaged: false }
  setup = parse(text) else return OpenDay { setup: story.setup, is_link_damaged: true }
  OpenDay { setup, is_link_damaged: false }
}

pub fn OpenDay.change(edit self, next: Setup) {
  claim @setup == next

  // The link counts as damaged until the day really changes, and never again after that.
  claim @is_link_damaged == (old @is_link_damaged and next == old @setup)

  if next != @setup { self = OpenDay { setup: next, is_link_damaged: false } }
}

// A link opens the very day that it was written for.
pub proof fn reads_back(setup: Setup) { claim parse(write(setup)) == setup }

// A link with qualities or the moderator never passes for another day, wherever it's cut short.
pub proof fn cut_short_is_damaged(setup: Setup, text: Str) {
  require setup.has_moderator or not has_story_qualities(setup)
  require write(setup).starts_with(text) and text.size < write(setup).size

  claim OpenDay(text).is_link_damaged

  spec whole = write(setup).bytes
  has_both_ends(whole, setup)

  // What's left is empty or starts with a letter, so only the long form could be read in it.
  if parse(text) is some(other) and spells_long(text, other) {
    nothing_follows(text, other, whole[text.size..], setup)
  }
}

proof fn has_both_ends(text: [u8], setup: Setup) {
  require spells_long(text, setup)

  claim text.size >= 2 and text[0] == letter(setup)
  claim text == text[..text.size - 2] + ['-', letter(setup)]
}

// Whatever is added after the last letter either makes more parts or spoils that one.
proof fn nothing_follows(text: [u8], one: Setup, rest: [u8], other: Setup) {
  require spells_long(text, one) and spells_long(text + rest, other)

  claim rest.size == 0

  has_both_ends(text, one)
  spec front = text[..text.size - 2]
  spec last = [letter(one)] + rest
  parts_join(front, '-', last)
}

spec fn spells(text: [u8], setup: Setup) -> Bool {
  spells_short(text, setup) or spells_long(text, setup)
}

spec fn spells_short(text: [u8], setup: Setup) -> Bool {
  are_numbers(text.parts('-'), setup) and has_story_qualities(setup) and not setup.has_moderator
}

spec fn spells_long(text: [u8], setup: Setup) -> Bool {
  parts = text.parts('-')
  parts.size == 15
    and parts[0] == [letter(setup)]
    and are_numbers(parts[1..9], setup)
    and are_qualities(parts[9..14], setup)
    and parts[14] == [letter(setup)]
}

spec fn letter(setup: Setup) -> u8 {
  if setup.has_moderator { 'm' } else { 'q' }
}

spec fn are_numbers(parts: [[u8]], setup: Setup) -> Bool {
  parts.size == 3 + answer_count
    and parsed_int(parts[0]) == setup.seed
    and parsed_int(parts[1]) == setup.patience
    and parsed_int(parts[2]) == setup.trial_length
    and every id in 0..answer_count { parsed_int(parts[3 + id]) == setup.answers[id].posted }
}

spec fn are_qualities(parts: [[u8]], setup: Setup) -> Bool {
  parts.size == answer_count
    and every id in 0..answer_count { parsed_int(parts[id]) == setup.answers[id].quality }
}
