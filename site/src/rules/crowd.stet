// The visitors. All of a visitor's luck is drawn here, before any page has been ordered, so the
// same person can be shown any number of pages.
import random
import ./tally { AnswerId, Minute, Reaction, answer_count, day_length }

// The share of its voters, in percent, that an answer would please if everyone read it.
pub type Quality = Int where 0 <= it <= 100

// The chance, in percent, that someone who has read an answer goes on to the next.
pub type Patience = Int where 0 <= it <= 100

pub type Depth = Int where 1 <= it <= answer_count

const voting_chance = 50

// The least quality that the moderator votes up.
pub const moderator_standard: Quality = 70

pub data Visitor {
  // How many answers they read before they give up.
  depth: Depth,
  // For each answer, the least quality that they'd vote up, or none if they wouldn't bother to
  // vote.
  standards: [Quality?; answer_count],
  // When they were last here. Only the moderator comes back, and she leaves no answer without her
  // vote.
  last_visit: Int? = none,
}

// Whether they've been here before, at or after this minute.
pub fn Visitor.was_here_since(self, minute: Minute) -> Bool {
  @last_visit is some(last) and last >= minute
}

// What the visitor does when they first get as far as this answer.
pub fn Visitor.opinion(self, answer: AnswerId, quality: Quality) -> Reaction {
  // Quality decides which way they vote, and never whether they read or vote.
  claim result is :read | :upvoted | :downvoted
  claim (result == :read) == (@standards[answer] is none)
  claim if @standards[answer] is some(least) { (result == :upvoted) == (least <= quality) }

  standard = @standards[answer] else return :read
  if quality >= standard { :upvoted } else { :downvoted }
}

fn moderator_at(minute: Int) -> Visitor {
  Visitor {
    depth: answer_count,
    standards: [moderator_standard; answer_count],
    last_visit: if minute >= 60 { minute - 60 } else { none },
  }
}

// The day starts on the hour, at 08:00.
pub fn is_on_the_hour(minute: Int) -> Bool { minute % 60 == 0 }

// How many of the moderator's visits from this minute on aren't the first of them. The day ends on
// the hour, so she has one visit for each whole hour that's left.
pub fn moderator_returns_from(minute: Minute) -> Int {
  visits = (day_length - minute) / 60
  max(visits - 1, 0)
}

// Returns who comes in each minute. The whole crowd is drawn before the moderator takes anyone's
// place, so she uses up nobody else's luck.
pub fn roster(seed: Int, patience: Patience, has_moderator: Bool) -> List<Visitor> {
  spec usual = gather(seed, patience)
  claim result.size == day_length
  claim every minute, visitor in result {
    visitor == if has_moderator and minute % 60 == 0 { moderator_at(minute) } else { usual[minute] }
  }

  var visitors = gather(seed, patience)
  for minute in 0..day_length {
    if has_moderator and is_on_the_hour(minute) { visitors[minute] = moderator_at(minute) }
  }

  visitors
}

// Returns a day's usual visitors. A seed gives people with the same tastes, whatever their
// patience is.
pub fn gather(seed: Int, patience: Patience) -> List<Visitor> {
  claim result.size == day_length and every visitor in result { visitor.last_visit is none }
  claim if patience == 100 {
    every visitor in result { visitor.depth == answer_count }
  }

  var rng = random.new(seed)
  List.filled_by(day_length, _ => draw_visitor(edit rng, patience))
}

fn draw_visitor(edit rng: random.Rng, patience: Patience) -> Visitor {
  claim result.last_visit is none
  claim if patience == 100 { result.depth == answer_count }

  var visitor = Visitor { depth: answer_count, standards: [none; answer_count] }
  for answer in 0..answer_count {
    would_vote = rng.below(100) < voting_chance
    standard = Quality(rng.between(1, 100))
    if would_vote { visitor.standards[answer] = standard }
  }

  for depth in 1..answer_count {
    if rng.below(100) >= patience { visitor.depth = min(visitor.depth, depth) }
  }

  visitor
}
