// The day that the page tells of.
import ./crowd
import ./day { Answer, Visit }
import ./ranking { Ranking }
import ./setups { Setup }
import ./tally { AnswerId, Tally, day_length }

// The answers' ids, by author.
pub const ah_fei: AnswerId = 0
pub const little_bao: AnswerId = 1
pub const teacher_chen: AnswerId = 2
pub const auntie_ding: AnswerId = 3
pub const ermao: AnswerId = 4

pub const setup = Setup {
  answers: [
    Answer { posted: 0, quality: 65 },
    Answer { posted: 40, quality: 55 },
    Answer { posted: 120, quality: 72 },
    Answer { posted: 300, quality: 92 },
    Answer { posted: 600, quality: 40 },
  ],
  // This crowd's verdict is a typical one. It was picked because it also gives the worst answer two
  // lucky upvotes, which shows why an approval rate has to be cautious.
  seed: 279,
  patience: 40,
  trial_length: 30,
  has_moderator: false,
}

pub fn has_story_qualities(other: Setup) -> Bool {
  claim result == every id: AnswerId { other.answers[id].quality == setup.answers[id].quality }

  other.answers.map(answer => answer.quality) == setup.answers.map(answer => answer.quality)
}

// The story's day as most sites would order it.
pub fn visits() -> List<Visit> {
  // It keeps the same rules as a day in a contest does.
  claim day.is_day(
    result,
    Ranking { method: :raw, trial_length: setup.trial_length },
    setup.answers,
    crowd.gather(setup.seed, setup.patience),
  )

  day.play(setup.ranking(:raw), setup.answers, setup.visitors())
}

pub const final_tallies: List<Tally> = visits()[day_length - 1].tallies
