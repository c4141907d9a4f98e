// The day that the page tells of.
import ./contest { Setup }
import ./day { Answer }

pub const setup = Setup {
  answers: [
    Answer { posted: 0, quality: 65 },
    Answer { posted: 40, quality: 55 },
    Answer { posted: 120, quality: 72 },
    Answer { posted: 300, quality: 92 },
    Answer { posted: 600, quality: 40 },
  ],
  // This crowd's verdict is a typical one. It was picked because it also gives the worst answer two
  // lucky upvotes, which shows why an approval rate has to be cautious.
  seed: 279,
  patience: 40,
  trial_length: 30,
}
