import ./story

expect Setup { ..story.setup, seed: 9999 }.with_next_crowd().seed == 1
