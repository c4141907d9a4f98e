import ./link
import ./story { auntie_ding }

test "each change to a day leaves the rest of it as it was" {
  start = link.parse("m-1-2-3-4-5-6-7-8-9-10-11-12-13-m") else panic("this link is whole")
  (changed, expected) = each(
    (start.with_quality(auntie_ding, 99), "m-1-2-3-4-5-6-7-8-9-10-11-99-13-m"),
    (start.with_arrival(auntie_ding, 99), "m-1-2-3-4-5-6-99-8-9-10-11-12-13-m"),
    (start.with_patience(99), "m-1-99-3-4-5-6-7-8-9-10-11-12-13-m"),
    (start.with_trial_length(99), "m-1-2-99-4-5-6-7-8-9-10-11-12-13-m"),
    (start.with_moderator(false), "q-1-2-3-4-5-6-7-8-9-10-11-12-13-q"),
    (start.with_next_crowd(), "m-2-2-3-4-5-6-7-8-9-10-11-12-13-m"),
  )
  expect link.write(changed) == expected
}

expect Setup { ..story.setup, seed: 9999 }.with_next_crowd().seed == 1
