// What the ranking methods are called, and how each is explained.
import messages
import ../rules/ranking { Method }

table Say                  | text: Literal? {
  raw                      | `Raw score`
  cautious                 | `Cautious approval`
  trial                    | `Newcomer’s trial`
  raw_rule                 | `Upvotes minus downvotes. The biggest pile goes on top.`
  cautious_rule            | `The share of votes that are up, marked down while they’re few: 2 of 2 counts as 34%, and 55 of 59 as 84%.`
  trial_rule(readers: Int) | `New answers queue at the top until {readers, plural, one {# person has} other {# people have}} read them. Then cautious approval takes over.`
}

Say is translated

pub fn name(method: Method) -> Text {
  say(match method {
    :raw => :raw
    :cautious => :cautious
    :trial => :trial
  })
}

pub fn rule(method: Method, trial_length: Int) -> Text {
  say(match method {
    :raw => :raw_rule
    :cautious => :cautious_rule
    :trial => :trial_rule(trial_length)
  })
}
