// Says which method showed the best answer most often.
import icons { Icon }
import locale
import messages
import ../parts/methods
import ../rules/contest { Contest, Setup }

table Say                                   | text: Literal? {
  verdict                                   | `The verdict`
  wins(method: Text)                        | `{method} showed the best answer most often.`
  tie(methods: Text)                        | `It’s a tie between {methods}.`
  all_tie                                   | `All three methods tie.`
  nobody                                    | `No method showed anyone the best answer.`
  margin(count: Int, lead: Int, next: Text) | `{count, plural, one {# visitor} other {# visitors}} reached it, {lead} more than with {next}.`
  no_margin(count: Int)                     | `{count, plural, one {# visitor} other {# visitors}} reached it with each.`
  post_earlier                              | `Try posting it earlier.`
  read_further                              | `Try letting more readers go on to the next answer.`
}

Say is translated

pub view Verdict(outcome: Contest) {
  <div class="verdict" role="status">
    <Icon name={icons.gavel} aria-label={say(:verdict)}/>
    <div>
      <h3>{headline(outcome)}</h3>
      <p>{detail(outcome)}</p>
    </div>
  </div>
}

fn headline(outcome: Contest) -> Text {
  names = outcome.winners().map(methods.name)
  say(match names.size {
    0 => :nobody
    1 => :wins(names[0])
    2 => :tie(locale.list(names))
    else => :all_tie
  })
}

fn detail(outcome: Contest) -> Text {
  winner = outcome.winners().first() else return advice(outcome.setup)
  most = outcome.run(winner).shown
  second = outcome.runner_up() else return say(:no_margin(most))
  say(:margin(most, most - outcome.run(second).shown, methods.name(second)))
}

// If a best answer had an audience and still went unread, they all gave up before they got to it.
fn advice(setup: Setup) -> Text {
  say(if setup.audience() == 0 { :post_earlier } else { :read_further })
}
