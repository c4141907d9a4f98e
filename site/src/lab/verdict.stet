// Says which method showed a best answer most often.
import icons { Icon }
import locale
import messages
import ../parts/methods
import ../rules/contest { Contest }
import ../rules/judging
import ../rules/setups { Setup }

table Say                                | text: Literal? {
  verdict                                | `The verdict`
  wins(method: Text, is_shared: Bool)    | `{method} showed {is_shared, select, true {a} other {the}} best answer most often.`
  tie(methods: Text)                     | `It’s a tie between {methods}.`
  all_tie                                | `All three methods tie.`
  nobody(is_shared: Bool)                | `No method showed anyone {is_shared, select, true {a} other {the}} best answer.`
  margin(count: Int, lead: Int, next: Text, is_shared: Bool) | `{count, plural, one {# visitor} other {# visitors}} reached {is_shared, select, true {a best answer} other {it}}, {lead} more than with {next}.`
  no_margin(count: Int, is_shared: Bool) | `{count, plural, one {# visitor} other {# visitors}} reached {is_shared, select, true {a best answer} other {it}} with each.`
  post_earlier(is_shared: Bool)          | `Try posting {is_shared, select, true {one} other {it}} earlier.`
  read_further                           | `Try letting more readers go on to the next answer.`
}

Say is translated

pub view Verdict(outcome: Contest) {
  <div class="verdict" role="status">
    <Icon name={icons.gavel} aria-label={say(:verdict)}/>
    <div>
      <h3>{headline(outcome)}</h3>
      <p>{detail(outcome)}</p>
    </div>
  </div>
}

fn headline(outcome: Contest) -> Text {
  names = judging.winners(outcome).map(methods.name)
  is_shared = outcome.setup.is_best_shared()
  say(match names.size {
    0 => :nobody(is_shared)
    1 => :wins(names[0], is_shared)
    2 => :tie(locale.list(names))
    else => :all_tie
  })
}

fn detail(outcome: Contest) -> Text {
  winner = judging.winners(outcome).first() else return advice(outcome.setup)
  is_shared = outcome.setup.is_best_shared()
  most = outcome.run(winner).shown
  second = judging.runner_up(outcome) else return say(:no_margin(most, is_shared))
  say(:margin(most, most - outcome.run(second).shown, methods.name(second), is_shared))
}

// If a best answer had an audience and still went unread, they all gave up before they got to it.
fn advice(setup: Setup) -> Text {
  say(if setup.audience() == 0 { :post_earlier(setup.is_best_shared()) } else { :read_further })
}
