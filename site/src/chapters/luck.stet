// Chapter 4: the reader's day, put before a hundred other crowds.
import fields
import icons { Icon }
import messages
import extra/data_table
import ../lab/state
import ../parts/chapter { Heading }
import ../parts/format
import ../parts/methods
import ../rules/ranking { Method }
import ../rules/series { Series }
import ../rules/tally { day_length }

table Say                         | text: Literal? {
  title                           | `Was it just luck?`
  lead                            | `A few early votes can decide a whole day. Keep the qualities, arrival times and settings that you chose above, and try them on other people. Each dot is one crowd.`
  start(total: Int)               | `Try {total} other crowds`
  progress(done: Int, total: Int) | `{done} of {total} crowds tried`
  results                         | `Results for each method`
  method                          | `Method`
  spread(is_shared: Bool)         | `Visitors who reached {is_shared, select, true {a} other {the}} best answer`
  average                         | `Average`
  wins                            | `Won`
  ties                            | `Tied first`
}

Say is translated

const crowd_count = 100

data Standing { method: Method, average: Int?, wins: Int, ties: Int }
Standing is fields.Fields

var tried = Series(state.setup)

action try_crowds() {
  skip if running

  while @tried.size() < crowd_count {
    @tried.add_crowd()
    _ = await Window.next_frame()
  }
}

// Results for a day that has since been changed would mislead.
task forget_old_results {
  restart on state.setup

  try_crowds.stop()
  @tried = Series(state.setup)
}

pub view Luck() {
  <section id="luck" class="stack">
    <Heading number={4} title={say(:title)} lead={say(:lead)}/>
    <div class="panel stack">
      <div class="row">
        <button class="primary" disabled={@tried.size() > 0} on.click={try_crowds()}>
          <Icon name={icons.users}/>{say(:start(crowd_count))}
        </button>
        <small class="muted">{say(:progress(@tried.size(), crowd_count))}</small>
      </div>
      <Standings/>
    </div>
  </section>
}

view Standings() {
  live rows = Method.all.map(method => Standing {
    method,
    average: @tried.average(method),
    wins: @tried.wins(method),
    ties: @tried.ties(method),
  })

  live columns = [
    data_table.column("method", say(:method), sortable: false, width: 190),
    data_table.column(
      "spread",
      say(:spread(state.setup.is_best_shared())),
      sortable: false,
      has_data: false,
    ),
    data_table.column("average", say(:average), width: 110, numeric: true),
    data_table.column("wins", say(:wins), width: 90, numeric: true),
    data_table.column("ties", say(:ties), width: 120, numeric: true),
  ]
  live standings = data_table.table(@rows, row => row.method.name, @columns)

  <data_table.Table table={@standings} label={say(:results)}>
    view cell(row, field) {
      match field {
        "method" => <h3>{methods.name(row.method)}</h3>
        "spread" => <Spread counts={@tried.counts(row.method)}/>
        else => <b>
          {if @tried.size() == 0 { "–" } else { @standings.cell_text(row, field) }}
        </b>
      }
    }
  </data_table.Table>
}

// The dots' heights mean nothing, and only keep them from hiding each other.
view Spread(counts: [Int]) {
  <div class="spread" aria-hidden="true">
    <div class="dots">
      for count in 0..=day_length by day_length / 4 {
        <span class="mark" style.left="{format.share_of_day(count)}%">
          <small>"{count}"</small>
        </span>
      }
      for at, count in counts key at {
        <i style.left="{format.share_of_day(count)}%" style.top="{at * 37 % 100}%"></i>
      }
    </div>
  </div>
}
