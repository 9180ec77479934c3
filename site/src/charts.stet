// The charts. They're lists whose bars are sized by styles, so that their text can be read at any
// width, and by a screen reader.
import locale
import ../../src/insights { ReasonCount, WeekResult }
import ./promise_parts { percent }
import ./words

// One week's bar. `ceiling` is drawn as a line across it.
data Column { week: WeekResult, kept: Int, total: Int, ceiling: Int? = none, description: Text }

pub view PromisesChart(weeks: List<WeekResult>) {
  live columns = weeks.map(week => Column {
    week,
    kept: week.tally.kept,
    total: week.tally.made,
    description: "kept {week.tally.kept} of {week.tally.made}",
  })

  <ColumnChart id="promises-chart" title="Promises kept each week" columns={@columns}>
    <span class="kept">"Kept"</span>
    <span class="missed">"Missed"</span>
  </ColumnChart>
}

pub view PointsChart(weeks: List<WeekResult>) {
  live columns = weeks.map(week => Column {
    week,
    kept: week.tally.delivered,
    total: week.tally.promised,
    ceiling: week.limit,
    description: "delivered {week.tally.delivered} of {words.points(week.tally.promised)}"
      + (week.limit.map(limit => ", with a limit of {limit}") else ""),
  })

  <ColumnChart id="points-chart" title="Points against the limit" columns={@columns}>
    <span class="kept">"Delivered"</span>
    <span class="missed">"Missed"</span>
    <span class="line">"Limit"</span>
  </ColumnChart>
}

// The children are the legend.
view ColumnChart(title: Str, columns: List<Column>, children: view(), ...section) {
  live tallest = columns.map(column => max(column.total, column.ceiling else 0)).max() else 0

  <section class="card stack" ...>
    <header class="row"><h2>{title}</h2><p class="end legend">children()</p></header>
    <div class="chart-scroll">
      <ol class="column-chart">
        for column in columns key column.week.number { <Bar column={column} tallest={@tallest}/> }
      </ol>
    </div>
  </section>
}

view Bar(column: Column, tallest: Int) {
  live date = locale.date(column.week.monday, :month_and_day)
  live label =
    "{@date}: {column.description}{if column.week.is_excused { ", excused" } else { "" }}"

  <li>
    <a href="/weeks/{column.week.number}" aria-label={@label} data-tip={@label}>
      <span class="plot">
        <span
          class="bar missed"
          style.height="{percent(column.total - column.kept, tallest)}%"
        ></span>
        <span class="bar kept" style.height="{percent(column.kept, tallest)}%"></span>
        if column.ceiling is some(ceiling) {
          <span class="ceiling" style.bottom="{percent(ceiling, tallest)}%">{ceiling}</span>
        }
      </span>
      <b>
        if column.total == 0 { "–" } else { "{column.kept}/{column.total}" }
      </b>
      <small>{@date}</small>
      if column.week.is_excused { <span class="excused">"Excused"</span> }
    </a>
  </li>
}

pub view ReasonsChart(reasons: List<ReasonCount>, unexplained: Int) {
  live most = reasons.first()?.misses else 0

  <section class="card stack">
    <h2>"Why promises were missed"</h2>
    if reasons.is_empty() and unexplained == 0 { <p class="empty">"Nothing was missed."</p> }
    <ol class="reasons-chart">
      for counted in reasons {
        <li>
          <span>{counted.reason.label}</span>
          <small>
            "{counted.misses.with_noun("miss", "misses")} · {words.points(counted.points)}"
          </small>
          <div class="bar missed" style.width="{percent(counted.misses, @most)}%"></div>
        </li>
      }
    </ol>
    if unexplained > 0 {
      <small class="muted">
        "{unexplained.with_noun("miss has", "misses have")} no reason yet."
      </small>
    }
  </section>
}
