// How well the team, or one person, keeps promises, and what gets in the way.
import avatar { Avatar }
import extra/data_table
import ../../src/insights { PersonResult, Report, WeekCount }
import ./charts { PointsChart, PromisesChart, ReasonsChart }
import ./layout { Shell }
import ./promise_parts { ShareKept }

const periods: List<WeekCount> = [4, 12, 26, 52]

view InsightsScreen(edit person: Text = "", edit weeks: WeekCount = 12) at "/insights" in Shell {
  live report = await Server.insights.report(@person, @weeks)
  live people = await Server.insights.people(@weeks)
  live names = await Server.insights.names()

  <title>"Insights"</title>
  <header>
    <h1>"Insights"</h1>
    <div class="row">
      <select aria-label="Whose promises" value={edit @person}>
        <option value="">"Whole team"</option>
        for id, name in @names key id { <option value={id}>{name}</option> }
      </select>
      <div class="segmented" role="group" aria-label="Period">
        for period in periods key period {
          <button aria-pressed={period == @weeks} on.click={@weeks = period}>
            "{period} weeks"
          </button>
        }
      </div>
    </div>
  </header>
  if @report.total.made == 0 {
    <p class="empty">
      "There's nothing to chart yet. A promise is counted once its week is closed."
    </p>
  } else {
    <Totals report={@report}/>
    <div class="desk">
      <PromisesChart weeks={@report.weeks}/>
      <ReasonsChart reasons={@report.reasons} unexplained={@report.unexplained}/>
    </div>
    if @person.is_empty() {
      <PeopleTable people={@people} weeks={@weeks}/>
    } else {
      <PointsChart weeks={@report.weeks}/>
    }
  }
}

view Totals(report: Report) {
  live total = report.total

  <dl class="stats">
    <div>
      <dt>"Promises kept"</dt>
      <dd>"{@total.percent_kept()}%"</dd>
      <dd>"{@total.kept} of {@total.made}"</dd>
    </div>
    <div>
      <dt>"Points delivered"</dt>
      <dd>{@total.delivered}</dd>
      <dd>"of {@total.promised} promised"</dd>
    </div>
    <div>
      <dt>"Weeks with no misses"</dt>
      <dd>{report.weeks.count(week => week.tally.percent_kept() == 100)}</dd>
      <dd>"of {report.weeks.count(week => week.tally.made > 0)}"</dd>
    </div>
  </dl>
}

view PeopleTable(people: List<PersonResult>, weeks: Int) {
  live columns = [
    data_table.column("name", "Person"),
    data_table.column("tally.kept", "Promises kept"),
    data_table.column("tally.delivered", "Points delivered"),
    data_table.column("limit", "Limit now"),
    data_table.column("percent_kept", "Share kept"),
  ]
  live table = data_table.table(people, person => person.id, @columns, default_sort: "name")

  <data_table.Table table={@table} label="Each person's record">
    view cell(person, field) {
      match field {
        "name" => <span class="row person">
          <Avatar name={person.name}/>
          <a class="row-link" href="/insights?person={person.id}&weeks={weeks}">{person.name}</a>
        </span>
        "tally.kept" => "{person.tally.kept} of {person.tally.made}"
        "tally.delivered" => "{person.tally.delivered} of {person.tally.promised}"
        "limit" => "{person.limit}"
        else => <ShareKept percent_kept={person.percent_kept}/>
      }
    }
  </data_table.Table>
  if @table.page_count > 1 { <data_table.Footer table={@table}/> }
}
