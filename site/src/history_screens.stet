// The list of closed weeks, and the board of each.
import icons { Icon }
import locale
import extra/data_table
import ../../src/board
import ../../src/history
import ./lanes { TeamLanes }
import ./layout { Shell }
import ./promise_parts { ShareKept }
import ./week_header { WeekHeader }
import ./words

view HistoryScreen() at "/weeks" in Shell {
  live weeks = await Server.history.closed_weeks()
  live columns = [
    data_table.column("monday", "Week of"),
    data_table.column("tally.kept", "Promises kept"),
    data_table.column("tally.delivered", "Points delivered"),
    data_table.column("percent_kept", "Share kept"),
  ]
  live table = data_table.table(@weeks, week => "{week.number}", @columns)

  <title>"Past weeks"</title>
  <hgroup>
    <h1>"Past weeks"</h1><p>"Open a week to see its promises, and why any were missed."</p>
  </hgroup>
  <data_table.Table table={@table} label="Past weeks" empty="No week has been closed yet.">
    view cell(week, field) {
      match field {
        "monday" => <a class="row-link" href="/weeks/{week.number}">
          {locale.date(week.monday, :long)}
        </a>
        "tally.kept" => "{week.tally.kept} of {week.tally.made}"
        "tally.delivered" => "{week.tally.delivered} of {week.tally.promised}"
        else => <ShareKept percent_kept={week.percent_kept}/>
      }
    }
  </data_table.Table>
  if @table.page_count > 1 { <data_table.Footer table={@table}/> }
}

view PastWeekScreen(number: Int) at "/weeks/{number}" in Shell {
  live shown = await Server.board.closed(number)

  <title>{words.week_title(@shown.week.monday)}</title>
  <a class="row back" href="/weeks"><Icon name={icons.arrow_left}/>"All past weeks"</a>
  <WeekHeader shown={@shown}/>
  <TeamLanes title="Promises" shown={@shown} standings={@shown.standings}/>
}
