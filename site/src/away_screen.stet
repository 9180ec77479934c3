// Everyone's days away, and the form that books them.
import avatar { Avatar }
import calls
import icons { Icon }
import locale
import time { Date }
import extra/data_table
import widgets/toasts
import ../../src/away { Absence }
import ../../src/insights
import ./layout { Field, Shell }

view AwayScreen() at "/away" in Shell {
  live shown = await Server.away.list()
  live columns = [
    data_table.column("name", "Who"),
    data_table.column("first", "When", cell_class: "wrap"),
    data_table.column("days", "Days"),
    data_table.actions_column("Actions", width: 130),
  ]
  live table =
    data_table.table(@shown.absences, it => "{it.person_id else ""} {it.first}", @columns)

  <title>"Away"</title>
  <hgroup>
    <h1>"Away"</h1>
    <p>"A week's limit follows the days that you work. Only Monday to Friday count."</p>
  </hgroup>
  <BookingForm viewer_id={@shown.viewer_id} is_lead={@shown.viewer_is_lead}/>
  <data_table.Table table={@table} label="Days away" empty="Nobody is away from this week on.">
    view cell(absence, field) {
      match field {
        "name" => <span class="row person">
          if absence.person_id is none {
            <Icon name={icons.users}/>
          } else {
            <Avatar name={absence.name}/>
          }
          <span class="who">{absence.name}</span>
          if absence.person_id is none { <span class="badge">"Holiday"</span> }
        </span>
        "first" => <span class="when">{dates(absence.first, absence.last)}</span>
        "days" => <span class="days">{absence.days}</span>
        else => <div class="buttons"><RemoveButton absence={absence}/></div>
      }
    }
  </data_table.Table>
  if @table.page_count > 1 { <data_table.Footer table={@table}/> }
}

view BookingForm(viewer_id: Text, is_lead: Bool) {
  live names = Server.insights.names()
  live choices = if is_lead { @names } else { none }
  var chosen = viewer_id  // This is empty for the whole team.
  var first: Date? = none

  // A choice counts only while it's shown, and a lead may be demoted with the form open.
  live who = if @choices is none { viewer_id } else { @chosen }
  live is_holiday = @who.is_empty()

  fn send(last: Date?, is_away: Bool) {
    day = @first else fail calls.invalid("Choose the first day.")
    await save(if @is_holiday { none } else { some(@who) }, day, last else day, is_away)
    @first = none
  }

  <form
    class="card booking-form"
    on.submit={
      await send(form)
      form.reset()
    }
  >
    if @choices is some(choices) {
      <label>
        "For"
        <select value={edit @chosen}>
          for id, name in choices key id { <option value={id}>{name}</option> }
          <option value="">"Whole team (a holiday)"</option>
        </select>
      </label>
    }
    <Field label="First day" type="date" value={edit @first} required/>
    <Field label="Last day (optional)" type="date" name="last"/>
    // Both buttons submit, since only that tells a mistyped date from an empty one.
    <div class="buttons">
      <button class="primary" name="is_away" value="true">
        if @is_holiday { "Mark holiday" } else { "Book" }
      </button>
      <button name="is_away" value="false" disabled={@first is none}>
        if @is_holiday { "Unmark holiday" } else { "Cancel these days" }
      </button>
    </div>
  </form>
}

view RemoveButton(absence: Absence) {
  live verb = if absence.person_id is none { "Unmark" } else { "Cancel" }

  if absence.is_locked {
    <span class="badge"><Icon name={icons.lock}/>"Locked"</span>
  } else if absence.is_viewers_to_change {
    <button
      class="small"
      aria-label="{@verb} {dates(absence.first, absence.last)} for {absence.name}"
      on.click={await save(absence.person_id, absence.first, absence.last, false)}
    >
      {@verb}
    </button>
  }
}

// With no `person_id`, it's a holiday.
fn save(person_id: Text?, first: Date, last: Date, is_away: Bool) {
  if person_id is some(id) {
    await Server.away.set_booked(id, first, last, is_away)
  } else {
    await Server.away.set_holiday(first, last, is_away)
  }

  toasts.show("{done(person_id is none, is_away)}: {dates(first, last)}.", kind: :success)
}

table done(is_holiday: Bool, is_away: Bool) -> Str {
  false | true  => "Booked"
  false | false => "Cancelled"
  true  | true  => "Holiday marked"
  true  | false => "Holiday unmarked"
}

fn dates(first: Date, last: Date) -> Text {
  if first == last { locale.date(first) } else { "{locale.date(first)} to {locale.date(last)}" }
}
