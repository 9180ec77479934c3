// Where a lead sets the starting limit and the time zone.
import editing { Draft }
import locale
import router
import text_search
import widgets/combobox { Combobox }
import widgets/toasts
import ../../src/team_settings
import ./layout { Shell }

view SettingsScreen() at "/settings" in Shell {
  live saved = await Server.team_settings.current()
  var draft = Draft.of(@saved)

  <title>"Settings"</title>
  <h1>"Settings"</h1>
  <form
    class="card short-form"
    edits={edit @draft}
    key={1}
    on.submit={
      await Server.team_settings.save(form)
      toasts.show("The settings have been saved.", kind: :success)
      router.push("/")
    }
  >
    <div>
      <label>
        "Starting limit"
        <input type="number" min="1" value={edit @draft.starting_limit} required/>
      </label>
      <small class="muted">
        "The points that someone may promise in a five-day week until they have three weeks behind them. After that, their own record sets their limit."
      </small>
    </div>
    <TimeZoneField chosen={@draft.time_zone.text()} on.choose={@draft.time_zone.set(value)}/>
    <footer><button class="primary">"Save settings"</button></footer>
  </form>
}

view TimeZoneField(chosen: Str, on.choose: Text) {
  live names = Server.team_settings.time_zones()
  live matches =
    (@names else []).filter(name => text_search.contains(name, chosen.replace(" ", "_")))

  <div>
    <label>
      "Time zone"
      <Combobox
        text={chosen}
        options={@matches}
        on.input={on.choose(value)}
        on.pick={on.choose(value)}
      >
        view row(name) { {name} }
      </Combobox>
    </label>
    <small class="muted">
      "It says when Monday and Friday begin. "
      if locale.zone_name() is some(here) and here != chosen {
        <button type="button" class="link" on.click={on.choose(here)}>"Use {here}"</button>
      }
    </small>
  </div>
}
