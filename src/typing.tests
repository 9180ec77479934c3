// A stray step mustn't lose someone's words without asking, whether or not they've been saved yet.
import test_tabs { BrowserTab, css }
import server/scenarios { TestClient }
import ./backlog
import ./main { play }
import ./scenes {
  board_for, card_called, close_on_friday, explaining, lock_week, make_promise, ready_lead,
}

// Each place where words are typed, and the button that opens it. Add a row for a new form.
table Place     | address: Str | opener: Str?              | field: Str {
  new_promise   | "/"          | none                      | "Task"
  promise_title | "/"          | "Edit Report"             | "New title"
  new_task      | "/backlog"   | none                      | "New task"
  task_title    | "/backlog"   | "Edit Old idea"           | "Title"
  warning       | "/"          | "I won't make it: Report" | "Private note"
  owed_reason   | "/"          | "Give a reason: Report"   | "Private note"
  past_reason   | "/weeks/1"   | "Give a reason: Report"   | "Private note"
}

// `press` moves the focus by that many controls, and presses whichever it reaches.
type Stray = escape | click_away | reload | press(Int)

const words = "Precious words"

fn typing_in(place: Place) -> BrowserTab {
  lead = ready_lead()
  for title in ["Old idea", "New idea"] { lead.send(Server.backlog.add(title)) }
  for title in ["Report", "Slides"] { make_promise(lead, title, 1) }
  if place is :warning | :owed_reason | :past_reason { lock_week(lead) }
  if place is :owed_reason | :past_reason { close_on_friday(lead) }
  tab = lead.open_tab(place.address)
  if place.opener is some(opener) { tab.click(opener) }
  tab.type(place.field, words)
  tab
}

fn has_words(tab: BrowserTab) -> Bool { tab.screen().contains(words) }

test "what's typed is kept through any stray step, unless its writer is asked"
    with scenarios, test_tabs {
  set_time_limit(5m)
  place = each(Place.all)
  stray = each(
    Stray.escape,
    Stray.click_away,
    Stray.reload,
    Stray.press(each(-3, -2, -1, 1, 2, 3, 4, 5, 6, 7)),
  )
  play(() => {
    tab = typing_in(place)
    match stray {
      :escape => tab.press("escape")
      :click_away if tab.count(css("dialog")) == 0 => tab.click(css("h1"))
      :click_away => {
        tab.point_at(css("dialog"), -20.0, -20.0)
        tab.pointer_down()
        tab.pointer_up()
      }
      :reload => tab.reload()
      :press(distance) => {
        for _ in 0..distance.abs() {
          tab.press(if distance < 0 { "shift+tab" } else { "tab" })
        }

        if tab.count(css(":focus")) == 1 and tab.name_of(css(":focus")) is "Cancel" | "Sign out" {
          return
        }

        tab.press("enter")
        if tab.address() != place.address { tab.back() }
      }
    }

    expect has_words(tab) or tab.browser_messages().has("Leave site?")
  })
}

// Everything that the team has written and saved, apart from names.
fn saved_words(lead: TestClient) -> List<Text> {
  shown = board_for(lead)
  promised = shown.week.cards.map(it => Text(it.title))
  waiting = lead.send(Server.backlog.list()).map(it => Text(it.title))
  (promised + waiting + shown.notes.values().map(note => Text(note))).sorted()
}

test "no single press destroys words that have been saved" with scenarios, test_tabs {
  (address, is_locked) = each(("/", false), ("/", true), ("/backlog", false))
  controls_tried = 12
  control = each(1..=controls_tried)
  play(() => {
    lead = ready_lead()
    lead.send(Server.backlog.add("Old idea"))
    make_promise(lead, "Report", 1)
    if is_locked {
      lock_week(lead)
      _ = lead.send(explaining(card_called(lead, "Report"), :away, note: words))
    }

    (before, tab) = (saved_words(lead), lead.open_tab(address))
    expect tab.count(css("main a, main button, main input")) <= controls_tried
    tab.focus("Sign out")
    for _ in 0..control { tab.press("tab") }
    tab.press("space")
    expect saved_words(lead) == before
  })
}
