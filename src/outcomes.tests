import calls { Edit }
import test_server { NetworkMode }
import test_tabs { BrowserTab, css }
import server/scenarios { TestClient, wait }
import ./main { play }
import ./scenes {
  board_for, card_called, close_on_friday, explaining, finish, joined, lock_week, make_promise,
  race, ready_lead,
}

with scenarios

test "someone explains each of their misses before they can promise again" with test_tabs {
  play(() => {
    (lead, ann) = (ready_lead(), joined("ann"))
    for title in ["Report", "Slides", "Survey"] { make_promise(ann, title, 2) }
    lock_week(lead)
    finish(ann, "Slides")
    close_on_friday(lead)
    make_promise(lead, "Budget", 1)

    tab = ann.open_tab("/")
    expect tab.texts(css(".owed .title")) == ["Report", "Survey"]
    for title in ["Report", "Survey"] {
      expect not tab.is_visible("Promise")
      expect make_promise(ann, "More", 1) fails e and e.message.starts_with("Give a reason")
      tab.click("Give a reason: {title}")
      tab.type("Reason", "blocked")
      tab.click("Save reason")
    }

    expect tab.count(css(".owed")) == 0 and tab.is_visible("Promise")
    make_promise(ann, "More", 1)
  })
}

test "an early warning shows the team its reason, and only the leads its note" with test_tabs {
  play(() => {
    (lead, ann, bo) = (ready_lead(), joined("ann"), joined("bo"))
    make_promise(ann, "Report", 5)
    lock_week(lead)
    tab = ann.open_tab("/")
    tab.click("I won't make it: Report")
    tab.type("Reason", "away")
    tab.type("Private note", "In hospital")
    tab.click("Save reason")

    expect bo.open_tab("/").texts(css("li.slipping .title")) == ["Report"]
    for (person, notes) in [(copy ann, 1), (lead, 1), (bo, 0)] {
      theirs = person.open_tab("/")
      expect theirs.texts(css(".reason")) == ["I was away"]
      expect theirs.count(css(".note", text: "In hospital")) == notes
    }

    tab.click("Report")
    tab.click("Tick it off")
    expect tab.is_checked("Report")
    expect card_called(ann, "Report").progress is :finished and board_for(ann).notes.is_empty()
  })
}

test "only its owner explains a promise, and only one that's locked and unfinished" {
  play(() => {
    (lead, ann) = (ready_lead(), joined("ann"))
    make_promise(ann, "Report", 5)
    card = card_called(ann, "Report")
    expect ann.send(explaining(card, :away)) fails e and e.message.contains("hasn't been locked")
    lock_week(lead)
    expect lead.send(explaining(card, :away)) fails e and e.kind is :forbidden
    expect ann.send(explaining(card, none)) fails e and e.message == "Choose a reason."
    finish(ann, "Report")
    expect ann.send(explaining(card, :away)) fails e and e.message.contains("needs no reason")
  })
}

test "a click beside the dialog doesn't throw away the note that's being written" with test_tabs {
  play(() => {
    lead = ready_lead()
    make_promise(lead, "Report", 5)
    lock_week(lead)
    tab = lead.open_tab("/")
    tab.click("I won't make it: Report")
    tab.type("Private note", "In hospital")
    tab.point_at(css("dialog"), -20.0, -20.0)
    tab.pointer_down()
    tab.pointer_up()
    expect tab.screen().contains("In hospital")
    tab.click("Keep writing")
    expect tab.value("Private note") == "In hospital"
    tab.press("escape")
    tab.click("Discard")
    expect tab.count(css("dialog")) == 0

    // With nothing to lose, nothing is asked.
    tab.click("I won't make it: Report")
    tab.press("escape")
    expect tab.count(css("dialog")) == 0
  })
}

test "a tick by mistake doesn't erase the private note" with test_tabs {
  play(() => {
    lead = ready_lead()
    make_promise(lead, "Report", 5)
    lock_week(lead)
    _ = lead.send(explaining(card_called(lead, "Report"), :away, note: "In hospital"))
    tab = lead.open_tab("/")
    tab.click("Report")
    tab.click("Cancel")
    expect not tab.is_checked("Report")
    expect board_for(lead).notes.values() == ["In hospital"]
  })
}

// ## Two devices

// Ann has promised Report, in a week that's locked.
fn ann_with_report() -> TestClient {
  (lead, ann) = (ready_lead(), joined("ann"))
  make_promise(ann, "Report", 5)
  lock_week(lead)
  ann
}

// Saves a reason as her phone would, over whatever is saved now.
fn write_note(ann: TestClient, note: Note) {
  card = card_called(ann, "Report")
  was = Explanation { reason: card.progress.reason(), note: saved_note(ann) }
  change = Edit.of(was, Explanation { reason: :away, note })
  _ = ann.send(Server.outcomes.explain(card.task_id, card.week, change))
}

fn saved_note(ann: TestClient) -> Note { board_for(ann).notes.values().first() else "" }

test "a tick from a page that hasn't heard of a note is refused, and the next one asks"
    with test_tabs {
  play(() => {
    ann = ann_with_report()
    (laptop, is_ticked_first) = (ann.open_tab("/"), each(false, true))
    laptop.set_network(:offline)
    if is_ticked_first { laptop.click("Report") }
    write_note(ann, "In hospital")
    if not is_ticked_first { laptop.click("Report") }
    wait(5s)
    laptop.set_network(:ok)
    wait(15s)
    expect saved_note(ann) == "In hospital"
    expect laptop.has_text(css("#notices"), "has a private note")
    expect not laptop.is_checked("Report")
    expect laptop.texts(css(".reason, .note")) == ["I was away", "In hospital"]

    laptop.click("Report")
    laptop.click("Tick it off")
    expect laptop.texts(css(".mine .summary")) == ["5 of 5 points delivered"]
    expect saved_note(ann) == "" and laptop.count(css(".reason, .note")) == 0
  })
}

test "a reason with no note goes without a question, even if the page hasn't heard of it"
    with test_tabs {
  play(() => {
    ann = ann_with_report()
    laptop = ann.open_tab("/")
    laptop.set_network(:offline)
    write_note(ann, "")
    laptop.click("Report")
    laptop.set_network(:ok)
    wait(15s)
    expect laptop.is_checked("Report") and card_called(ann, "Report").progress is :finished
  })
}

test "once its owner has agreed, a note goes even if it was edited meanwhile" with test_tabs {
  play(() => {
    ann = ann_with_report()
    write_note(ann, "In hospital")
    laptop = ann.open_tab("/")
    laptop.click("Report")
    write_note(ann, "Home again")
    wait(each(0s, 20s))
    laptop.click("Tick it off")
    expect card_called(ann, "Report").progress is :finished and saved_note(ann) == ""
  })
}

test "when a tick and a note race, exactly one is saved" {
  play(() => {
    ann = ann_with_report()
    card = card_called(ann, "Report")
    ticking = Server.outcomes.set_finished(card.task_id, card.week, true)
    statuses = race((ann, ticking), (ann, explaining(card, :away, note: "In hospital")))
    expect statuses.sorted() == [200, 400]
    expect saved_note(ann) == if statuses[1] == 200 { "In hospital" } else { "" }
  })
}

type Link = ok | offline | late_request | lost_request | lost_reply | repeat
type Seconds = Int where 0 <= it <= 12
type Presses = Int where 0 <= it <= 2

// Ann presses the box on her laptop, around saving a reason on her phone.
data Round { link: Link, early: Presses, pause: Seconds, has_note: Bool, late: Presses }

table network_mode(link: Link) -> NetworkMode {
  :ok           => :ok
  :offline      => :offline
  :late_request => :late_request(8s)
  :lost_request => :lost_request(2)
  :lost_reply   => :lost_reply(1)
  :repeat       => :repeat(8s)
}

fn press_without_agreeing(laptop: BrowserTab, times: Int) {
  for _ in 0..times {
    laptop.click("Report")
    if laptop.is_visible("Tick it off") { laptop.click("Cancel") }
  }
}

test "while its owner agrees to nothing, a note stays as she wrote it" (rounds: [Round; 12])
    with test_tabs {
  set_time_limit(5m)
  play(() => {
    ann = ann_with_report()
    (laptop, card) = (ann.open_tab("/"), card_called(ann, "Report"))
    for round in rounds {
      laptop.set_network(network_mode(round.link), optional: true)
      press_without_agreeing(laptop, round.early)
      wait(1s * round.pause)
      var written: Note = if round.has_note { "In hospital" } else { "" }
      write_note(ann, written) catch e {
        if e.message.contains("has changed since you saw it") {
          // A tick and an untick landed after the phone had read the reason. She tries again.
          expect round.early == 2 and card_called(ann, "Report").progress is :unfinished
          write_note(ann, written)
        } else {
          expect e.message.contains("needs no reason")
          written = ""
        }
      }

      press_without_agreeing(laptop, round.late)
      laptop.set_network(:ok)
      wait(40s)
      expect saved_note(ann) == written

      // The next round starts unticked and with no note, on a page that's up to date.
      ann.send(Server.outcomes.set_finished(card.task_id, card.week, false))
      write_note(ann, "")
      laptop.reload()
    }
  })
}
