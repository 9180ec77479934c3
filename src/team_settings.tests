import test_tabs
import server/scenarios
import ./main { play }
import ./scenes { joined, signed_in }

with scenarios

test "a lead sets the starting limit, and is told if the time zone doesn't exist" with test_tabs {
  play(() => {
    lead = signed_in("admin")
    tab = lead.open_tab("/settings")
    tab.type("Starting limit", "0")
    tab.click("Save settings")
    expect tab.address() == "/settings"
    tab.type("Starting limit", "6")
    tab.type("Time zone", "Mars/Olympus")
    tab.click("Save settings")
    expect tab.is_visible("Choose a time zone from the list, such as Europe/Berlin.")
    tab.type("Time zone", "new york")
    tab.click("America/New_York")
    tab.click("Save settings")
    expect lead.send(Server.team_settings.current())
      == Choices { starting_limit: 6, time_zone: "America/New_York" }
  })
}

test "a teammate can't raise the starting limit" {
  play(() => {
    raising = Edit.of(Choices {}, Choices { starting_limit: 100, time_zone: "UTC" })
    expect joined("ann").send(Server.team_settings.save(raising)) fails e and e.kind is :forbidden
  })
}
