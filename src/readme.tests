// Follows the examples in README.md, so that they keep working as they're shown.
import test_tabs { css, open_tab }
import server/scenarios { becomes_true, checkpoint }
import ./main { play }
import ./scenes {
  book, joined, limit_of, mailed_code, march, play_week, ready_lead, sign_in_by_form,
}

with scenarios

test "the week in README.md goes from signing in to the close" with test_tabs {
  play(() => {
    (admin, since) = (open_tab("/"), checkpoint())
    sign_in_by_form(admin, "admin", "a-password")
    admin.click("Set the starting limit")
    admin.click("Save settings")
    admin.click("People")
    admin.type("Their name", "Ann")
    admin.type("Their email", "ann@example.com")
    admin.click("Invite")

    ann = open_tab("/reset#{mailed_code("ann", since)}", browser: "private")
    ann.type("Password", "anns-password")
    ann.click("Set password")
    ann.click("Sign in with it")
    sign_in_by_form(ann, "ann", "anns-password")
    for (title, points) in [("Report", "5"), ("Slides", "4")] {
      ann.type("Task", title)
      ann.type("Points", points)
      ann.click("Promise")
    }

    expect ann.is_visible("That would make 9 points, and your limit this week is 8.")
    admin.click("This week")
    admin.click("Lock the week")
    admin.click("Lock it")
    expect becomes_true(15s, () => ann.is_visible("I won't make it"))
    ann.click("Report")
    expect becomes_true(15s, () => not admin.is_disabled("Close the week"))
    admin.click("Close the week")
    admin.click("Close it")
    expect admin.is_visible("Week of March 8, 2027")
    admin.click("History")
    expect admin.texts(css("tbody td")) == ["March 1, 2027", "1 of 1", "5 of 5", "100%"]
  })
}

test "the limit in README.md is 6, and 4 in a week of three days" {
  play(() => {
    (lead, ann) = (ready_lead(), joined("ann"))
    book(ann, march(18), march(19))
    for points in [5, 2, 4] { play_week(lead, [(ann, "Report", points, :finished)]) }
    expect limit_of(ann) == 6
    book(ann, march(25), march(26))
    expect limit_of(ann) == 4
  })
}
