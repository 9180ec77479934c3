import calls { Edit, ExportCall }
import test_tabs { css }
import server/scenarios { TestClient, anonymous, checkpoint, start, wait }
import ./account
import ./main { play, play_on_data }
import ./people
import ./reset
import ./scenes {
  accepting, all_names, board_for, disabling, finish, inviting, joined, listed_id, lock_week,
  mailed_code, make_promise, race_for_replies, set_starting_limit, signed_in,
}

with scenarios

const refusal = "Someone on the team already has that name."

fn own_name(person: TestClient) -> UserName { person.send(Server.account.my_name()) }

fn renaming(person: TestClient, name: UserName) -> ExportCall<UserName> {
  Server.account.rename(Edit.of(own_name(person), name))
}

fn rename(person: TestClient, name: UserName) { _ = person.send(renaming(person, name)) }

test "nobody takes another's name, whatever its capitals and spaces, until it's given up" {
  play(() => {
    (ann, bo) = (joined("ann"), joined("bo"))
    rename(ann, "Ann Lee")
    rename(bo, "Bo")
    for name in ["Ann Lee", " ann  LEE ", "admin"] {
      expect rename(bo, name) fails e and e.message == refusal
      expect own_name(bo) == "Bo"
    }

    rename(bo, "BO")
    expect own_name(bo) == "BO"
    rename(ann, "Ann Park")
    rename(bo, "Ann Lee")
    expect all_names(signed_in("admin")) == ["Admin", "Ann Park", "Ann Lee"]
  })
}

test "when two people ask for a name at once, exactly one gets it" {
  play(() => {
    (lead, ann, bo) = (signed_in("admin"), joined("ann"), joined("bo"))
    hers = (copy ann, renaming(ann, "Cy"))
    is_against_invitation = each(false, true)
    replies = if is_against_invitation {
      race_for_replies(hers, (lead, inviting("cy", called: "Cy")))
    } else {
      race_for_replies(hers, (bo, renaming(bo, "Cy")))
    }

    expect replies.count(reply => reply.status() == 200) == 1
    expect replies.count(reply => reply.contains(refusal)) == 1
    expect all_names(lead).count(name => name == "Cy") == 1
  })
}

test "someone who is invited or disabled keeps their name, unless the invitation is withdrawn" {
  play(() => {
    (lead, since) = (signed_in("admin"), checkpoint())
    lead.send(inviting("a1", called: "Alex"))
    expect lead.send(inviting("a2", called: "alex")) fails e and e.message == refusal
    expect rename(lead, "ALEX") fails e and e.message == refusal
    wait(10m)
    expect all_names(lead) == ["Admin", "Alex"]
    expect since.outgoing_calls("MAIL a2@example.com").is_empty()

    lead.send(inviting("a1", called: "Alex"))
    wait(10m)
    expect since.outgoing_calls("MAIL a1@example.com").size == 2
    lead.send(Server.people.withdraw(listed_id(lead, "a1")))
    lead.send(inviting("a2", called: "alex"))
    anonymous().send(accepting(mailed_code("a2", since)))
    lead.send(disabling(listed_id(lead, "a2")))
    expect lead.send(inviting("a3", called: "Alex")) fails e and e.message == refusal
    expect all_names(lead) == ["Admin", "alex"]
  })
}

test "an invitation that's sent again under another's name is refused, and the first still works" {
  play(() => {
    (lead, since) = (signed_in("admin"), checkpoint())
    lead.send(inviting("a1", called: "Alex"))
    code = mailed_code("a1", since)
    expect lead.send(inviting("a1", called: "Admin")) fails e and e.message == refusal
    wait(10m)
    expect since.outgoing_calls("MAIL a1@example.com").size == 1
    anonymous().send(accepting(code))
    expect own_name(signed_in("a1")) == "Alex"
  })
}

test "both forms say that a name is taken, and keep what was typed" with test_tabs {
  play(() => {
    (tab, _) = (signed_in("admin").open_tab("/account"), joined("ann"))
    tab.type("Your name", "ANN")
    tab.click("Save name")
    expect tab.is_visible(refusal) and tab.value("Your name") == "ANN"
    expect tab.texts(css(".account-name")) == ["Admin"]
    tab.type("Your name", "Maya")
    tab.click("Save name")
    expect not tab.is_visible(refusal) and tab.texts(css(".account-name")) == ["Maya"]

    tab.click("People")
    tab.type("Their name", "Ann")
    tab.type("Their email", "other@example.com")
    tab.click("Invite")
    expect tab.is_visible(refusal) and tab.count(css("tbody tr")) == 2
    expect tab.value("Their name") == "Ann" and tab.value("Their email") == "other@example.com"
  })
}

// Restarts the server with a new admin's address, and returns the name that they're given.
fn new_admins_name(mailbox: Str) -> UserName {
  start(["ADMIN_EMAIL={mailbox}@example.com"])
  own_name(signed_in(mailbox))
}

test "an admin who's added at start-up gets the first name that's free" {
  play(() => {
    rename(joined("bo"), " ADMIN  3")
    expect new_admins_name("second") == "Admin 2"
    expect new_admins_name("third") == "Admin 4"
    rename(signed_in("admin"), "Maya")
    expect new_admins_name("fourth") == "Admin"
    expect new_admins_name("second") == "Admin 2"
  })
}

// The last release that allowed it saved these, with "Admin", "Bo" and two people called "ann".
const two_anns = embed "../test/two_anns/"

// A scene can't check a password that a real server saved, so they choose theirs again.
fn returning(mailbox: Str) -> TestClient {
  since = checkpoint()
  anonymous().send(Server.reset.send_link("{mailbox}@example.com"))
  anonymous().send(accepting(mailed_code(mailbox, since)))
  signed_in(mailbox)
}

test "saved data with two people of one name opens, and both keep it until one chooses another" {
  play_on_data(two_anns, () => {
    (lead, bo) = (returning("admin"), returning("bo"))
    (ann, other_ann) = (returning("ann"), returning("other-ann"))
    expect all_names(lead) == ["Admin", "ann", "ann", "Bo"]
    set_starting_limit(lead, 8)
    make_promise(ann, "Report", 5)
    make_promise(other_ann, "Slides", 3)
    lock_week(lead)
    finish(ann, "Report")
    finish(other_ann, "Slides")
    anns = board_for(bo).standings.filter(it => it.name == "ann")
    expect anns.map(it => it.tally.delivered) == [5, 3]

    expect rename(bo, "Ann") fails e and e.message == refusal
    expect new_admins_name("second") == "Admin 2"
    rename(ann, "Ann")
    rename(other_ann, "Ann Park")
    expect rename(other_ann, "ann") fails e and e.message == refusal
    expect all_names(lead) == ["Admin", "Ann", "Ann Park", "Bo", "Admin 2"]
  })
}
