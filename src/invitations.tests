import calls
import test_tabs { BrowserTab, css }
import server/scenarios { TestClient, anonymous, checkpoint, kill, start, wait }
import ./account
import ./main { play, play_on_data }
import ./people
import ./reset
import ./roles { Role }
import ./scenes {
  accepting, all_names, choose_for, disabling, giving_role, id_of, invite, inviting, joined,
  listed_id, mailed_code, race, signed_in,
}

with scenarios

fn link_works(code: Str) -> Bool {
  status = anonymous().post_call(accepting(code)).status()
  expect status is 200 | 400
  status == 200
}

test "an admin who is disabled can't come back by an invitation to a spare address" {
  play(() => {
    (admin, cy) = (signed_in("admin"), joined("cy", :admin))
    spares_link = invite(cy, "spare", role: :admin)
    admin.send(disabling(id_of(cy)))
    expect not link_works(spares_link)
  })
}

test "an invitation that's sent again takes the form's role, and ends the first link"
    with test_tabs {
  play(() => {
    admin = signed_in("admin")
    first_link = invite(admin, "di", role: :lead)
    (tab, since) = (admin.open_tab("/people"), checkpoint())
    tab.type("Their name", "di")
    tab.type("Their email", "di@example.com")
    tab.click("Invite")
    expect tab.texts(css("tbody td:nth-child(2), tbody td:nth-child(3), tbody .badge"))
      == ["admin@example.com", "Admin", "Invited", "di@example.com", "Teammate"]
    second_link = mailed_code("di", since)
    expect not link_works(first_link) and link_works(second_link)
  })
}

// Asks for a link as "Forgot your password?" does.
fn is_mailed_a_new_link(name: Str) -> Bool {
  wait(11m)  // A second link isn't sent any sooner.
  since = checkpoint()
  anonymous().send(Server.reset.send_link("{name}@example.com"))
  wait(1m)
  not since.outgoing_calls("MAIL {name}@example.com").is_empty()
}

test "an invitation is withdrawn even if it has expired, been disabled or been given a higher role" {
  play(() => {
    (admin, cy) = (signed_in("admin"), joined("cy", :lead))
    for name in ["di", "ed", "fay"] { _ = invite(cy, name) }
    admin.send(disabling(listed_id(admin, "ed")))
    admin.send(giving_role(listed_id(admin, "fay"), :admin))
    wait(8 * 24h)
    expect all_names(admin) == ["Admin", "cy", "di", "ed", "fay"]
    cy_id = id_of(cy)
    admin.send(each(disabling(cy_id), giving_role(cy_id, :teammate)))
    expect all_names(admin) == ["Admin", "cy"]
  })
}

test "a disabling or a demotion that's refused withdraws nothing" {
  play(() => {
    (bo, cy) = (joined("bo", :lead), joined("cy", :admin))
    link = invite(cy, "di")
    cy_id = id_of(cy)
    for caller in [bo, copy cy] {
      expect caller.send(each(disabling(cy_id), giving_role(cy_id, :teammate))) fails e
        and e.kind is :forbidden
    }

    expect link_works(link)
  })
}

test "nobody joins by an invitation that's sent just as its sender is disabled or demoted" {
  play(() => {
    (admin, cy, since) = (signed_in("admin"), joined("cy", :admin), checkpoint())
    cy_id = id_of(cy)
    removing = each(disabling(cy_id), giving_role(cy_id, :lead), giving_role(cy_id, :teammate))
    head_start = each(0s, 1s)  // Without one, the invitation is gone before it's mailed.
    statuses =
      race((cy, inviting("spare", role: :admin)), (admin, removing), head_start: head_start)
    expect statuses[0] is 200 | 401 | 403 and statuses[1] == 200
    expect all_names(admin) == ["Admin", "cy"] and not is_mailed_a_new_link("spare")
    if not since.outgoing_calls("MAIL spare@example.com").is_empty() {
      expect not link_works(mailed_code("spare", since))
    }
  })
}

test "someone who accepts just as their sender is disabled has either joined or gone" {
  play(() => {
    (admin, cy) = (signed_in("admin"), joined("cy", :lead))
    statuses = race((anonymous(), accepting(invite(cy, "di"))), (admin, disabling(id_of(cy))))
    expect statuses == [200, 200] or statuses == [400, 200]
    has_joined = statuses[0] == 200
    expect all_names(admin).has("di") == has_joined
    signing_in = Server.account.sign_in("di@example.com", "a-password")
    expect (anonymous().post_call(signing_in).status() == 200) == has_joined
  })
}

// The last release that didn't save senders saved these. Cy, an admin, had invited Di and Ed.
const cy_invited = embed "../test/cy_invited/"

test "an invitation in older data has no known sender, so it stays unless it has been sent again" {
  play_on_data(cy_invited, () => {
    // A scene numbers its calls as the one that saved the data did, so let those be forgotten.
    wait(48h)
    admin = signed_in("admin")
    _ = invite(signed_in("cy"), "ed")
    cy_id = listed_id(admin, "cy")
    admin.send(each(disabling(cy_id), giving_role(cy_id, :teammate)))
    expect all_names(admin) == ["Admin", "cy", "di"]
    since = checkpoint()
    expect is_mailed_a_new_link("di") and link_works(mailed_code("di", since))
  })
}

// ## The questions

fn is_listed(tab: BrowserTab, name: Str) -> Bool { tab.is_visible("{name}@example.com") }

test "Disable says how many invitations would go, and withdraws just those" with test_tabs {
  play(() => {
    (admin, cy, since) = (signed_in("admin"), joined("cy", :admin), checkpoint())
    spares_link = invite(cy, "spare", role: :admin)
    expect link_works(invite(cy, "di"))
    (di, _) = (signed_in("di"), invite(cy, "ed"))
    eds_link = invite(admin, "ed")
    tab = admin.open_tab("/people")
    choose_for(tab, "cy", "Disable")
    expect tab.is_visible(
      "0 promises will go back to the backlog, and 0 booked days will be cancelled. 1 invitation that they sent will be withdrawn. Anything in a locked week stays. Enabling them again brings nothing back."
    )
    tab.click("Cancel")
    expect is_listed(tab, "spare") and all_names(admin).has("spare")

    choose_for(tab, "cy", "Disable")
    tab.click("Disable them")
    expect not link_works(spares_link) and not is_listed(tab, "spare")
    expect not is_mailed_a_new_link("spare")
    expect di.send(Server.account.my_name()) == "di" and link_works(eds_link)
    choose_for(tab, "cy", "Enable")
    expect not link_works(spares_link) and all_names(admin) == ["Admin", "cy", "di", "ed"]
  })
}

fn is_asked(tab: BrowserTab, role: Str, invitations: Str) -> Bool {
  tab.is_visible("Make cy a {role}?")
    and tab.is_visible(
      "{invitations} that they sent will be withdrawn. Promoting them again brings nothing back."
    )
}

fn cys_role(admin: TestClient) -> Role? {
  admin.send(Server.people.list()).first_where(it => it.name == "cy")?.role
}

test "a new role asks first only if it's a demotion that withdraws an invitation" with test_tabs {
  play(() => {
    (admin, cy) = (signed_in("admin"), joined("cy", :lead))
    first_link = invite(cy, "di")
    tab = admin.open_tab("/people")
    choose_for(tab, "cy", "Make admin")
    expect tab.count(css("dialog")) == 0 and cys_role(admin) == :admin and is_listed(tab, "di")

    kill()
    start([])
    choose_for(tab, "cy", "Make lead")
    expect is_asked(tab, "lead", "1 invitation")
    tab.click("Cancel")
    expect cys_role(admin) == :admin and all_names(admin).has("di")
    choose_for(tab, "cy", "Make lead")
    tab.click("Demote them")
    expect cys_role(admin) == :lead and not link_works(first_link) and not is_listed(tab, "di")

    expect link_works(invite(admin, "di"))
    choose_for(tab, "cy", "Make teammate")
    expect tab.count(css("dialog")) == 0 and cys_role(admin) == :teammate
  })
}

test "a screen that's out of date still asks before a demotion, and what's sent meanwhile goes too"
    with test_tabs {
  play(() => {
    (admin, cy) = (signed_in("admin"), joined("cy"))
    tab = admin.open_tab("/people")
    admin.send(giving_role(id_of(cy), :admin))
    for name in ["di", "ed"] { _ = invite(cy, name) }
    expect not is_listed(tab, "di")
    choose_for(tab, "cy", "Make lead")
    expect is_asked(tab, "lead", "2 invitations")
    _ = invite(cy, "fay")
    tab.click("Demote them")
    expect all_names(admin) == ["Admin", "cy"]
  })
}

// ## Generated changes, against a plain list

type Sender = cy | di
type Guest = fay | gus | hal

// The first admin takes each step that names no sender for itself.
type Step =
  | invite(Sender?, Guest, Role)
  | accept(Guest)
  | withdraw(Guest)
  | give_role(Sender, Role)
  | set_disabled(Sender, Bool)
  | give_guest_role(Guest, Role)
  | restart

type Steps = List<Step> where it.size <= 10

data Account { role: Role, is_disabled: Bool = false }

data Invited {
  guest: Guest,
  role: Role,
  last_sender: Sender?,
  link: Text,
  has_joined: Bool = false,
}

data Model { senders: [Account; 2], guests: List<Invited> = [], old_links: List<Text> = [] }

fn Model.invite(edit self, admin: TestClient, sender: Sender?, guest: Guest, wanted: Role) {
  account = if sender is some(it) { copy @senders[Int(it)] } else { Account { role: :admin } }
  if account.is_disabled or account.role is :teammate { return }
  if @guests.first_where(it => it.guest == guest) is some(earlier) {
    if earlier.has_joined or (account.role is :lead and earlier.role is not :teammate) { return }
  }

  role = if account.role is :admin { wanted } else { Role.teammate }
  client = if sender is some(it) { signed_in(it.name) } else { copy admin }
  link = invite(client, guest.name, role: role)
  @end_invitations(it => it.guest == guest)
  @guests.push(Invited { guest, role, last_sender: sender, link })
}

fn Model.end_invitations(edit self, is_chosen: fn(Invited) -> Bool) {
  @old_links += @guests.filter(it => not it.has_joined and is_chosen(it)).map(it => it.link)
  @guests.retain(it => it.has_joined or not is_chosen(it))
}

fn Model.take_step(edit self, admin: TestClient, step: Step) {
  match step {
    :invite(sender, guest, role) => @invite(admin, sender, guest, role)
    :accept(guest) => {
      at = @guests.find_where(it => it.guest == guest and not it.has_joined) else return
      expect link_works(@guests[at].link)
      @guests[at].has_joined = true
    }
    :withdraw(guest) => {
      if not @guests.any(it => it.guest == guest and not it.has_joined) { return }
      admin.send(Server.people.withdraw(listed_id(admin, guest.name)))
      @end_invitations(it => it.guest == guest)
    }
    :give_role(sender, role) => {
      (id, guests) = (listed_id(admin, sender.name), @guests.size)
      if Int(role) < Int(@senders[Int(sender)].role) {
        @end_invitations(it => it.last_sender == sender)
      }

      expect admin.send(Server.people.invitations_lost(id, role)) == guests - @guests.size
      admin.send(giving_role(id, role))
      @senders[Int(sender)].role = role
    }
    :set_disabled(sender, is_disabled) => {
      id = listed_id(admin, sender.name)
      expect admin.send(Server.people.leftovers(id)).invitations
        == @guests.count(it => it.last_sender == sender and not it.has_joined)
      admin.send(Server.people.set_disabled(id, is_disabled))
      if is_disabled { @end_invitations(it => it.last_sender == sender) }
      @senders[Int(sender)].is_disabled = is_disabled
    }
    :give_guest_role(guest, role) => {
      at = @guests.find_where(it => it.guest == guest) else return
      admin.send(giving_role(listed_id(admin, guest.name), role))
      @guests[at].role = role
    }
    :restart => {
      kill()
      start([])
    }
  }
}

test "a link works exactly until its last sender is disabled or demoted, and who has joined stays" (
  steps: Steps,
) {
  set_time_limit(5m)
  play(() => {
    (admin, _, _) = (signed_in("admin"), joined("cy", :admin), joined("di", :lead))
    var model = Model { senders: [Account { role: :admin }, Account { role: :lead }] }
    for step in [Step.invite(:cy, :fay, :admin), Step.invite(:di, :gus, :teammate)] + steps {
      model.take_step(admin, step)
      listed = admin.send(Server.people.list())[3..]
      expect listed.map(it => (it.name, it.role.name, it.is_invited)).sorted()
        == model.guests.map(it => (Text(it.guest.name), it.role.name, not it.has_joined)).sorted()
    }

    for link in model.old_links { expect not link_works(link) }
    for it in model.guests {
      expect it.has_joined or link_works(it.link)
      expect signed_in(it.guest.name).send(Server.account.my_name()) == it.guest.name
    }
  })
}
