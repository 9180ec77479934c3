// The leads' list of accounts. For anyone else the query is refused, and they get the error page.
import avatar { Avatar }
import icons { Icon }
import extra/data_table
import widgets/dialog
import widgets/menus { Menu, MenuItem }
import widgets/toasts
import ../../src/account
import ../../src/people { Person }
import ../../src/roles { Role }
import ./layout { Field, Shell }

view PeopleScreen() at "/people" in Shell {
  live everyone = await Server.people.list()
  live is_admin = await Server.account.is_admin()
  live columns = [
    data_table.column("name", "Name"),
    data_table.column("email", "Email"),
    data_table.column("role", "Role"),
    data_table.actions_column("Actions"),
  ]
  live table = data_table.table(@everyone, person => person.id, @columns, default_sort: "name")

  <title>"People"</title>
  <hgroup>
    <h1>"People"</h1>
    <p>"Leads lock and close weeks. An admin is a lead who can also give out roles."</p>
  </hgroup>
  <data_table.Table table={@table} label="People">
    view cell(person, field) {
      match field {
        "name" => <NameAndStatus person={person}/>
        "actions" => if person.may_change { <PersonMenu person={person} is_admin={@is_admin}/> }
        else => "{@table.cell_text(person, field)}"
      }
    }
  </data_table.Table>
  if @table.page_count > 1 { <data_table.Footer table={@table}/> }
  <InvitationForm is_admin={@is_admin}/>
}

view NameAndStatus(person: Person) {
  <span class="row person">
    <Avatar name={person.name}/>
    {person.name}
    if person.is_invited { <span class="badge">"Invited"</span> }
    if person.is_disabled { <span class="badge danger">"Disabled"</span> }
  </span>
}

view PersonMenu(person: Person, is_admin: Bool) {
  <Menu class="ghost icon small" aria-label="Change {person.email}">
    view label() { <Icon name={icons.ellipsis}/> }
    for role in Role.all.filter(it => is_admin and it != person.role) key role {
      <MenuItem on.click={await ask_and_set_role(person, role)}>"Make {role.name}"</MenuItem>
    }
    if person.is_disabled {
      <MenuItem on.click={await Server.people.set_disabled(person.id, false)}>"Enable"</MenuItem>
    } else {
      <MenuItem on.click={await ask_and_disable(person)}>"Disable"</MenuItem>
    }
    if person.is_invited {
      <MenuItem on.click={await Server.people.withdraw(person.id)}>"Withdraw invitation"</MenuItem>
    }
  </Menu>
}

// The server says whether it's a demotion, since the role on this screen may be out of date.
fn ask_and_set_role(person: Person, role: Role) {
  lost = await Server.people.invitations_lost(person.id, role)
  if lost == 0
      or await dialog.confirm(
        "Make {person.name} a {role.name}?",
        detail: "{withdrawal(lost)} Promoting them again brings nothing back.",
        accept: "Demote them",
        is_destructive: true,
      ) {
    await Server.people.set_role(person.id, role)
  }
}

// The counts aren't sent back with the answer, since whatever is added meanwhile is cleared too.
fn ask_and_disable(person: Person) {
  left = await Server.people.leftovers(person.id)
  promises = left.promises.with_noun("promise", "promises")
  days = left.booked_days.with_noun("booked day", "booked days")
  invitations = if left.invitations == 0 { "" } else { " {withdrawal(left.invitations)}" }
  if await dialog.confirm(
    "Disable {person.name}?",
    detail: "{promises} will go back to the backlog, and {days} will be cancelled.{invitations} Anything in a locked week stays. Enabling them again brings nothing back.",
    accept: "Disable them",
    is_destructive: true,
  ) {
    await Server.people.set_disabled(person.id, true)
  }
}

fn withdrawal(count: Int) -> Text {
  "{count.with_noun("invitation", "invitations")} that they sent will be withdrawn."
}

view InvitationForm(is_admin: Bool) {
  <form
    class="card short-form"
    on.submit={
      await Server.people.invite(form)
      form.reset()
      toasts.show("Their invitation is on its way.", kind: :success)
    }
  >
    <h2>"Invite someone"</h2>
    <Field label="Their name" name="name" required autocomplete="off"/>
    <Field label="Their email" name="email" type="email" required autocomplete="off"/>
    <label>
      "Their role"
      <select name="role">
        for role in Role.all.filter(it => is_admin or it is :teammate) key role {
          <option value={role}>{role.name}</option>
        }
      </select>
    </label>
    if is_admin {
      <p class="muted">"An admin can demote or disable any other admin, including you."</p>
    }
    <footer><button class="primary">"Invite"</button></footer>
  </form>
}
