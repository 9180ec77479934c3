import calls { ExportCall }
import server/scenarios { TestClient, anonymous, checkpoint, kill, start }
import ./account { mailed_code, signed_in }
import ./main { play }
import ./people { id_of, invited }
import ./reset
import ./roles { Role }

with scenarios

fn inviting(name: Str, role: Role = :teammate) -> ExportCall<()> {
  Server.people.invite(name, "{name}@example.com", role)
}

// Returns the code in the link that's mailed to them.
fn invite(sender: TestClient, name: Str, role: Role = :teammate) -> Text {
  since = checkpoint()
  sender.send(inviting(name, role: role))
  mailed_code(name, since)
}

fn accepting(code: Str) -> ExportCall<()> { Server.reset.set_password(code, "a-password") }

fn link_works(code: Str) -> Bool {
  status = anonymous().post_call(accepting(code)).status()
  expect status is 200 | 400
  status == 200
}

test "an admin who is disabled can't come back by an invitation to a spare address" {
  play(() => {
    (admin, (cy, cy_id)) = (signed_in("admin"), invited("cy", :admin))
    spares_link = invite(cy, "spare", role: :admin)
    admin.send(Server.people.set_disabled(cy_id, true))
    expect not link_works(spares_link)
  })
}

// ## Generated changes, against a plain list

type Sender = cy | di
type Guest = fay | gus | hal

// The first admin takes each step that names no sender for itself.
type Step =
  | invite(Sender?, Guest, Role)
  | accept(Guest)
  | withdraw(Guest)
  | give_role(Sender, Role)
  | set_disabled(Sender, Bool)
  | give_guest_role(Guest, Role)
  | restart

type Steps = List<Step> where it.size <= 10

data Account { role: Role, is_disabled: Bool = false }

data Invited {
  guest: Guest,
  role: Role,
  last_sender: Sender?,
  link: Text,
  has_joined: Bool = false,
}

data Model { senders: [Account; 2], guests: List<Invited> = [], old_links: List<Text> = [] }

fn Model.invite(edit self, admin: TestClient, sender: Sender?, guest: Guest, wanted: Role) {
  account = if sender is some(it) { copy @senders[Int(it)] } else { Account { role: :admin } }
  if account.is_disabled or account.role is :teammate { return }
  if @guests.first_where(it => it.guest == guest) is some(earlier) {
    if earlier.has_joined or (account.role is :lead and earlier.role is not :teammate) { return }
  }

  role = if account.role is :admin { wanted } else { Role.teammate }
  client = if sender is some(it) { signed_in(it.name) } else { copy admin }
  link = invite(client, guest.name, role: role)
  @end_invitations(it => it.guest == guest)
  @guests.push(Invited { guest, role, last_sender: sender, link })
}

fn Model.end_invitations(edit self, is_chosen: fn(Invited) -> Bool) {
  @old_links += @guests.filter(it => not it.has_joined and is_chosen(it)).map(it => it.link)
  @guests.retain(it => it.has_joined or not is_chosen(it))
}

fn Model.take_step(edit self, admin: TestClient, step: Step) {
  match step {
    :invite(sender, guest, role) => @invite(admin, sender, guest, role)
    :accept(guest) => {
      at = @guests.find_where(it => it.guest == guest and not it.has_joined) else return
      expect link_works(@guests[at].link)
      @guests[at].has_joined = true
    }
    :withdraw(guest) => {
      if not @guests.any(it => it.guest == guest and not it.has_joined) { return }
      admin.send(Server.people.withdraw(id_of(admin, guest.name)))
      @end_invitations(it => it.guest == guest)
    }
    :give_role(sender, role) => {
      admin.send(Server.people.set_role(id_of(admin, sender.name), role))
      if Int(role) < Int(@senders[Int(sender)].role) {
        @end_invitations(it => it.last_sender == sender)
      }

      @senders[Int(sender)].role = role
    }
    :set_disabled(sender, is_disabled) => {
      admin.send(Server.people.set_disabled(id_of(admin, sender.name), is_disabled))
      if is_disabled { @end_invitations(it => it.last_sender == sender) }
      @senders[Int(sender)].is_disabled = is_disabled
    }
    :give_guest_role(guest, role) => {
      at = @guests.find_where(it => it.guest == guest) else return
      admin.send(Server.people.set_role(id_of(admin, guest.name), role))
      @guests[at].role = role
    }
    :restart => {
      kill()
      start([])
    }
  }
}

test "a link works exactly until its last sender is disabled or demoted, and who has joined stays" (
  steps: Steps,
) {
  set_time_limit(5m)
  play(() => {
    (admin, _, _) = (signed_in("admin"), invited("cy", :admin), invited("di", :lead))
    var model = Model { senders: [Account { role: :admin }, Account { role: :lead }] }
    for step in [Step.invite(:cy, :fay, :admin), Step.invite(:di, :gus, :teammate)] + steps {
      model.take_step(admin, step)
      listed = admin.send(Server.people.list())[3..]
      expect listed.map(it => (it.name, it.role.name, it.is_invited)).sorted()
        == model.guests.map(it => (Text(it.guest.name), it.role.name, not it.has_joined)).sorted()
    }

    for link in model.old_links { expect not link_works(link) }
    for it in model.guests {
      expect it.has_joined or link_works(it.link)
      expect signed_in(it.guest.name).send(Server.account.my_name()) == it.guest.name
    }
  })
}
