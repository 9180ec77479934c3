// What leads and admins do to other people's accounts. Each can change those of a lower rank, and
// admins can also demote or disable each other. Nobody can change their own, so an admin is always
// left.
//
// Nothing here sets a password or an address, since whoever can do that can sign in as anyone, and
// read what's private to them. People choose their own passwords, by a link that's mailed to them.
import fields
import time { Date }
import server/backend { After, Now, Staff, Tx }
import server/members
import ./access
import ./account_mail
import ./invitations
import ./invitations { Invitation }
import ./leaving
import ./mondays { today }
import ./names
import ./plain
import ./roles
import ./roles { Role }
import ./state { database, State, UserName }

// If the role went to whoever joined first, a stranger could take over a new server. If no admin
// can sign in, a new ADMIN_EMAIL adds another, who can then disable the old ones.
pub fn add_first_admin() {
  members.add_admin_from_env_with(
    "ADMIN_EMAIL",
    "ADMIN_PASSWORD",
    database,
    Role.admin.rank(),
    (draft, admin) => {
      draft.state.names.insert(admin.id, names.free_for_admin(draft.state))
    },
  )
}

pub data Person {
  key id: Text,
  name: Text,
  email: Text,
  role: Role,
  is_invited: Bool,
  is_disabled: Bool,
  may_change: Bool,
}

pub Person is fields.Fields

export query list(staff: Staff) -> List<Person> {
  database.members().list().items.map(member => Person {
    id: member.id,
    name: names.name_of(database.state(), member.id),
    email: member.name,
    role: roles.with_rank(member.role),
    is_invited: member.invited,
    is_disabled: member.disabled,
    may_change: access.may_change_account(staff.id, staff.role, member),
  })
}

// Checking the mail settings needs a port, which a transaction can't use. So this returns `After`,
// and Invitation's `save` is the transaction.
export mutation invite(_: Staff, name: UserName, email: Text, role: Role) -> After<Invitation, ()> {
  account_mail.check_can_send()
  After(Invitation { name, email, role })
}

// Removes someone who hasn't accepted.
export mutation withdraw(staff: Staff, edit db: State, edit tx: Tx, id: Text) {
  invitations.withdraw(staff, edit db, edit tx, [id])
}

export mutation set_role(staff: Staff, edit db: State, edit tx: Tx, id: Text, role: Role) {
  spec is_lowered = (old tx).members.get(id) is some(member) and role.rank() < member.role
  claim if succeeds and is_lowered {
    plain.are_invitations_withdrawn(old db, db, id)
      and identical(db, State { ..old db, invitations: db.invitations, names: db.names })
  }

  claim if fails or not is_lowered { identical(db, old db) }

  access.check_is_admin(staff.role)
  is_demoted = is_demotion(tx.members.get(id), role)
  members.set_role(edit tx, id, role.rank(), members.as_staff(staff), database)
  if is_demoted { invitations.withdraw_sent_by(staff, edit db, edit tx, id) }
}

fn is_demotion(member: members.Member?, role: Role) -> Bool {
  member is some(it) and role.rank() < it.role
}

// How many of their invitations would be withdrawn if they were given that role now.
export query invitations_lost(request: backend.Request, staff: Staff, id: Text, role: Role) -> Int {
  access.check_is_admin(staff.role)
  if not is_demotion(database.members().get(id), role) { return 0 }
  database.read(request, db => invitations.sent_by(db, id).size)
}

pub data Leftovers { promises: Int, booked_days: Int, invitations: Int }

// What would be cleared if they were disabled now.
export query leftovers(_: Staff, db: State, now: Now, id: Text) -> Leftovers {
  Leftovers {
    promises: leaving.promises_to_put_back(db, id).size,
    booked_days: leaving.bookings_to_cancel(db, id, today(db, now)).size,
    invitations: invitations.sent_by(db, id).size,
  }
}

// For someone who has left. They're signed out and can't sign in, and their history stays.
export mutation set_disabled(
  staff: Staff,
  edit db: State,
  edit tx: Tx,
  id: Text,
  is_disabled: Bool,
) {
  spec is_leaving = is_disabled and (old tx).members.get(id)?.disabled != true
  claim if today(old db, (old tx).now) returns date {
    if succeeds and is_leaving { plain.is_cleared_up(old db, db, id, date) }
  }

  claim if succeeds and is_leaving {
    every monday: Date {
      if plain.may_begin_on(db, monday) { plain.squeezes_nobody(old db, db, monday) }
    }
  }

  claim if fails or not is_leaving { identical(db, old db) }

  if is_disabled {
    disable(staff, edit db, edit tx, id)
  } else {
    members.enable(edit tx, id, members.as_staff(staff), database)
  }
}

// Someone who is disabled already keeps whatever they have. The store refuses any call of theirs
// that's still on its way, so none can follow the clearing up.
fn disable(staff: Staff, edit db: State, edit tx: Tx, id: Str) {
  was_disabled = tx.members.get(id)?.disabled == true
  members.disable(edit tx, id, members.as_staff(staff), database)
  if not was_disabled { leaving.clear_up(staff, edit db, edit tx, id) }
}
