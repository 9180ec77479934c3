// An invitation, from when it's sent until it's accepted or withdrawn. It stands only while whoever
// last sent it keeps their place. The page's calls, in people.stet and reset.stet, all lead here.
import server/backend { Staff, Tx }
import server/members
import server/password_reset
import ./access
import ./names
import ./roles { Role }
import ./state { database, State, UserName }

// ## Sending

pub data Invitation { name: UserName, email: Text, role: Role }

pub Invitation is backend.Change {
  // Adds a member, and queues a link for account_mail.stet to mail. Until they've used it, inviting
  // them again sends a new one.
  fn save(self, staff: Staff, edit db: State, edit tx: Tx) {
    access.check_may_invite_as(staff.role, @role)
    member = password_reset.invite(edit tx, @email, members.as_staff(staff), database)
    members.set_role(edit tx, member.id, @role.rank(), members.as_staff(staff), database)
    names.give(edit db, member.id, @name)
    db.invitations.put(member.id, tx.user_id)
  }
}

// ## Accepting

// They've chosen a password by a mailed link, so they now stay whatever becomes of its sender. This
// does nothing for someone who had joined already.
pub fn accept(edit db: State, id: Str) { db.invitations.remove(id) }

// ## Withdrawing

// The ids of those whom they were the last to invite, and who haven't accepted.
pub fn sent_by(db: State, sender_id: Str) -> List<Text> {
  claim every id: Text { result.has(id) == (db.invitations.row(id) == sender_id) }

  db.invitations.all().keys().filter(id => db.invitations.get(id) == sender_id)
}

// For a sender who is disabled or demoted.
pub fn withdraw_sent_by(staff: Staff, edit db: State, edit tx: Tx, sender_id: Str) {
  withdraw(staff, edit db, edit tx, sent_by(db, sender_id))
}

// Ends their links, and frees their names and addresses. It's refused if one of them has joined.
pub fn withdraw(staff: Staff, edit db: State, edit tx: Tx, ids: [Text]) {
  claim if succeeds { are_forgotten(old db, db, ids) } else { identical(db, old db) }

  // Only this loop can be refused. It goes first, so that a refusal leaves `db` untouched, which
  // the claims here and in people.stet rely on.
  for id in ids {
    members.withdraw_invitation(edit tx, id, members.as_staff(staff), database)
  }

  for done, id in ids {
    invariant are_forgotten(old db, db, ids[..done])

    db.names.remove(id)
    db.invitations.remove(id)
  }
}

spec fn are_forgotten(before: State, after: State, ids: [Text]) -> Bool {
  every id: Text {
    after.names.row(id) == (if ids.has(id) { none } else { before.names.row(id) })
      and after.invitations.row(id) == if ids.has(id) { none } else { before.invitations.row(id) }
  }
}
