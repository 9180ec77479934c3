// An invitation stands only while whoever last sent it keeps their place.
import server/backend { Staff, Tx }
import server/members
import ./state { database, State }

// The ids of those whom they were the last to invite, and who haven't accepted.
pub fn sent_by(db: State, sender_id: Str) -> List<Text> {
  claim every id: Text { result.has(id) == (db.invitations.row(id) == sender_id) }

  db.invitations.all().keys().filter(id => db.invitations.get(id) == sender_id)
}

// Ends their links, and frees their names and addresses. It's refused if one of them has joined.
pub fn withdraw(staff: Staff, edit db: State, edit tx: Tx, ids: [Text]) {
  claim if succeeds { are_forgotten(old db, db, ids) } else { identical(db, old db) }

  for id in ids {
    members.withdraw_invitation(edit tx, id, members.as_staff(staff), database)
  }

  for done, id in ids {
    invariant are_forgotten(old db, db, ids[..done])

    db.names.remove(id)
    db.invitations.remove(id)
  }
}

spec fn are_forgotten(before: State, after: State, ids: [Text]) -> Bool {
  every id: Text {
    after.names.row(id) == (if ids.has(id) { none } else { before.names.row(id) })
      and after.invitations.row(id) == if ids.has(id) { none } else { before.invitations.row(id) }
  }
}
