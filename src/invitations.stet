// An invitation stands only while whoever last sent it keeps their place.
import server/backend { Staff, Tx }
import server/members
import ./state { database, State }

// The ids of those whom they were the last to invite, and who haven't accepted.
pub fn sent_by(db: State, sender_id: Str) -> List<Text> {
  db.invitations.all().keys().filter(id => db.invitations.get(id) == sender_id)
}

// Ends the link, and frees the name and the address. It's refused for someone who has joined.
pub fn withdraw(staff: Staff, edit db: State, edit tx: Tx, id: Str) {
  members.withdraw_invitation(edit tx, id, members.as_staff(staff), database)
  db.names.remove(id)
  db.invitations.remove(id)
}

pub fn withdraw_all_sent_by(staff: Staff, edit db: State, edit tx: Tx, sender_id: Str) {
  for id in sent_by(db, sender_id) { withdraw(staff, edit db, edit tx, id) }
}
