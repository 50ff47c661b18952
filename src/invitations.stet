// Who sent each invitation that hasn't been accepted, so that it can end when they lose the right.
import server/backend { Staff, Tx }
import server/jobs { Queue }
import server/members
import ./state { database, State }

// Call this along with sending someone a link, which takes the place of their earlier ones.
pub fn record_sender(edit db: State, tx: Tx, invitee_id: Str) {
  db.invitations.put(invitee_id, :sent_by(tx.user_id))
}

// The ids of those who haven't accepted, and whose latest link came from this sender.
pub fn sent_by(db: State, tx: Tx, sender_id: Str) -> List<Text> {
  invitees = tx.members.list().items.filter(member => member.invited)
  invitees.map(member => member.id).filter(id => sender_of(db, id) == sender_id)
}

fn sender_of(db: State, invitee_id: Str) -> Text? {
  match db.invitations.get(invitee_id) {
    some(:sent_by(sender_id)) => sender_id
    some(:ended) => none

    // Earlier releases only saved who first invited a reviewer, and nothing for the team.
    none => db.reviewers.get(invitee_id)?.invited.user_id
  }
}

// A reviewer's account is never removed, so this leaves it with no link, and none on its way. Nor
// will a password reset send one, until they're invited again.
pub fn end_for_reviewer(staff: Staff, edit db: State, edit tx: Tx, id: Str) {
  members.end_sessions(edit tx, id, members.as_staff(staff), database)
  members.ResetMails {}.remove_for(edit tx, id)
  db.invitations.put(id, :ended)
}
