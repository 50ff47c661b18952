// An invitation's life: it's sent, and then it's accepted, expires or *ends*. It ends when an admin
// withdraws it, or when its sender loses the right to send it.
import calls
import server/backend { Staff, Tx }
import server/jobs { Queue }
import server/members { Member }
import server/password_reset
import ./notifications
import ./roles { Role }
import ./signature { Signature }
import ./state { database, Reviewer, State, UserName }

// ## Sending

pub type Place = team(Role) | client(id: Text)

// Saving this mails someone a link, which takes the place of their earlier ones and can correct
// their name. They get an account if they have none.
pub data Invitation { name: UserName, email: Text, place: Place }

pub Invitation is backend.Change {
  fn save(self, staff: Staff, edit db: State, edit tx: Tx) {
    match @place {
      :team(role) => roles.check_may_give(staff.role, role)
      :client(id) => if not db.clients.has(id) { fail calls.not_found() }
    }

    invitee = password_reset.invite(edit tx, @email, members.as_staff(staff), database)
    match @place {
      :team(role) => add_to_team(staff, db, edit tx, invitee, role)
      :client(id) => add_to_reviewers(edit db, edit tx, invitee, id)
    }

    // The library won't invite anyone who has accepted, but the proof of the rules can't see that.
    // Nor can it see past a change of role, so the name is saved last.
    if tx.members.get(invitee.id)?.invited != true {
      panic("they've already accepted an invitation")
    }

    db.names.put(invitee.id, @name)
    db.invitations.put(invitee.id, :sent_by(tx.user_id))
  }
}

fn add_to_team(staff: Staff, db: State, edit tx: Tx, invitee: Member, role: Role) {
  db.check_not_reviewer(invitee.id)
  members.set_role(edit tx, invitee.id, role.rank(), members.as_staff(staff), database)
}

fn add_to_reviewers(edit db: State, edit tx: Tx, invitee: Member, client_id: Str) {
  if roles.is_agency(invitee.role) {
    fail calls.invalid("That address belongs to the agency's team.", field: "email")
  }

  if db.reviewers.get(invitee.id) is some(earlier) {
    if earlier.client_id != client_id {
      fail calls.invalid("That address was invited for another client.", field: "email")
    }
  } else {
    db.reviewers.insert(invitee.id, Reviewer { client_id, invited: Signature.of(tx) })
    notifications.reviewer_invited(db, edit tx, client_id, invitee.name)
  }
}

// ## Ending

// For a sender who has been disabled.
pub fn end_all_sent_by(staff: Staff, edit db: State, edit tx: Tx, sender_id: Str) {
  for id in sent_by(db, tx, sender_id) {
    if db.reviewers.has(id) { end_for_reviewer(staff, edit db, edit tx, id) }
  }

  end_for_team_sent_by(staff, edit db, edit tx, sender_id)
}

// For a sender who is no longer an admin, but may still invite reviewers.
pub fn end_for_team_sent_by(staff: Staff, edit db: State, edit tx: Tx, sender_id: Str) {
  ids = sent_by(db, tx, sender_id).filter(id => not db.reviewers.has(id))
  end_for_team(staff, edit db, edit tx, ids)
}

// Each of these invitees loses their account, which frees their address.
pub fn end_for_team(staff: Staff, edit db: State, edit tx: Tx, ids: [Text]) {
  claim if succeeds {
    every id in ids { not db.reviewers.has(id) }
  }

  for id in ids {
    db.check_not_reviewer(id)
    members.withdraw_invitation(edit tx, id, members.as_staff(staff), database)
  }

  // The names go last, since a proof can't tell that the library brings no account back.
  for id in ids {
    if tx.members.get(id) is not none { panic("withdrawing an invitation removes its account") }
    db.names.remove(id)
    db.invitations.remove(id)
  }
}

// A reviewer keeps their account, so this leaves it with no link, and none on its way. Nor will a
// password reset send one, until they're invited again.
fn end_for_reviewer(staff: Staff, edit db: State, edit tx: Tx, id: Str) {
  members.end_sessions(edit tx, id, members.as_staff(staff), database)
  members.ResetMails {}.remove_for(edit tx, id)
  db.invitations.put(id, :ended)
}

// The ids of those who haven't accepted, and whose latest link came from this sender.
fn sent_by(db: State, tx: Tx, sender_id: Str) -> List<Text> {
  invitees = tx.members.list().items.filter(member => member.invited)
  invitees.map(member => member.id).filter(id => sender_of(db, id) == sender_id)
}

fn sender_of(db: State, invitee_id: Str) -> Text? {
  match db.invitations.get(invitee_id) {
    some(:sent_by(sender_id)) => sender_id
    some(:ended) => none

    // Earlier releases only saved who first invited a reviewer, and nothing for the team.
    none => db.reviewers.get(invitee_id)?.invited.user_id
  }
}
