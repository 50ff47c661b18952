// The people who answer for a client. The agency invites them, and the client can see who they are.
import calls
import server/backend { After, Staff, Tx, User }
import server/members { Member }
import ../share/content { Kind }
import ./access
import ./account { UserName, name_of }
import ./account_mail
import ./invitations { Invitation }
import ./notifications
import ./state { database, Reviewer, State }
import ./waits { lengthen_countdowns }

pub type Standing = invited | active | disabled

pub data ListedReviewer {
  key id: Text,
  name: Text,
  email: Text,
  standing: Standing,
  invited_by: Text,
  invited_at: Moment,
}

fn standing_of(member: Member) -> Standing {
  if member.disabled { :disabled } else if member.invited { :invited } else { :active }
}

// The ids of the client's reviewers who can sign in.
pub fn active(db: State, tx: Tx, client_id: Str) -> List<Text> {
  claim result.is_empty() != has_active_reviewer(db, tx, client_id)

  ids = db.reviewer_ids(client_id)
  ids.filter(id => tx.members.get(id) is some(member) and standing_of(member) is :active)
}

spec fn has_active_reviewer(db: State, tx: Tx, client_id: Str) -> Bool {
  any id: Text {
    db.reviewers.row(id)?.client_id == client_id
      and tx.members.get(id) is some(member)
      and not member.disabled
      and not member.invited
  }
}

export query list(user: User, client_id: Text) -> List<ListedReviewer> {
  db = database.state()
  _ = access.client(db, user, client_id, :read)
  db.reviewers
    .all_with_key(it => it.client, client_id)
    .to_list()
    .filter_map(((id, reviewer)) => {
      member = try database.members().get(id)
      ListedReviewer {
        id,
        name: name_of(db, id),
        email: member.name,
        standing: standing_of(member),
        invited_by: name_of(db, reviewer.invited.user_id),
        invited_at: reviewer.invited.at,
      }
    })
    .sorted_by(listed => listed.invited_at)
}

// Mails someone a link to choose a password. Until they've used it, this sends a new one.
export mutation invite(
  _: Staff,
  client_id: Text,
  name: UserName,
  email: Text,
) -> After<Invitation, ()> {
  account_mail.check_can_send()
  After(Invitation { name, email, place: :client(client_id) })
}

// For someone who has left, or was invited by mistake. Their answers stay, and so does their place
// in the list, so that the client can always see who has been able to answer for them.
export mutation set_disabled(
  staff: Staff,
  edit db: State,
  edit tx: Tx,
  id: Text,
  is_disabled: Bool,
) {
  Reviewer { client_id, .. } = db.reviewers.get(id) else fail calls.not_found()
  user = User.of_staff(staff)
  if not is_disabled {
    is_back = tx.members.get(id) is some(member) and member.disabled and not member.invited
    members.enable(edit tx, id, members.as_staff(staff), database)
    if is_back {
      notifications.reviewer_enabled(db, edit tx, user, client_id, id)
    }

    return
  }

  members.disable(edit tx, id, members.as_staff(staff), database)
  if active(db, tx, client_id).is_empty() {
    lengthen_countdowns(user, edit db, edit tx, client_id, Kind.all, :needs_yes, :no_reviewer_left)
  }
}

// Nothing calls this. It proves that once a client's last reviewer is disabled, each post that was
// counting down needs a yes, and that `set_disabled` changes no other.
pub fn silence_ends_with_the_last_reviewer(
  staff: Staff,
  edit db: State,
  edit tx: Tx,
  id: Text,
  is_disabled: Bool,
) -> ProofOnly<Bool> fails nothing {
  claim result

  before = copy db
  set_disabled(staff, edit db, edit tx, id, is_disabled) catch _ { return proof_only(true) }
  Reviewer { client_id, .. } = before.reviewers.get(id) else return proof_only(false)
  proof_only(
    if is_disabled and not has_active_reviewer(db, tx, client_id) {
      waits.reaches_countdowns(before, db, client_id, Kind.all, :needs_yes, tx.now)
    } else {
      identical(db, before)
    }
  )
}
