// The agency's own team, which admins manage. They can demote or disable each other, but nobody can
// change their own account, so an admin is always left.
//
// Nothing here sets a password or an address, since whoever can do that can sign in as anyone, and
// read what's private to them. People choose their own passwords, by a link that's mailed to them.
import settings
import server/backend { After, Staff, Tx }
import server/members
import ./account
import ./account { UserName }
import ./account_mail
import ./invitations { Invitation }
import ./roles
import ./roles { Role }
import ./state { database, State }

// If the role went to whoever joined first, a stranger could take over a new server. If no admin
// can sign in, a new ADMIN_EMAIL adds another, who can then disable the old ones.
pub fn add_first_admin() {
  name = UserName.of("{settings.text("ADMIN_NAME") else "Admin"}")
    else fail settings.invalid("ADMIN_NAME", "set it to a name of up to 100 characters")
  members.add_admin_from_env_with(
    "ADMIN_EMAIL",
    "ADMIN_PASSWORD",
    database,
    Role.admin.rank(),
    (draft, admin) => { draft.state.names.insert(admin.id, name) },
  )
}

pub data Person {
  key id: Text,
  name: Text,
  email: Text,
  role: Role,
  is_invited: Bool,
  is_disabled: Bool,
  may_change: Bool,
}

export query list(staff: Staff) -> List<Person> {
  team = database.members().list().items.filter(member => roles.is_agency(member.role))
  team.map(member => Person {
    id: member.id,
    name: account.name_of(database.state(), member.id),
    email: member.name,
    role: roles.with_rank(member.role),
    is_invited: member.invited,
    is_disabled: member.disabled,
    may_change: member.role < staff.role
      or (member.role == staff.role and staff.role >= Role.admin.rank() and member.id != staff.id),
  })
}

// Adds a member, and mails them a link. Until they've used it, inviting them again sends a new one.
// Checking the mail settings needs a port, which a transaction can't use. So this returns `After`,
// and Invitation's `save` is the transaction.
export mutation invite(_: Staff, name: UserName, email: Text, role: Role) -> After<Invitation, ()> {
  account_mail.check_can_send()
  After(Invitation { name, email, place: :team(role) })
}

// Ends an invitation for the team that hasn't been accepted.
export mutation withdraw(staff: Staff, edit db: State, edit tx: Tx, id: Text) {
  claim if succeeds { not db.reviewers.has(id) }

  roles.check_at_least(staff.role, :admin)
  invitations.end_for_team(staff, edit db, edit tx, [id])
}

export mutation set_role(staff: Staff, edit db: State, edit tx: Tx, id: Text, role: Role) {
  roles.check_may_give(staff.role, role)
  db.check_not_reviewer(id)
  members.set_role(edit tx, id, role.rank(), members.as_staff(staff), database)
  if role is not :admin {
    invitations.end_for_team_sent_by(staff, edit db, edit tx, id)
  }
}

// For someone who has left. They're signed out and can't sign in, and their rows stay. The
// invitations that they sent end, and enabling them again brings none back.
export mutation set_disabled(
  staff: Staff,
  edit db: State,
  edit tx: Tx,
  id: Text,
  is_disabled: Bool,
) {
  claim if succeeds { not db.reviewers.has(id) }

  roles.check_at_least(staff.role, :admin)
  db.check_not_reviewer(id)
  if is_disabled {
    members.disable(edit tx, id, members.as_staff(staff), database)
    invitations.end_all_sent_by(staff, edit db, edit tx, id)
  } else {
    members.enable(edit tx, id, members.as_staff(staff), database)
  }
}
