// Getting people an account, and signing them in.
import server/scenarios { TestClient, anonymous, as_user, checkpoint }
import ../account
import ../people
import ../reset
import ../reviewers
import ../roles { Role }
import ./mailbox { mailed_code }

// The settings in `play` add an admin, who is `signed_in("admin")`.
pub fn signed_in(name: Str) -> TestClient {
  signing_in = Server.account.sign_in("{name}@example.com", "a-password")
  as_user(name).with_login(anonymous().post_call(signing_in))
}

// Returns someone whom the admin has invited, and their account's id.
pub fn invited(name: Str, role: Role = :staff) -> (TestClient, Text) {
  (admin, since) = (signed_in("admin"), checkpoint())
  admin.send(Server.people.invite(name, "{name}@example.com", role))
  anonymous().send(Server.reset.set_password(mailed_code(name, since), "a-password"))
  (signed_in(name), id_of(admin, name))
}

pub fn id_of(staff: TestClient, name: Str) -> Text {
  everyone = staff.send(Server.people.list())
  copy (everyone.first_where(it => it.email == "{name}@example.com") else panic("not listed")).id
}

// Returns someone who has accepted an invitation to review for this client.
pub fn reviewer_for(agency: TestClient, client_id: Str, name: Str) -> TestClient {
  since = checkpoint()
  agency.send(Server.reviewers.invite(client_id, name, "{name.lower_ascii()}@example.com"))
  anonymous().send(Server.reset.set_password(mailed_code(name, since), "a-password"))
  signed_in(name)
}

pub fn reviewer_id(agency: TestClient, client_id: Str, name: Str) -> Text {
  everyone = agency.send(Server.reviewers.list(client_id))
  everyone.first_where(it => it.name == name)?.id else panic("not listed")
}
