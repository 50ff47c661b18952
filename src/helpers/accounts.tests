// Getting people an account, and signing them in. Someone called Bo has the address bo@example.com.
import server/scenarios { Checkpoint, TestClient, anonymous, as_user, checkpoint }
import ../account
import ../people
import ../reset
import ../reviewers
import ../roles { Role }
import ./mailbox { mailed_code }

// The settings in `play` add an admin, who is `signed_in("admin")`.
pub fn signed_in(name: Str) -> TestClient {
  signing_in = Server.account.sign_in("{name}@example.com", "a-password")
  as_user(name).with_login(anonymous().post_call(signing_in))
}

// Uses the newest link that they've been mailed, and signs them in.
pub fn accept_invitation(name: Str, since: Checkpoint) -> TestClient {
  anonymous().send(Server.reset.set_password(mailed_code(name, since), "a-password"))
  signed_in(name)
}

// Returns someone who has joined the agency's team, and their account's id.
pub fn add_staff(name: Str, role: Role = :staff) -> (TestClient, Text) {
  (admin, since) = (signed_in("admin"), checkpoint())
  admin.send(Server.people.invite(name, "{name}@example.com", role))
  (accept_invitation(name, since), staff_id(admin, name))
}

pub fn staff_id(asker: TestClient, name: Str) -> Text {
  everyone = asker.send(Server.people.list())
  copy (everyone.first_where(it => it.email == "{name}@example.com") else panic("not listed")).id
}

pub fn join_as_reviewer(
  agency: TestClient,
  client_id: Str,
  name: Str,
  shown_as: Str,
) -> TestClient {
  since = checkpoint()
  agency.send(Server.reviewers.invite(client_id, shown_as, "{name.lower_ascii()}@example.com"))
  accept_invitation(name, since)
}
