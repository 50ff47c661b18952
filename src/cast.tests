// The people that most scenes start with.
import server/scenarios { TestClient, anonymous, checkpoint }
import ./account { mailed_code, signed_in }
import ./clients
import ./reset
import ./reviewers

// `fern` is the id of the client Fern Bakery, for which Ann reviews.
pub data Cast { agency: TestClient, ann: TestClient, fern: Text }

pub fn Cast.new() -> Cast {
  agency = signed_in("admin")
  fern = agency.send(Server.clients.add("Fern Bakery"))
  Cast { ann: reviewer_for(agency, fern, "Ann"), agency, fern }
}

// Returns someone who has accepted an invitation to review for this client.
pub fn reviewer_for(agency: TestClient, client_id: Str, name: Str) -> TestClient {
  since = checkpoint()
  agency.send(Server.reviewers.invite(client_id, name, "{name.lower_ascii()}@example.com"))
  anonymous().send(Server.reset.set_password(mailed_code(name, since), "a-password"))
  signed_in(name)
}

pub fn reviewer_id(agency: TestClient, client_id: Str, name: Str) -> Text {
  everyone = agency.send(Server.reviewers.list(client_id))
  everyone.first_where(it => it.name == name)?.id else panic("not listed")
}
