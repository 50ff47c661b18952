// The people that most scenes start with, and the calls that they make.
import calls { Edit, Seen }
import server/scenarios { Reply, TestClient }
import ../../share/content { Content, Kind }
import ../../share/picture { Picture, PictureId, Pictures }
import ../../share/wait { Days, Wait }
import ../answers { Obstacle }
import ../cards { Card, Stamp }
import ../clients
import ../pictures
import ../policies
import ../posts
import ../publishing
import ../reviewers
import ../writing
import ./accounts { join_as_reviewer, signed_in }
import ./samples { content_for }

// The agency, one of its clients, and the reviewer who answers for that client.
pub data Cast { agency: TestClient, reviewer: TestClient, client_id: Text }

// The admin, and Fern Bakery, for which Ann reviews.
pub fn Cast.new() -> Cast {
  Cast.for_new_client(signed_in("admin"), "Fern Bakery", "Ann")
}

// Ann lets tips go ahead on silence, and every other kind needs her yes.
pub fn Cast.with_tips_after(days: Days) -> Cast {
  cast = Cast()
  cast.set_wait(:tip, :silence(days))
  cast
}

// The same agency with a second client, Tern Cycles, for which Tom reviews.
pub fn Cast.for_tern(self, tips_after: Days? = none) -> Cast {
  tern = Cast.for_new_client(@agency, tern_name, "Tom")
  if tips_after is some(days) { tern.set_wait(:tip, :silence(days)) }
  tern
}

// Adds Tern Cycles with no reviewer, and returns its id.
pub fn Cast.add_tern(self) -> Text { @agency.send(Server.clients.add(tern_name)) }

const tern_name = "Tern Cycles"

pub fn Cast.for_new_client(agency: TestClient, client: Str, reviewer: Str) -> Cast {
  client_id = agency.send(Server.clients.add(client))
  Cast { agency, reviewer: join_as_reviewer(agency, client_id, reviewer, reviewer), client_id }
}

// ## Reviewers and their rules

// Returns another reviewer for this client. With `shown_as`, `name` only gives their address.
pub fn Cast.add_reviewer(self, name: Str, shown_as: Str? = none) -> TestClient {
  join_as_reviewer(@agency, @client_id, name, shown_as else name)
}

pub fn Cast.reviewer_id(self, name: Str) -> Text {
  everyone = @agency.send(Server.reviewers.list(@client_id))
  everyone.first_where(it => it.name == name)?.id else panic("not listed")
}

pub fn Cast.set_disabled(self, reviewer: Str, is_disabled: Bool) {
  @agency.send(Server.reviewers.set_disabled(@reviewer_id(reviewer), is_disabled))
}

pub fn Cast.set_wait(self, kind: Kind, chosen: Wait, by: TestClient? = none) {
  reviewer = by else @reviewer
  was = reviewer.send(Server.policies.list(@client_id))[Int(kind)].wait
  _ = reviewer.send(Server.policies.change(@client_id, kind, Edit.of(was, chosen)))
}

// ## Posts

// Sends the client a post, and returns its id. This and `revise` give the notice time to go, which
// it otherwise wouldn't before a scene moves the clock.
pub fn Cast.send(self, title: Str, kind: Kind = :tip, day: Str = "2027-03-10") -> Text {
  @send_content(content_for(title, kind, day))
}

pub fn Cast.send_with(self, title: Str, pictures: Pictures, kind: Kind = :tip) -> Text {
  @send_content(Content { ..content_for(title, kind), pictures })
}

pub fn Cast.send_content(self, content: Content) -> Text {
  id = @agency.send(Server.writing.send(@client_id, content))
  scenarios.wait(500ms)
  id
}

pub fn Cast.revise(self, id: Str, content: Content) {
  _ = @agency.send(Server.writing.revise(id, Edit.of(@card(id).content, content)))
  scenarios.wait(500ms)
}

pub fn Cast.set_pictures(self, id: Str, pictures: Pictures) {
  @revise(id, Content { ..@card(id).content, pictures })
}

pub fn Cast.card(self, id: Str) -> Card { @agency.send(Server.posts.one(id)).card }

// What a screen that was drawn just now would send with a decision.
pub fn Cast.seen(self, id: Str) -> Seen<Stamp> { Seen.of(@card(id).stamp) }

pub fn Cast.approve(self, id: Str) { @reviewer.send(Server.answers.approve(@seen(id))) }

pub fn Cast.stamps(self, ids: [Text]) -> List<Stamp> { ids.map(id => @card(id).stamp) }

pub fn Cast.approve_all(self, ids: [Text]) -> List<Obstacle?> {
  @reviewer.send(Server.answers.approve_all(@stamps(ids)))
}

pub fn Cast.object(self, id: Str, reason: Str) {
  @reviewer.send(Server.answers.object(id, @card(id).stamp.version, reason))
}

pub fn Cast.publish(self, id: Str) { @agency.send(Server.publishing.mark_published(@seen(id))) }
pub fn Cast.withdraw(self, id: Str) { @agency.send(Server.publishing.withdraw(@seen(id))) }

// ## Pictures

pub fn Cast.upload(self, bytes: [u8], description: picture.Description = "") -> Picture {
  Picture { id: upload_as(@agency, bytes), description }
}

pub fn upload_as(writer: TestClient, bytes: [u8], name: Str = "secret-plan.png") -> PictureId {
  writer.send(Server.pictures.upload(calls.Upload {
    client_file_name: name,
    client_content_type: "image/png",
    bytes,
  }))
}

pub fn fetch(reader: TestClient, id: Str) -> Reply { reader.get("/pictures/{id}") }
