// The people that most scenes start with.
import calls { Edit, Seen }
import server/scenarios { Reply, TestClient }
import ../../share/content { Content, Kind }
import ../../share/picture { Picture, PictureId, Pictures }
import ../../share/wait { Days, Wait }
import ../answers { Obstacle }
import ../cards { Card, Stamp }
import ../clients
import ../pictures
import ../policies
import ../posts
import ../publishing
import ../writing
import ./accounts { add_reviewer, signed_in }
import ./samples { content_for }

// `fern` is the id of the client Fern Bakery, for which Ann reviews.
pub data Cast { agency: TestClient, ann: TestClient, fern: Text }

pub fn Cast.new() -> Cast {
  agency = signed_in("admin")
  fern = agency.send(Server.clients.add("Fern Bakery"))
  Cast { ann: add_reviewer(agency, fern, "Ann"), agency, fern }
}

// Ann lets tips go ahead on silence, and every other kind needs her yes.
pub fn Cast.with_tips_after(days: Days) -> Cast {
  cast = Cast()
  set_wait(cast.ann, cast.fern, :tip, :silence(days))
  cast
}

// Adds a second client, Tern Cycles, with no reviewer, and returns its id.
pub fn Cast.add_tern(self) -> Text { @agency.send(Server.clients.add("Tern Cycles")) }

// The same agency with Tern Cycles, for which Tom reviews.
pub fn Cast.for_tern(self, tips_after: Days? = none) -> Cast {
  tern = @add_tern()
  tom = add_reviewer(@agency, tern, "Tom")
  if tips_after is some(days) { set_wait(tom, tern, :tip, :silence(days)) }
  Cast { agency: @agency, ann: tom, fern: tern }
}

// Sends the client a post, and returns its id. This and `revise` give the notice time to go, which
// it otherwise wouldn't before a scene moves the clock.
pub fn Cast.send(self, title: Str, kind: Kind = :tip, day: Str = "2027-03-10") -> Text {
  @send_content(content_for(title, kind, day))
}

pub fn Cast.send_with(self, title: Str, pictures: Pictures, kind: Kind = :tip) -> Text {
  @send_content(Content { ..content_for(title, kind), pictures })
}

pub fn Cast.send_content(self, content: Content) -> Text {
  id = @agency.send(Server.writing.send(@fern, content))
  scenarios.wait(500ms)
  id
}

pub fn Cast.revise(self, id: Str, content: Content) {
  _ = @agency.send(Server.writing.revise(id, Edit.of(@card(id).content, content)))
  scenarios.wait(500ms)
}

pub fn Cast.set_pictures(self, id: Str, pictures: Pictures) {
  @revise(id, Content { ..@card(id).content, pictures })
}

pub fn Cast.upload(self, bytes: [u8], description: picture.Description = "") -> Picture {
  Picture { id: upload_as(@agency, bytes), description }
}

pub fn Cast.card(self, id: Str) -> Card { @agency.send(Server.posts.one(id)).card }

// What a screen that was drawn just now would send with a decision.
pub fn Cast.seen(self, id: Str) -> Seen<Stamp> { Seen.of(@card(id).stamp) }

pub fn Cast.approve(self, id: Str) { @ann.send(Server.answers.approve(@seen(id))) }

pub fn Cast.stamps(self, ids: [Text]) -> List<Stamp> { ids.map(id => @card(id).stamp) }

pub fn Cast.approve_all(self, ids: [Text]) -> List<Obstacle?> {
  @ann.send(Server.answers.approve_all(@stamps(ids)))
}

pub fn Cast.object(self, id: Str, reason: Str) {
  @ann.send(Server.answers.object(id, @card(id).stamp.version, reason))
}

pub fn Cast.publish(self, id: Str) { @agency.send(Server.publishing.mark_published(@seen(id))) }
pub fn Cast.withdraw(self, id: Str) { @agency.send(Server.publishing.withdraw(@seen(id))) }

pub fn set_wait(reviewer: TestClient, client_id: Str, kind: Kind, chosen: Wait) {
  listed = reviewer.send(Server.policies.list(client_id))
  _ = reviewer.send(
    Server.policies.change(client_id, kind, Edit.of(listed[Int(kind)].wait, chosen))
  )
}

pub fn upload_as(writer: TestClient, bytes: [u8], name: Str = "secret-plan.png") -> PictureId {
  writer.send(Server.pictures.upload(calls.Upload {
    client_file_name: name,
    client_content_type: "image/png",
    bytes,
  }))
}

pub fn fetch(reader: TestClient, id: Str) -> Reply { reader.get("/pictures/{id}") }
