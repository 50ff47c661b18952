import calls { Edit, Seen }
import time
import server/access_test { Customer }
import server/request_search
import server/scenarios { TestClient, anonymous }
import server/two_worlds
import ../share/content { Content, Kind }
import ./answers
import ./clients
import ./drafts
import ./lists
import ./main { play }
import ./people
import ./reviewers
import ./waits
import ./writing
import ./helpers/accounts { add_staff, signed_in }
import ./helpers/cast { Cast, fetch, upload_as }
import ./helpers/samples { content_for, file_b }

// This fails if one client's reviewer can see or change what's another's, or use what's only for
// the agency. It finds each export by itself.
test "each route keeps clients apart" with scenarios {
  set_time_limit(5m)
  access_test.run(play, set_up_client, [:shared("/_calls/reset/*")])
}

// A search takes half a minute, so all 128 seeds would take over an hour of one core.
type FirstSeeds = u8 where it < 16

// This sends generated requests, moves the clock and restarts the server. It fails at a 500, which
// would mean that a route lacks a refusal.
test "no request breaks a rule or panics" (seed: FirstSeeds) with scenarios {
  set_time_limit(10m)
  request_search.run(play, seed, set_up_client)
}

// This plays a scene twice, changing only a secret, and fails if any route then sends an outsider
// something different.
test "a client can't tell who reviews for another" with scenarios {
  set_time_limit(5m)
  two_worlds.run(play, worlds => {
    cast = Cast.with_tips_after(3)
    (agency, ann, tern) = (cast.agency, cast.reviewer, cast.add_tern())
    _ = worlds.secretly_either(
      owner: agency,
      outsiders: [ann, anonymous()],
      () => agency.post_call(Server.reviewers.invite(tern, "Tom", "tom@example.com")),
      () => agency.post_call(Server.reviewers.invite(tern, "Tia", "tia@example.com")),
    )

    for outsider in [copy ann, anonymous()] { try_pictures(outsider, tern, content_for("Bells")) }
  })
}

test "a client can't tell that the agency has a draft for them" with scenarios {
  set_time_limit(5m)
  two_worlds.run(play, worlds => {
    cast = Cast.with_tips_after(3)
    id = cast.send("Rye")
    surprise = Content { ..content_for("Surprise"), pictures: [cast.upload(file_b)] }
    _ = worlds.secretly(
      owner: cast.agency,
      outsiders: [cast.reviewer, anonymous()],
      () => cast.agency.post_call(Server.drafts.add(cast.client_id, surprise)),
    )

    // The test can't make up these calls by itself.
    for outsider in [copy cast.reviewer, anonymous()] {
      expect outsider.send(Server.drafts.send(id, Edit.of(surprise, surprise))) fails _
      try_pictures(outsider, cast.client_id, surprise)
    }

    cast.approve(id)
    cast.object(id, "Too salty")
    _ = cast.approve_all([id])
  })
}

test "a client can't tell what another is sent, or how it answers" with scenarios {
  set_time_limit(5m)
  two_worlds.run(play, worlds => {
    cast = Cast.with_tips_after(3)
    other = cast.for_tern()
    (tom, tern) = (other.reviewer, other.client_id)
    (own, theirs) = (cast.send("Rye"), other.send("Bells"))
    surprise = Content { ..content_for("Surprise"), pictures: [cast.upload(file_b)] }
    (outsiders, their_stamps) = ([copy cast.reviewer, anonymous()], cast.stamps([theirs]))
    _ = worlds.secretly(owner: tom, outsiders: outsiders, () => {
      _ = cast.agency.send(Server.writing.send(tern, surprise))
      other.set_wait(:offer, :silence(7))
      tom.post_call(Server.answers.object(theirs, 1, "Too loud"))
    })

    // The test can't make up these calls by itself.
    for outsider in outsiders {
      expect outsider.send(Server.drafts.send(theirs, Edit.of(surprise, surprise))) fails _
      expect outsider.send(Server.drafts.add(tern, surprise)) fails _
      expect outsider.send(Server.drafts.save(theirs, Edit.of(surprise, surprise))) fails _
      expect outsider.send(Server.writing.revise(theirs, Edit.of(surprise, surprise))) fails _
      expect outsider.send(Server.answers.approve_all(their_stamps)) fails _
      try_pictures(outsider, tern, surprise)
    }

    cast.approve(own)
    cast.object(own, "Too salty")
    _ = cast.approve_all([own])
  })
}

// The calls about pictures and repeats, which `two_worlds` can't make up either.
fn try_pictures(outsider: TestClient, client_id: Str, secret: Content) {
  expect upload_as(outsider, file_b) fails _
  expect outsider.send(
    Server.writing.check_repeat(client_id, "", secret.body, secret.pictures)
  ) fails _
  for picture in secret.pictures { expect fetch(outsider, picture.id).status() is 401 | 404 }
}

// This is called for each of two clients, on one server. If the test can't make an export work, it
// prints a line to add here.
fn set_up_client(name: Str) -> Customer {
  (admin, (writer, writer_id)) = (signed_in("admin"), add_staff("writer-{name}"))
  for role in [Role.admin, Role.staff] { admin.send(Server.people.set_role(writer_id, role)) }
  cast = Cast.for_new_client(admin, "{name} & Co", name)
  (id, reviewer) = (cast.client_id, cast.reviewer)
  _ = admin.send(Server.clients.rename(id, Edit.of("{name} & Co", "{name} Ltd")))
  leaver = cast.add_reviewer("left-{name}")
  for kind in Kind.all { cast.set_wait(kind, :silence(3)) }
  add_posts(cast, name)
  _ = reviewer.send(Server.lists.calendar(time.YearMonth { year: 2027, month: 3 }))
  signed_out = signed_in(name)
  expect signed_out.post("/_calls/sign_out", "").status() == 204
  dismissal = Server.reviewers.set_disabled(cast.reviewer_id("left-{name}"), true)
  published = cast.send("{name} published")
  cast.approve(published)

  // These come last, since a post can only be published once, and a draft sent once.
  cast.publish(published)
  add_drafts(admin, id, name)
  Customer {
    people: [reviewer],
    staff: [copy admin, copy writer],
    staff_only: only_for_agency,
    refused: [
      (signed_out, "/_calls/account/me"),
      (writer, "/_calls/people/* except /_calls/people/list"),
    ],
    leavers: [(leaver, admin.new_call(dismissal))],
  }
}

fn add_posts(cast: Cast, name: Str) {
  edited = cast.send("{name} first try")
  cast.revise(edited, content_for("{name} approved"))
  cast.agency.send(Server.waits.require_yes(edited))
  cast.approve(edited)

  _ = cast.approve_all([cast.send("{name} in a group")])
  cast.object(cast.send("{name} objected"), "{name} reason")
  cast.withdraw(cast.send("{name} withdrawn"))
  picture = cast.upload(concat([file_b, name]), "{name} described")
  _ = cast.send_with("{name} waiting", [picture])
  expect fetch(cast.reviewer, picture.id).status() == 200
  _ = cast.agency.send(
    Server.writing.check_repeat(cast.client_id, "", "All about {name} objected.", [picture])
  )
}

fn add_drafts(agency: TestClient, client_id: Str, name: Str) {
  (rough, polished) = (content_for("{name} draft"), content_for("{name} polished"))
  ids = List.filled_by(3, _ => agency.send(Server.drafts.add(client_id, rough)))
  _ = agency.send(Server.drafts.save(ids[0], Edit.of(rough, polished)))
  _ = agency.send(Server.drafts.send(ids[1], Edit.of(rough, content_for("{name} sent"))))
  agency.send(Server.drafts.delete(ids[2], Seen.of(rough)))
}

const only_for_agency: List<Text> = [
  "/_calls/people/*",
  "/_calls/drafts/*",
  "/_calls/pictures/*",
  "/_calls/publishing/*",
  "/_calls/waits/*",
  "/_calls/writing/*",
  "/_calls/clients/* except /_calls/clients/list /_calls/clients/one",
  "/_calls/reviewers/invite",
  "/_calls/reviewers/set_disabled",
]
