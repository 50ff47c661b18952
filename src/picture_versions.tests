// A post's pictures are part of the version that's approved, and only its own client gets them.
import calls { Edit }
import tasks
import server/scenarios { TestClient, anonymous, checkpoint, kill, move_clock, start }
import ../share/content { Content }
import ../share/picture { Picture }
import ./answers
import ./drafts
import ./main { play }
import ./publishing
import ./writing
import ./helpers/cast { Cast, fetch, upload_as }
import ./helpers/mailbox { mail_since, summaries }
import ./helpers/samples { content_for, file_a, file_b, file_c, padded }

with scenarios

const one_notice_each: List<Text> = [
  "ann: Approved unless you object: Rye",
  "bo: Approved unless you object: Rye",
]

// The bytes that this reader gets for each of the post's pictures.
fn downloads(cast: Cast, reader: TestClient, id: Str) -> List<List<u8>> {
  cast.card(id).content.pictures.map(picture => fetch(reader, picture.id).bytes())
}

test "a tip with two pictures clears, and after a restart the agency downloads just those" {
  play(() => {
    cast = Cast.with_tips_after(3)
    _ = cast.add_reviewer("Bo")
    since = checkpoint()
    id = cast.send_with("Rye", [cast.upload(file_a, "A rye loaf"), cast.upload(file_b)])
    expect cast.card(id).stamp.version == 1 and summaries(mail_since(since)) == one_notice_each
    for mail in mail_since(since) {
      expect mail.contains("This version has 2 pictures, which the link below shows.")
      expect mail.header("content-type").starts_with("text/plain")
    }

    expect cast.card(id).status == :counting_down(cast.card(id).written.at + 72h)
    move_clock(72h)
    cast.publish(id)
    kill()
    start([])
    expect downloads(cast, cast.agency, id) == [file_a, file_b]
  })
}

test "any change to the pictures is one edit, which cancels the yes" {
  play(() => {
    cast = Cast.with_tips_after(3)
    _ = cast.add_reviewer("Bo")
    (a, b, c) = (cast.upload(file_a), cast.upload(file_b), cast.upload(file_c))
    id = cast.send_with("Rye", [a, b])
    cast.approve(id)
    move_clock(24h)
    since = checkpoint()
    cast.set_pictures(
      id,
      each([b, a], [a, Picture { ..b, description: "A bun" }], [], [a, c], [c, a, b, a]),
    )
    card = cast.card(id)
    expect card.stamp.version == 2 and card.status == :counting_down(card.written.at + 72h)
    expect summaries(mail_since(since)) == one_notice_each
  })
}

test "the same bytes under another file name are no edit" {
  play(() => {
    cast = Cast.with_tips_after(3)
    (a, b) = (cast.upload(file_a, "A rye loaf"), cast.upload(file_b))
    id = cast.send_with("Rye", [a, b])
    cast.approve(id)
    since = checkpoint()
    cast.set_pictures(id, [Picture { ..a, id: upload_as(cast.agency, file_a, "final.jpg") }, b])
    expect cast.card(id).stamp.version == 1 and cast.card(id).status is :cleared(:yes(_))
    expect mail_since(since).is_empty()
  })
}

test "a yes to a picture that has been replaced is refused, and its address still gives it" {
  play(() => {
    cast = Cast()
    a = cast.upload(file_a)
    id = cast.send_with("Half price", [a], :offer)
    old_screen = cast.seen(id)
    cast.set_pictures(id, [cast.upload(file_b)])
    expect cast.reviewer.send(Server.answers.approve(old_screen)) fails e
      and e.code == "changed_elsewhere"
    expect fetch(cast.reviewer, a.id).bytes() == file_a
    cast.approve(id)
    expect downloads(cast, cast.agency, id) == [file_b]
  })
}

test "a page from before there were pictures can't approve or publish them unseen" {
  play(() => {
    cast = Cast()
    id = cast.send_with("Rye", [cast.upload(file_a)])
    for call in [
      cast.reviewer.new_call(Server.answers.approve(cast.seen(id))),
      cast.agency.new_call(Server.publishing.mark_published(cast.seen(id))),
    ] {
      uncounted = scenarios.Call { ..call, body: call.body.replace("\"picture_count\":1,", "") }
      expect uncounted.send().status() == 400 and call.send().status() == 200
    }
  })
}

test "a yes that races a new picture is never a yes to that picture" {
  play(() => {
    cast = Cast()
    id = cast.send_with("Rye", [cast.upload(file_a)])
    (was, seen) = (cast.card(id).content, cast.seen(id))
    replaced = Content { ..was, pictures: [cast.upload(file_b)] }
    (_, editing, again) = simulate(
      only: [],
      () => tasks.all(
        () => cast.reviewer.post_call(Server.answers.approve(seen)),
        () => cast.agency.post_call(Server.writing.revise(id, Edit.of(was, replaced))),
        () => upload_as(cast.agency, file_b),
      ),
    )

    expect editing.status() == 200 and again == replaced.pictures[0].id
    expect cast.card(id).status is :needs_yes and downloads(cast, cast.reviewer, id) == [file_b]
  })
}

fn is_refused_as_missing(reader: TestClient, id: Str) -> Bool {
  (reply, missing) = (fetch(reader, id), fetch(reader, "0".repeat(64)))
  reply.status() == 404 and missing.status() == 404 and reply.body == missing.body
}

test "a reviewer fetches only what their own client was sent, and only while they can sign in" {
  play(() => {
    cast = Cast.with_tips_after(3)
    Cast { agency, reviewer: ann, client_id: fern } = cast
    (bo, tom) = (cast.add_reviewer("Bo"), cast.for_tern(tips_after: 3).reviewer)
    (a, b) = (cast.upload(file_a), cast.upload(file_b))
    both = Content { ..content_for("Rye"), pictures: [a, b] }
    id = agency.send(Server.drafts.add(fern, both))
    expect is_refused_as_missing(ann, a.id) and is_refused_as_missing(ann, b.id)

    _ = agency.send(Server.drafts.send(id, Edit.of(both, Content { ..both, pictures: [a] })))
    expect fetch(ann, a.id).bytes() == file_a and is_refused_as_missing(ann, b.id)
    expect is_refused_as_missing(tom, a.id) and fetch(anonymous(), a.id).status() == 401

    // A browser has to ask again before it shows its own copy.
    first = fetch(bo, a.id)
    expect first.status() == 200 and first.header("cache-control") == "private, no-cache"
    cast.set_disabled("Bo", true)
    expect fetch(bo.with_header("if-none-match", first.header("etag")), a.id).status() == 401
  })
}

test "a post has up to ten pictures of the largest size, with descriptions of 300 characters" {
  play(() => {
    cast = Cast()
    files = List.filled_by(10, i => padded(5_000_000, u8(i)))
    ten = files.map(file => cast.upload(file, "é".repeat(300)))
    id = cast.send_with("Rye", ten)
    expect downloads(cast, cast.reviewer, id) == files

    // The page's types can't hold these, so they're written into a request that would succeed.
    call = cast.agency.new_call(Server.writing.send(cast.client_id, cast.card(id).content))
    eleventh = "\"pictures\":[\{\"id\":\"{ten[0].id}\",\"description\":\"\"},"
    for (from, to, reason) in [
      ("\"pictures\":[", eleventh, "up to 10 pictures"),
      ("é\"", "éé\"", "up to 300 characters"),
    ] {
      reply = scenarios.Call { ..call, body: call.body.replace(from, to) }.send()
      expect reply.status() == 400 and reply.contains(reason)
    }
  })
}

test "nothing is saved with a picture that isn't stored" {
  play(() => {
    cast = Cast()
    (Cast { agency, client_id: fern, .. }, rye) = (copy cast, content_for("Rye"))
    (id, draft_id) = (cast.send("Rye"), agency.send(Server.drafts.add(fern, rye)))
    broken = Content { ..rye, pictures: [cast.upload(file_a), Picture { id: "0".repeat(64) }] }
    for reply in [
      agency.post_call(Server.writing.send(fern, broken)),
      agency.post_call(Server.writing.revise(id, Edit.of(rye, broken))),
      agency.post_call(Server.drafts.add(fern, broken)),
      agency.post_call(Server.drafts.save(draft_id, Edit.of(rye, broken))),
      agency.post_call(Server.drafts.send(draft_id, Edit.of(rye, broken))),
    ] {
      expect reply.status() == 400 and reply.contains("Picture 2 is no longer stored.")
    }
  })
}
