import calls { Edit, Seen }
import tasks
import server/scenarios { anonymous, kill, move_clock, start, wait }
import ../share/content { Content }
import ./drafts
import ./main { play }
import ./writing
import ./helpers/cast { Cast, fetch, upload_as }
import ./helpers/samples { content_for, file_a, file_b, padded }

with scenarios

test "a picture is judged by its contents, and kept byte for byte without its name" {
  play(() => {
    Cast { agency, .. } = Cast()
    (a, b) = (upload_as(agency, file_a), upload_as(agency, file_b, "a.txt"))
    expect a != b and upload_as(agency, file_a, "again.jpg") == a

    kill()
    start([])
    (jpeg, png) = (fetch(agency, a), fetch(agency, b))
    expect jpeg.bytes() == file_a and jpeg.header("content-type") == "image/jpeg"
    expect png.bytes() == file_b and png.header("content-type") == "image/png"
    expect scenarios.count_files_containing("secret-plan") == 0
  })
}

test "anything but a JPEG or a PNG is refused" {
  play(() => {
    Cast { agency, .. } = Cast()
    for contents in ["", "<svg></svg>", "<!doctype html><p>Hello", "GIF89a......", "%PDF-1.7"] {
      expect upload_as(agency, contents.bytes, "a.png") fails e
        and e.message == "That file isn't a JPEG or a PNG."
    }

    expect scenarios.stored_rows("pictures").is_empty()
  })
}

test "a picture may have 5,000,000 bytes, and no more" {
  play(() => {
    Cast { agency, .. } = Cast()
    expect fetch(agency, upload_as(agency, padded(5_000_000))).bytes() == padded(5_000_000)
    expect upload_as(agency, padded(5_000_001)) fails e and e.message == "That file is too large."
  })
}

test "only the agency uploads a picture, or fetches one that hasn't been sent" {
  play(() => {
    Cast { agency, reviewer: ann, .. } = Cast()
    expect upload_as(ann, file_a) fails e and e.kind is :forbidden
    expect upload_as(anonymous(), file_a) fails e and e.kind is :signed_out
    a = upload_as(agency, file_a)
    expect fetch(ann, a).status() == 404 and fetch(anonymous(), a).status() == 401
  })
}

// ## Deleting

// A picture that `is_on_disk` can look for.
fn marked(name: Str) -> List<u8> { concat([file_b, "<picture {name}>"]) }

fn is_on_disk(name: Str) -> Bool { scenarios.count_files_containing("<picture {name}>") > 0 }

// Gives the server a moment after each hour.
fn pass_hours(hours: Int) {
  for _ in 0..hours {
    move_clock(1h)
    wait(5s)
  }
}

test "a picture that's taken out of a draft, or never saved, is gone within two days" {
  play(() => {
    cast = Cast()
    (a, b) = (cast.upload(marked("A")), cast.upload(marked("B")))
    _ = cast.upload(marked("C"))
    both = Content { ..content_for("Rye"), pictures: [a, b] }
    id = cast.agency.send(Server.drafts.add(cast.client_id, both))

    // The worst time to take B out is just after it has been checked.
    pass_hours(each(0, 36))
    expect is_on_disk("B")
    _ = cast.agency.send(Server.drafts.send(id, Edit.of(both, Content { ..both, pictures: [a] })))
    pass_hours(47)
    expect is_on_disk("A") and not is_on_disk("B") and not is_on_disk("C")
    expect fetch(cast.agency, b.id).status() == 404
  })
}

test "a draft keeps its pictures until it's deleted, and a version for good" {
  play(() => {
    cast = Cast()
    (a, b) = (cast.upload(marked("A")), cast.upload(marked("B")))
    id = cast.send_with("Rye", [a])
    cast.set_pictures(id, [])
    cast.withdraw(id)
    both = Content { ..content_for("Spelt"), pictures: [a, b] }
    draft_id = cast.agency.send(Server.drafts.add(cast.client_id, both))
    pass_hours(120)
    expect fetch(cast.agency, b.id).bytes() == marked("B")

    cast.agency.send(Server.drafts.delete(draft_id, Seen.of(both)))
    pass_hours(47)
    expect fetch(cast.reviewer, a.id).bytes() == marked("A") and not is_on_disk("B")
  })
}

test "uploading a picture again gives it another 36 hours, and keeps one copy" {
  play(() => {
    cast = Cast()
    _ = cast.upload(marked("A"))
    pass_hours(35)
    a = cast.upload(marked("A"))
    pass_hours(35)
    expect scenarios.count_files_containing("<picture A>") == 1
    expect cast.card(cast.send_with("Rye", [a])).content.pictures == [a]
  })
}

test "a send that races its picture's deletion keeps the picture, or is refused" {
  play(() => {
    cast = Cast()
    content = Content { ..content_for("Rye"), pictures: [cast.upload(file_a)] }
    (sending, _) = simulate(
      only: [],
      () => tasks.all(
        () => {
          wait(each(0s, 2s, 5s))
          cast.agency.post_call(Server.writing.send(cast.client_id, content))
        },
        () => move_clock(36h),
      ),
    )

    pass_hours(1)
    expect (sending.status(), fetch(cast.agency, content.pictures[0].id).status()) is (200, 200)
      | (400, 404)
  })
}
