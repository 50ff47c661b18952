import server/scenarios { Reply, TestClient, anonymous, kill, start }
import ./cast { Cast }
import ./main { play }

with scenarios

// As in the ticket, A is a wide JPEG, and B and C are different tall PNGs.
pub const file_a: [u8] = embed "samples/wide.jpg"
pub const file_b: [u8] = embed "samples/tall.png"
pub const file_c: [u8] = embed "samples/other_tall.png"

pub fn upload_as(writer: TestClient, bytes: [u8], name: Str = "secret-plan.png") -> PictureId {
  writer.send(Server.pictures.upload(calls.Upload {
    client_file_name: name,
    client_content_type: "image/png",
    bytes,
  }))
}

pub fn fetch(reader: TestClient, id: Str) -> Reply { reader.get("/pictures/{id}") }

// B, with enough after its end to make this size.
pub fn padded(size: Int, filler: u8 = 0) -> List<u8> {
  concat([file_b, List.filled(size - file_b.size, filler)])
}

test "a picture is judged by its contents, and kept byte for byte without its name" {
  play(() => {
    Cast { agency, .. } = Cast()
    (a, b) = (upload_as(agency, file_a), upload_as(agency, file_b, "a.txt"))
    expect a != b and upload_as(agency, file_a, "again.jpg") == a

    kill()
    start([])
    (jpeg, png) = (fetch(agency, a), fetch(agency, b))
    expect jpeg.bytes() == file_a and jpeg.header("content-type") == "image/jpeg"
    expect png.bytes() == file_b and png.header("content-type") == "image/png"
    expect scenarios.count_files_containing("secret-plan") == 0
  })
}

test "anything but a JPEG or a PNG is refused" {
  play(() => {
    Cast { agency, .. } = Cast()
    for contents in ["", "<svg></svg>", "<!doctype html><p>Hello", "GIF89a......", "%PDF-1.7"] {
      expect upload_as(agency, contents.bytes, "a.png") fails e
        and e.message == "That file isn't a JPEG or a PNG."
    }

    expect scenarios.stored_rows("pictures").is_empty()
  })
}

test "a picture may have 5,000,000 bytes, and no more" {
  play(() => {
    Cast { agency, .. } = Cast()
    expect fetch(agency, upload_as(agency, padded(5_000_000))).bytes() == padded(5_000_000)
    expect upload_as(agency, padded(5_000_001)) fails e and e.message == "That file is too large."
  })
}

test "only the agency uploads a picture, or fetches one that hasn't been sent" {
  play(() => {
    Cast { agency, ann, .. } = Cast()
    expect upload_as(ann, file_a) fails e and e.kind is :forbidden
    expect upload_as(anonymous(), file_a) fails e and e.kind is :signed_out
    a = upload_as(agency, file_a)
    expect fetch(ann, a).status() == 404 and fetch(anonymous(), a).status() == 401
  })
}
