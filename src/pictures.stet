// Pictures' files. Uploading one changes no draft or post, until a save names its id.
import calls
import server/backend { After, Request, Staff, Tx }
import server/backend_uploads { SavedFile }
import server/http
import server/jobs
import ../share/picture { Picture, PictureId, max_bytes }
import ./access
import ./state { database, State, StoredPicture }

// How long an upload waits for a save, and how often a draft's pictures are looked at again. It's
// short of two days, to leave time for deleting the file.
const time_between_checks = 36h

export mutation upload(_: Staff, picture: calls.Upload<max_bytes>) -> After<NewPicture, PictureId> {
  run in background

  After(NewPicture { picture })
}

data NewPicture { picture: calls.Upload<max_bytes> }

NewPicture is backend_uploads.Change {
  fn save(self, _staff: Staff, edit db: State, edit tx: Tx, file: SavedFile) -> PictureId {
    if file.media_type is not "image/jpeg" | "image/png" {
      fail calls.invalid("That file isn't a JPEG or a PNG.")
    }

    id = PictureId.of(file.file.sha256) else panic("a SHA-256 has 64 hex digits")

    // Whoever fetches a file is sent its name, which was never meant for the client.
    saved = db.pictures.get(id)?.saved else SavedFile { ..file, name: "" }
    db.pictures.put(id, StoredPicture { saved, next_check: tx.now + time_between_checks })
    id
  }
}

// An editor may stay open for longer than an upload is kept.
pub fn check_stored(db: State, pictures: [Picture]) {
  if pictures.find_where(it => not db.pictures.has(it.id)) is some(at) {
    fail calls.invalid("Picture {at + 1} is no longer stored. Upload it again, or remove it.")
  }
}

pub fn send(caller: http.SignedIn<Text>, edit out: http.Stream, request: Request, id: Str) {
  folder = database.upload_folder()
  backend_uploads.send(request, caller, database.state(), folder, edit out, (db, user) => {
    access.picture(db, user, id)
  })
}

// Deletes the pictures that nothing uses, until the server stops.
pub fn delete_unused() {
  jobs.when_due(database, db => db.pictures.times(it => it.checks), keep_or_delete)
}

fn keep_or_delete(edit db: State, edit tx: Tx, id: Str) {
  picture = db.pictures.get(id) else panic("a row that's due is there")
  if db.is_in_a_version(id) {
    db.pictures.put(id, StoredPicture { ..picture, next_check: none })
  } else if db.is_in_a_draft(id) {
    db.pictures.put(id, StoredPicture { ..picture, next_check: tx.now + time_between_checks })
  } else {
    db.pictures.remove(id)
  }
}
