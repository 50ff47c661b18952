// Pictures' files. Uploading one changes no draft or post, until a save names its id.
import calls
import server/backend { After, Request, Staff, Tx }
import server/backend_uploads { SavedFile }
import server/http
import ../share/picture { Picture, PictureId, max_bytes }
import ./access
import ./state { database, State, StoredPicture }

export mutation upload(_: Staff, picture: calls.Upload<max_bytes>) -> After<NewPicture, PictureId> {
  run in background

  After(NewPicture { picture })
}

data NewPicture { picture: calls.Upload<max_bytes> }

NewPicture is backend_uploads.Change {
  fn save(self, _staff: Staff, edit db: State, edit _tx: Tx, file: SavedFile) -> PictureId {
    if file.media_type is not "image/jpeg" | "image/png" {
      fail calls.invalid("That file isn't a JPEG or a PNG.")
    }

    id = PictureId.of(file.file.sha256) else panic("a SHA-256 has 64 hex digits")

    // Whoever fetches a file is sent its name, which was never meant for the client.
    if not db.pictures.has(id) {
      db.pictures.insert(id, StoredPicture { saved: SavedFile { ..file, name: "" } })
    }

    id
  }
}

// An editor may stay open for longer than an upload is kept.
pub fn check_stored(db: State, pictures: [Picture]) {
  if pictures.find_where(it => not db.pictures.has(it.id)) is some(at) {
    fail calls.invalid("Picture {at + 1} is no longer stored. Upload it again, or remove it.")
  }
}

pub fn send(caller: http.SignedIn<Text>, edit out: http.Stream, request: Request, id: Str) {
  folder = database.upload_folder()
  backend_uploads.send(request, caller, database.state(), folder, edit out, (db, user) => {
    access.picture(db, user, id)
  })
}
