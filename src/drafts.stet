// Posts that the agency hasn't sent yet. No client can see one, and no clock runs for it.
import calls { Edit, Seen }
import server/backend { Tx, User }
import ../share/content { Content }
import ./access
import ./cards { Card }
import ./pictures
import ./signature { Signature }
import ./state { State, Unsent }
import ./writing

export query one(user: User, db: State, id: Text) -> Card {
  Card.of_draft(db, id, access.draft(db, user, id))
}

export mutation add(
  user: User,
  edit db: State,
  edit tx: Tx,
  client_id: Text,
  content: Content,
) -> Text {
  _ = access.client(db, user, client_id, :act_as_agency)
  writing.check_day(content.day, tx.now)
  pictures.check_stored(db, content.pictures)
  id = tx.new_id()
  db.put_draft(id, Unsent { client_id, content, written: Signature.of(tx) })
  id
}

export mutation save(
  user: User,
  edit db: State,
  edit tx: Tx,
  id: Text,
  change: Edit<Content>,
) -> Content {
  saved = access.draft(db, user, id)
  content = change.over(saved.content)
  if content.day != saved.content.day { writing.check_day(content.day, tx.now) }
  pictures.check_stored(db, content.pictures)
  db.put_draft(id, Unsent { ..saved, content, written: Signature.of(tx) })
  content
}

// The post keeps the draft's id.
export mutation send(
  user: User,
  edit db: State,
  edit tx: Tx,
  id: Text,
  change: Edit<Content>,
) -> Content {
  saved = access.draft(db, user, id)
  content = change.over(saved.content)
  writing.start_post(user, edit db, edit tx, id, saved.client_id, content)
  db.drafts.remove(id)
  content
}

export mutation delete(user: User, edit db: State, id: Text, seen: Seen<Content>) {
  seen.check_unchanged(access.draft(db, user, id).content)
  db.drafts.remove(id)
}
