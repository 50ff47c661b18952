// One post and its history, for either side.
import server/backend { Now, Tx, User }
import ../share/content { Remark }
import ./access
import ./account { Byline }
import ./cards { Card }
import ./history { Event }
import ./notifications
import ./state { State }

pub data ShownEntry { event: Event, by: Byline }

// The history is oldest first.
pub data PostDetails { card: Card, history: List<ShownEntry> }

export query one(user: User, now: Now, db: State, id: Text) -> PostDetails {
  claim if succeeds { result.card.id == id and result.card.is_true(db, now) }

  PostDetails {
    card: Card.of(db, access.post(db, user, id, :read), now),
    history: access.history(db, user, id)
      .map(entry => ShownEntry { event: entry.event, by: Byline.of(db, entry.signed) }),
  }
}

export mutation comment(user: User, edit db: State, edit tx: Tx, id: Text, text: Remark) {
  row = access.post(db, user, id, :read)
  db.check_history_has_room(row.id)
  db.record(edit tx, row, :commented(text))
  notifications.commented(db, edit tx, row, text)
}
