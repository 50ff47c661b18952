// Posts as the page shows them, with names in place of ids. The server works out each one's status,
// so that it doesn't depend on the clock of anyone's device.
import ../share/content { Content }
import ../share/wait { Wait }
import ./account { Byline }
import ./post { Clearance, Post }
import ./state { PostRow, State, Unsent }

pub type Grounds = yes(Byline) | silence(days: Int, ended: Moment)

pub data ShownObjection { key id: Text, reason: Text, version: Int, raised: Byline }

pub type Status =
  | draft
  | needs_yes
  | counting_down(deadline: Moment)
  | objected(List<ShownObjection>)
  | cleared(Grounds)
  | published(marked: Byline, grounds: Grounds)
  | withdrawn(Byline)

// What a decision about a post depends on. The page passes this back in place of an id, and the
// server refuses if it has changed.
pub data Stamp { id: Text, version: Int, objection_ids: List<Text> }

pub data Card {
  key id: Text,
  client_id: Text,
  client: Text,
  content: Content,
  wait: Wait,
  written: Byline,
  status: Status,
  stamp: Stamp,
}

pub fn Stamp.of(row: PostRow) -> Stamp {
  Stamp {
    id: row.id,
    version: row.post.version,
    objection_ids: row.post.objections.map(it => it.id),
  }
}

pub fn Card.of(db: State, row: PostRow, now: Moment) -> Card {
  Card {
    id: row.id,
    client_id: row.client_id,
    client: db.client_name(row.client_id),
    content: row.post.content,
    wait: row.post.wait,
    written: Byline.of(db, row.post.sent),
    status: status_of(db, row.post, now),
    stamp: Stamp.of(row),
  }
}

pub fn Card.of_draft(db: State, id: Str, draft: Unsent) -> Card {
  Card {
    id,
    client_id: draft.client_id,
    client: db.client_name(draft.client_id),
    content: draft.content,
    wait: db.wait_for(draft.client_id, draft.content.kind),
    written: Byline.of(db, draft.written),
    status: :draft,
    stamp: Stamp { id, version: 0, objection_ids: [] },
  }
}

fn status_of(db: State, saved: Post, now: Moment) -> Status {
  match saved.stage {
    :open => open_status(db, saved, now)
    :withdrawn(signed) => :withdrawn(Byline.of(db, signed))
    :published(signed) => {
      clearance =
        saved.clearance(signed.at) else panic("a post is only published once it's cleared")
      :published(Byline.of(db, signed), grounds_of(db, clearance))
    }
  }
}

fn open_status(db: State, saved: Post, now: Moment) -> Status {
  if saved.clearance(now) is some(clearance) { return :cleared(grounds_of(db, clearance)) }
  if saved.deadline(now) is some(deadline) { return :counting_down(deadline) }
  if saved.objections.is_empty() { return :needs_yes }
  :objected(saved.objections.map(it => ShownObjection {
    id: it.id,
    reason: it.reason,
    version: it.version,
    raised: Byline.of(db, it.raised),
  }))
}

fn grounds_of(db: State, clearance: Clearance) -> Grounds {
  match clearance {
    :yes(signed) => :yes(Byline.of(db, signed))
    :silence(days, ended) => :silence(days, ended)
  }
}
