// Posts as the page shows them, with names in place of ids. The server works out each one's status,
// so that it doesn't depend on the clock of anyone's device.
import server/backend { User }
import ../share/content { Content }
import ../share/wait { Wait }
import ./account { Byline }
import ./post { Clearance, Post, Reason }
import ./roles { Role }
import ./signature { Signature }
import ./state { PostRow, State, Unsent }

pub type Grounds = yes(Byline) | silence(days: Int, ended: Moment)

pub data ShownObjection { key id: Text, reason: Text, version: Int, raised: Byline }

pub type Status =
  | draft
  | needs_yes
  | counting_down(deadline: Moment)
  | objected(List<ShownObjection>)
  | cleared(Grounds)
  | published(marked: Byline, grounds: Grounds)
  | withdrawn(Byline)

// What a decision about a post depends on. The page passes this back in place of an id, and the
// server refuses if it has changed. A page from a release that showed no pictures has no
// `picture_count` to pass back, so it has to reload before it can approve or publish.
pub data Stamp { id: Text, version: Int, picture_count: Int, objection_ids: List<Text> }

pub data Card {
  key id: Text,
  client_id: Text,
  client: Text,
  content: Content,
  wait: Wait,
  why_yes: Reason?,
  written: Byline,
  status: Status,
  stamp: Stamp,
}

pub fn Stamp.of(row: PostRow) -> Stamp {
  Stamp {
    id: row.id,
    version: row.post.version,
    picture_count: row.post.content.pictures.size,
    objection_ids: row.post.objections.map(it => it.id),
  }
}

pub fn Card.of(db: State, row: PostRow, now: Moment) -> Card {
  claim result.id == row.id and result.client_id == row.client_id
  claim result.shows(db, row.post, now)

  Card {
    id: row.id,
    client_id: row.client_id,
    client: db.client_name(row.client_id),
    content: row.post.content,
    wait: row.post.wait_at(now),
    why_yes: row.post.why_yes_at(now),
    written: Byline.of(db, row.post.sent),
    status: status_of(db, row.post, now),
    stamp: Stamp.of(row),
  }
}

pub fn Card.of_draft(db: State, id: Str, draft: Unsent) -> Card {
  Card {
    id,
    client_id: draft.client_id,
    client: db.client_name(draft.client_id),
    content: draft.content,
    wait: db.wait_for(draft.client_id, draft.content.kind),
    why_yes: none,
    written: Byline.of(db, draft.written),
    status: :draft,
    stamp: Stamp { id, version: 0, picture_count: draft.content.pictures.size, objection_ids: [] },
  }
}

fn status_of(db: State, saved: Post, now: Moment) -> Status {
  match saved.stage {
    :open => open_status(db, saved, now)
    :withdrawn(signed) => :withdrawn(Byline.of(db, signed))
    :published(signed) => {
      clearance =
        saved.clearance(signed.at) else panic("a post is only published once it's cleared")
      :published(Byline.of(db, signed), grounds_of(db, clearance))
    }
  }
}

fn open_status(db: State, saved: Post, now: Moment) -> Status {
  if saved.clearance(now) is some(clearance) { return :cleared(grounds_of(db, clearance)) }
  if saved.deadline(now) is some(deadline) { return :counting_down(deadline) }
  if saved.objections.is_empty() { return :needs_yes }
  :objected(saved.objections.map(it => ShownObjection {
    id: it.id,
    reason: it.reason,
    version: it.version,
    raised: Byline.of(db, it.raised),
  }))
}

fn grounds_of(db: State, clearance: Clearance) -> Grounds {
  match clearance {
    :yes(signed) => :yes(Byline.of(db, signed))
    :silence(days, ended) => :silence(days, ended)
  }
}

// ## What it means for a card to be true
// These call none of the functions that make a card, so that a mistake can't be in both.

// The card shows the post that's saved under its id.
pub spec fn Card.is_true(self, db: State, now: Moment) -> Bool {
  db.posts.row(@id)?.owner == @client_id
    and db.saved_post(@id) is some(saved)
    and @shows(db, saved, now)
}

// The card shows the agency a saved draft. A post that has been sent can't pass for one.
pub spec fn Card.is_true_draft(self, db: State, user: User) -> Bool {
  user.role >= Role.staff.rank()
    and @status is :draft
    and state.inside(db.drafts.row(@id)) is some(draft)
    and @client_id == draft.client_id
    and @content == draft.content
}

spec fn Card.shows(self, db: State, saved: Post, now: Moment) -> Bool {
  @content == saved.content
    and (if is_unheard(saved, now) {
      @wait is :needs_yes and @why_yes is some(:nobody_told)
    } else {
      @wait == saved.wait and @why_yes == saved.why_yes
    })
    and @stamp.id == @id
    and @stamp.fits(saved)
    and is_byline_of(db, @written, saved.sent)
    and is_status_of(db, @status, saved, now)
}

// The post would be waiting on silence, but its notice went to nobody within 12 hours.
spec fn is_unheard(saved: Post, now: Moment) -> Bool {
  saved.wait is :silence(_)
    and saved.approval is none
    and saved.objections.is_empty()
    and not saved.is_told
    and now >= saved.sent.at + 12h
}

// The rules give each new wording a higher version, and let nobody reword an objection. So a stamp
// stops fitting once its card's words are out of date.
pub spec fn Stamp.fits(self, saved: Post) -> Bool {
  @version == saved.version
    and @picture_count == saved.content.pictures.size
    and @objection_ids == saved.objections.map(it => it.id)
}

// No post fits two of these arms, so a post that's cleared can only be shown as cleared.
spec fn is_status_of(db: State, status: Status, saved: Post, now: Moment) -> Bool {
  is_open = saved.stage is :open
  is_unanswered = is_open and saved.approval is none and saved.objections.is_empty()
  match status {
    :draft => false
    :needs_yes => is_unanswered and (saved.wait is :needs_yes or is_unheard(saved, now))
    :counting_down(deadline) => is_unanswered
      and saved.wait is :silence(days)
      and deadline == saved.sent.at + 24h * days
      and now < deadline
      and not is_unheard(saved, now)
    :objected(shown) => is_open and not shown.is_empty() and are_objections_to(db, shown, saved)
    :cleared(grounds) => is_open and are_grounds_for(db, grounds, saved, now)
    :published(marked, grounds) => saved.stage is :published(signed)
      and is_byline_of(db, marked, signed)
      and are_grounds_for(db, grounds, saved, signed.at)
    :withdrawn(by) => saved.stage is :withdrawn(signed) and is_byline_of(db, by, signed)
  }
}

spec fn are_grounds_for(db: State, grounds: Grounds, saved: Post, at: Moment) -> Bool {
  if not saved.objections.is_empty() { return false }
  match grounds {
    :yes(by) => saved.approval is some(signed) and is_byline_of(db, by, signed)
    :silence(days, ended) => saved.approval is none
      and saved.is_told
      and saved.wait is :silence(period)
      and days == period
      and ended == saved.sent.at + 24h * period
      and ended <= at
  }
}

spec fn are_objections_to(db: State, shown: [ShownObjection], saved: Post) -> Bool {
  shown.size == saved.objections.size and every i, objection in saved.objections {
    shown[i].id == objection.id
      and shown[i].reason == objection.reason
      and shown[i].version == objection.version
      and is_byline_of(db, shown[i].raised, objection.raised)
  }
}

spec fn is_byline_of(db: State, by: Byline, signed: Signature) -> Bool {
  by.user_id == signed.user_id
    and by.at == signed.at
    and if db.names.row(signed.user_id) is some(name) { by.name == name } else { by.name == "" }
}
