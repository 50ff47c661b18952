// Who may see and do what. Queries and mutations get their rows from these functions, and don't
// test the user themselves.
import calls
import time { Date }
import server/backend { User }
import server/backend_uploads { SavedFile }
import server/private_rows { Private }
import ./history { Entry }
import ./roles { Role }
import ./state { Client, PostRow, State, Unsent }

// What someone wants with a client's rows. The agency and the client can both read them, but
// neither can do the other's part.
pub type Purpose = read | act_as_agency | act_as_client

pub fn is_agency(user: User) -> Bool { roles.is_agency(user.role) }

pub fn check_agency(user: User) {
  if not is_agency(user) { fail calls.forbidden("Only the agency can do that.") }
}

// The id of the client that this user reviews for, if any.
pub fn own_client(db: State, user: User) -> Text? { db.reviewers.get(user.id)?.client_id }

pub spec fn reviews_post(db: State, user: User, id: Text) -> Bool {
  user.role < Role.staff.rank()
    and db.posts.row(id) is some(stored)
    and db.reviewers.row(user.id)?.client_id == stored.owner
}

// Someone from another client is told that there's no such thing, whatever they wanted with it.
fn permit(db: State, user: User, client_id: Str, purpose: Purpose) {
  if is_agency(user) {
    if purpose is :act_as_client { fail calls.forbidden("Only the client can do that.") }
  } else {
    if own_client(db, user) != client_id { fail calls.not_found() }
    if purpose is :act_as_agency { check_agency(user) }
  }
}

// ## Clients

pub spec fn sees_client(db: State, user: User, id: Text) -> Bool {
  db.clients.has(id)
    and (user.role >= Role.staff.rank() or db.reviewers.row(user.id)?.client_id == id)
}

// The clients that this user may see, by id.
pub fn clients(db: State, user: User) -> Map<Text, Client> {
  claim every id: Text { result.has(id) == sees_client(db, user, id) }

  if is_agency(user) { return db.clients.all().to_map() }
  id = own_client(db, user) else return Map()
  db.clients.all().from(id).through(id).to_map()
}

pub fn client(db: State, user: User, id: Str, purpose: Purpose) -> Client {
  permit(db, user, id, purpose)
  db.clients.get(id) else fail calls.not_found()
}

// ## Posts

// Returns none unless the row is this user's client's, or they work for the agency.
pub fn open<T>(db: State, user: User, stored: Private<T>) -> read T? {
  from stored

  claim (result is not none)
    == (user.role >= Role.staff.rank() or db.reviewers.row(user.id)?.client_id == stored.owner)

  if not is_agency(user) and own_client(db, user) != stored.owner { return none }
  stored.read(private_rows.read_as(stored.owner))
}

pub fn post(db: State, user: User, id: Str, purpose: Purpose) -> PostRow {
  claim if succeeds { result.id == id and db.has_saved(result) }

  stored = db.posts.get(id) else fail calls.not_found()
  permit(db, user, stored.owner, purpose)
  saved = open(db, user, stored) else fail calls.not_found()
  PostRow { id, client_id: stored.owner, post: saved }
}

// Nobody is signed in when mail is sent, so it reads a post as the reviewer that it's for.
pub fn post_for_mail(db: State, recipient_id: Str, id: Str) -> PostRow? {
  claim if result is some(row) {
    row.id == id
      and db.has_saved(row)
      and db.reviewers.row(recipient_id)?.client_id == row.client_id
  }

  stored = try db.posts.get(id)
  saved = try stored.read(private_rows.read_as(try db.reviewers.get(recipient_id)?.client_id))
  PostRow { id, client_id: stored.owner, post: saved }
}

pub fn open_posts(db: State, user: User) -> List<PostRow> {
  claim if succeeds {
    every id: Text {
      if db.open_for(id) is some(client_id) and sees_client(db, user, client_id) {
        any row in result { row.id == id }
      }
    }
  }

  claim if succeeds {
    every row in result { db.has_saved(row) }
  }

  client_ids = clients(db, user).keys()
  var ids = List<Text>()
  for done, client_id in client_ids {
    invariant every id: Text {
      if db.open_for(id) is some(owner) and client_ids[..done].has(owner) { ids.has(id) }
    }

    ids.append(db.open_post_ids(client_id))
  }

  posts_with(db, user, ids)
}

// The posts that are planned for these days, including the last.
pub fn posts_between(db: State, user: User, first: Date, last: Date) -> List<PostRow> {
  claim if succeeds {
    every row in result { db.has_saved(row) }
  }

  ids = clients(db, user).keys().flat_map(client_id => {
    by_day = db.posts.all_by(it => it.client_and_day)
    by_day.from((client_id, first)).through((client_id, last)).keys()
  })

  posts_with(db, user, ids)
}

fn posts_with(db: State, user: User, ids: [Text]) -> List<PostRow> {
  claim if succeeds {
    result.size == ids.size and every i, row in result { row.id == ids[i] and db.has_saved(row) }
  }

  ids.map(id => post(db, user, id, :read))
}

pub fn history(db: State, user: User, post_id: Str) -> List<Entry> {
  db.history.all().under(post_id).values().filter_map(stored => open(db, user, stored))
}

// ## Drafts

pub fn draft(db: State, user: User, id: Str) -> Unsent {
  check_agency(user)
  stored = db.drafts.get(id) else fail calls.not_found("That draft has been sent or deleted.")
  open(db, user, stored) else fail calls.not_found()
}

// A reviewer gets none.
pub fn drafts(db: State, user: User) -> List<(Text, Unsent)> {
  claim if succeeds {
    every found in result {
      is_agency(user) and state.inside(db.drafts.row(found.0)) == found.1
    }
  }

  claim if succeeds and is_agency(user) {
    every id: Text {
      if db.drafts.has(id) {
        any found in result { found.0 == id }
      }
    }
  }

  if not is_agency(user) { return [] }
  db.drafts.all().keys().map(id => (id, draft(db, user, id)))
}

// ## Pictures

// A reviewer gets only those that their client has been sent, in any version of any post.
pub fn picture(db: State, user: User, id: Str) -> SavedFile {
  claim succeeds
    == (db.pictures.has(id) and (user.role >= Role.staff.rank() or was_sent(db, user, id)))
  claim if succeeds { db.pictures.row(id)?.saved == result }

  if not is_agency(user) {
    client_id = own_client(db, user) else fail calls.not_found()
    if db.versions_showing(client_id, id).is_empty() { fail calls.not_found() }
  }

  db.pictures.get(id)?.saved else fail calls.not_found()
}

pub spec fn was_sent(db: State, user: User, picture_id: Str) -> Bool {
  db.reviewers.row(user.id) is some(reviewer)
    and any key: (Text, Text) { db.is_version_showing(key, reviewer.client_id, picture_id) }
}
