// What the server saves. Rows are held in memory, and each change is synced to a log on disk before
// the reply is sent. rules.stet says how they may change, and access.stet who may see them.
part rules, repeats_rule

import calls
import time
import unicode
import server/backend_uploads { SavedFile }
import server/members
import server/private_rows { Private }
import server/saved_state { Tx }
import server/store
import ../share/content { Content, Kind }
import ../share/picture { Picture }
import ../share/wait { Wait }
import ./history { Entry, Event, max_entries }
import ./post { Post, max_objections_each }
import ./repeats_spec
import ./roles { Role }
import ./signature { Signature }
import ./wording { Fingerprint, fingerprint }

// A form shows the message that follows each `where`.
pub type UserName = Text
  where not it.is_blank() and it.char_count() <= 100, "Enter a name of up to 100 characters."

pub type ClientName = Text
  where not it.is_blank() and it.char_count() <= 60, "Enter a name of up to 60 characters."

pub data Client { name: ClientName }

pub data ClientIndexes { name: store.Index<Text> }

pub ClientIndexes is store.Indexes<Text, Client> {
  fn add_keys(edit self, _id: Text, client: Client) {
    @name.add_unique(unicode.name_key(client.name))
  }
}

// Someone who answers for a client.
pub data Reviewer { client_id: Text, invited: Signature }

pub data ReviewerIndexes { client: store.Index<Text> }

pub ReviewerIndexes is store.Indexes<Text, Reviewer> {
  fn add_keys(edit self, _id: Text, reviewer: Reviewer) { @client.add(reviewer.client_id) }
}

// The latest link that invited someone. It has `ended` if its sender lost the right to send it
// before it was used.
pub type InvitationLink = sent_by(Text) | ended

// A client's rule for one kind of post.
pub data Policy { wait: Wait, chosen: Signature }

// A draft.
pub data Unsent { client_id: Text, content: Content, written: Signature }

pub data DraftIndexes { picture: store.Index<Text> }

pub DraftIndexes is store.Indexes<Text, Private<Unsent>> {
  fn add_keys(edit self, _id: Text, row: Private<Unsent>) {
    claim every id: Text {
      @picture.has(id) == ((old @picture).has(id) or shows(inside(some(row))?.content, id))
    }

    for picture in row.read_for_index(@picture).content.pictures { @picture.add(picture.id) }
  }
}

// `open` has the client of each post that's neither published nor withdrawn.
pub data PostIndexes { open: store.Index<Text>, client_and_day: store.Index<(Text, time.Date)> }

pub PostIndexes is store.Indexes<Text, Private<Post>> {
  fn add_keys(edit self, _id: Text, row: Private<Post>) {
    if row.read_for_index(@open).stage is :open { @open.add(row.owner) }
    @client_and_day.add((row.owner, row.read_for_index(@client_and_day).content.day))
  }
}

// `version` has the client and the text of each version that has been sent. The others have each of
// its pictures.
pub data HistoryIndexes {
  version: store.Index<(Text, Fingerprint)>,
  picture: store.Index<Text>,
  client_and_picture: store.Index<(Text, Text)>,
}

pub HistoryIndexes is store.Indexes<(Text, Text), Private<Entry>> {
  fn add_keys(edit self, _key: (Text, Text), row: Private<Entry>) {
    spec sent = version_in(row)
    claim every key: (Text, Fingerprint) {
      @version.has(key)
        == ((old @version).has(key)
          or (sent is some(content) and key == (row.owner, fingerprint(content.body))))
    }

    claim every id: Text {
      @picture.has(id) == ((old @picture).has(id) or shows(sent, id))
    }

    claim every key: (Text, Text) {
      @client_and_picture.has(key)
        == ((old @client_and_picture).has(key) or (key.0 == row.owner and shows(sent, key.1)))
    }

    if row.read_for_index(@version).event is :sent(content, _) | :edited(content, _) {
      @version.add((row.owner, fingerprint(content.body)))
      for done, picture in content.pictures {
        invariant every id: Text {
          @picture.has(id)
            == ((old @picture).has(id) or lists_picture(content.pictures[..done], id))
        }

        invariant every key: (Text, Text) {
          @client_and_picture.has(key)
            == ((old @client_and_picture).has(key)
              or (key.0 == row.owner and lists_picture(content.pictures[..done], key.1)))
        }

        @picture.add(picture.id)
        @client_and_picture.add((row.owner, picture.id))
      }
    }
  }
}

// `next_check` is when to see whether anything uses it. It's none once a version is known to.
pub data StoredPicture { saved: SavedFile, next_check: Moment? }

pub data PictureIndexes { checks: store.Due }

pub PictureIndexes is store.Indexes<Text, StoredPicture> {
  fn add_keys(edit self, _id: Text, picture: StoredPicture) { @checks.add(picture.next_check) }
}

pub type State {
  // By user id. Show these to others, and not email addresses.
  pub names: store.Table<Text, UserName> = store.Table(),
  pub clients: store.Table<Text, Client, store.InMemory, ClientIndexes> = store.Table(),  // by id

  // By user id.
  pub reviewers: store.Table<Text, Reviewer, store.InMemory, ReviewerIndexes> = store.Table(),

  // By the user id of whoever was invited.
  pub invitations: store.Table<Text, InvitationLink> = store.Table(),

  // By the client's id and the kind's name.
  pub policies: store.Table<(Text, Text), Policy> = store.Table(),

  // Each of these rows is owned by a client. The history's keys begin with the post's id.
  pub posts: store.Table<Text, Private<Post>, store.InMemory, PostIndexes> = store.Table(),
  pub history: store.Table<(Text, Text), Private<Entry>, store.InMemory, HistoryIndexes> =
    store.Table(),

  // These are owned by "agency", which is no client's id.
  pub drafts: store.Table<Text, Private<Unsent>, store.InMemory, DraftIndexes> = store.Table(),

  // By PictureId. Several clients may be sent the same one, so these have no owner.
  pub pictures: store.Table<Text, StoredPicture, store.InMemory, PictureIndexes> = store.Table(),
}

pub State is store.Tables

// What a private row holds, for claims, which never run.
pub spec fn inside<T: Copy>(row: Private<T>?) -> T? {
  stored = try row
  stored.read(private_rows.read_as(stored.owner))
}

// What was sent to the client, if this entry is a version.
spec fn version_in(row: Private<Entry>?) -> Content? {
  if inside(row)?.event is some(:sent(content, _) | :edited(content, _)) { content } else { none }
}

spec fn shows(content: Content?, picture_id: Str) -> Bool {
  content is some(found) and lists_picture(found.pictures, picture_id)
}

spec fn lists_picture(pictures: [Picture], id: Str) -> Bool {
  any picture in pictures { picture.id == id }
}

// Silence counts for nothing until the client says that it does.
pub fn State.wait_for(self, client_id: Str, kind: Kind) -> Wait {
  // The rules and the code both call this, so only this claim would notice a mistake in it.
  claim if @policies.row((client_id, kind.name)) is some(policy) {
    result == policy.wait
  } else {
    result is :needs_yes
  }

  @policies.get((client_id, kind.name))?.wait else :needs_yes
}

pub fn State.client_name(self, id: Str) -> Text {
  @clients.get(id)?.name else panic("clients are never removed")
}

pub fn State.reviewer_ids(self, client_id: Str) -> List<Text> {
  @reviewers.all_with_key(it => it.client, client_id).keys()
}

pub fn State.check_not_reviewer(self, user_id: Str) {
  if @reviewers.has(user_id) {
    fail calls.invalid("That person reviews for a client, so they can't be on the agency's team.")
  }
}

pub fn State.put_draft(edit self, id: Str, draft: Unsent) {
  @drafts.put(id, Private("agency", draft))
}

// A post that access.stet has opened for someone.
pub data PostRow { id: Text, client_id: Text, post: Post }

pub spec fn State.saved_post(self, id: Text) -> Post? { inside(@posts.row(id)) }

pub spec fn State.has_saved(self, row: PostRow) -> Bool {
  identical(@posts.row(row.id), some(Private(row.client_id, row.post)))
}

pub spec fn State.has_only_changed(self, before: State, id: Text, to: Post) -> Bool {
  @posts.differs_only_at(before.posts, id) and @saved_post(id) == to
}

// The id of this post's client, if it's neither published nor withdrawn.
pub spec fn State.open_for(self, id: Text) -> Text? {
  if @saved_post(id)?.stage is some(:open) { @posts.row(id)?.owner } else { none }
}

pub fn State.open_post_ids(self, client_id: Str) -> List<Text> {
  claim every id: Text { result.has(id) == (@open_for(id) == client_id) }

  @posts.all_with_key(it => it.open, client_id).keys()
}

// Where a version is in the history: its post's id, and then its entry's.
pub type VersionKey = (Text, Text)

// Each version that this client has been sent with this text.
pub fn State.versions_saying(self, client_id: Str, text: Str) -> List<VersionKey> {
  // The rules and the code both call this, so only this claim would notice a mistake in it.
  claim every key: VersionKey { result.has(key) == @is_version_saying(key, client_id, text) }

  @history.all_with_key(it => it.version, (client_id, fingerprint(text))).keys()
}

pub spec fn State.is_version_saying(self, key: VersionKey, client_id: Str, text: Str) -> Bool {
  @history.row(key)?.owner == client_id
    and inside(@history.row(key))?.event is some(:sent(content, _) | :edited(content, _))
    and fingerprint(content.body) == fingerprint(text)
}

// Each version that this client has been sent with this picture.
pub fn State.versions_showing(self, client_id: Str, picture_id: Str) -> List<VersionKey> {
  claim every key: VersionKey {
    result.has(key) == @is_version_showing(key, client_id, picture_id)
  }

  @history.all_with_key(it => it.client_and_picture, (client_id, picture_id)).keys()
}

pub spec fn State.is_version_showing(
  self,
  key: VersionKey,
  client_id: Str,
  picture_id: Str,
) -> Bool {
  @history.row(key)?.owner == client_id and shows(version_in(@history.row(key)), picture_id)
}

pub fn State.is_in_a_version(self, picture_id: Str) -> Bool {
  claim result == any key: (Text, Text) { shows(version_in(@history.row(key)), picture_id) }

  @history.count_by(it => it.picture, picture_id) > 0
}

pub fn State.is_in_a_draft(self, picture_id: Str) -> Bool {
  claim result == any id: Text { shows(inside(@drafts.row(id))?.content, picture_id) }

  @drafts.count_by(it => it.picture, picture_id) > 0
}

pub fn State.add_post(edit self, edit tx: Tx, row: PostRow) {
  @posts.insert(row.id, Private(row.client_id, row.post))
  @record(edit tx, row, :sent(row.post.content, row.post.wait))
}

// Saves a post along with the line of history that says why it changed.
pub fn State.save(edit self, edit tx: Tx, row: PostRow, event: Event) {
  @posts.put(row.id, Private(row.client_id, row.post))
  @record(edit tx, row, event)
}

// This alone adds nothing to the history, since it changes nothing that anyone wrote or chose.
pub fn State.mark_told(edit self, row: PostRow) {
  @posts.put(row.id, Private(row.client_id, Post { ..row.post, is_told: true }))
}

pub fn State.has_full_history(self, post_id: Text) -> Bool {
  @history.count_under(post_id) >= max_entries
}

pub fn State.check_history_has_room(self, post_id: Text) {
  if @has_full_history(post_id) {
    fail calls.invalid("This post's history is full. The agency can send it again as a new post.")
  }
}

pub fn State.record(edit self, edit tx: Tx, row: PostRow, event: Event) {
  entry = Entry { event, signed: Signature.of(tx) }
  @history.insert((row.id, tx.new_id()), Private(row.client_id, entry))
}

pub const database = saved_state.Database<State>.new()

// Users sign in with an email address that they've shown is theirs. Their session is in a cookie.
pub const store_options: saved_state.Options = saved_state.Options {
  members: members.Options {
    token_transport: :cookie,
    names: :confirmed_emails,
    // Any admin can demote or disable another, so that one who leaves can be shut out.
    top_role: Role.admin.rank(),
  },
}
