// The rules that every change has to follow, whichever mutation or job made it. Each is tested
// before anything is saved, and `stet prove` shows that no change can break a `keeps_rule`.
part of state

pub State is saved_state.Stored {
  keeps_members = true
  keeps_jobs = true
  keeps_files = true
  staff_role = Role.staff.rank()  // The lowest rank for an export that takes `Staff`.

  fn rules(before: State, after: State, edit tx: Tx) {
    // A new table won't compile until it's listed here.
    State {
      names: _,
      clients: _,
      reviewers: _,
      invitations: _,
      policies: _,
      posts: _,
      history: _,
      drafts: _,
      pictures: _,
    } = after

    // ## Clients and their people
    kept_people = tx.keeps_rule(
      "only the agency adds clients and people",
      agency_adds_people(before, after, tx),
    )
    proved require kept_people

    // Lists find posts by their client, so removing one would take its posts out of the record.
    clients_stay = after.clients.all_changes(before.clients, (_, _, client) => client is not none)
    kept_clients = tx.keeps_rule("a client is never removed", clients_stay)
    proved require kept_clients

    reviewers_stay = after.reviewers.all_old_rows(before.reviewers, _ => false)
    kept_reviewers =
      tx.keeps_rule("a reviewer is never moved or struck off the list", reviewers_stay)
    proved require kept_reviewers

    kept_names = tx.keeps_rule(
      "nobody is renamed once they've accepted their invitation",
      names_stay(before, after, tx),
    )
    proved require kept_names

    client_chooses =
      after.policies.all_changes(before.policies, (key, _, _) => before.is_by_client(tx, key.0))
    kept_policies = tx.keeps_rule("only a client sets its own waiting periods", client_chooses)
    proved require kept_policies

    // ## Posts
    agency_drafts = after.drafts.all_changes(before.drafts, (_, _, _) => roles.is_agency(tx.role))
    kept_drafts = tx.keeps_rule("only the agency changes a draft", agency_drafts)
    proved require kept_drafts

    kept_versions = tx.keeps_rule(
      "each version starts unapproved, with its whole wait ahead",
      versions_start_afresh(before, after, tx),
    )
    proved require kept_versions

    kept_waits =
      tx.keeps_rule("a post's wait never gets shorter", waits_never_shrink(before, after, tx))
    proved require kept_waits

    kept_reach = tx.keeps_rule(
      "a client's new rule reaches each post that's counting down",
      policies_reach_countdowns(before, after, tx),
    )
    proved require kept_reach

    kept_answers = tx.keeps_rule(
      "only the client approves, objects or lifts an objection",
      only_client_answers(before, after, tx),
    )
    proved require kept_answers

    kept_objections = tx.keeps_rule(
      "a post with a standing objection is never published",
      objections_stop_posts(before, after),
    )
    proved require kept_objections

    kept_standing = tx.keeps_rule("only a yes lifts an objection", objections_stand(before, after))
    proved require kept_standing

    kept_approvals =
      tx.keeps_rule("only an edit or an objection cancels a yes", approvals_stand(before, after))
    proved require kept_approvals

    kept_closing = tx.keeps_rule(
      "only the agency closes a post, and only a cleared one is published",
      only_cleared_is_published(before, after, tx),
    )
    proved require kept_closing

    kept_posts = tx.keeps_rule(
      "a post stays with its client, and a closed one never changes",
      posts_stay(before, after),
    )
    proved require kept_posts

    // ## Who did what
    kept_signatures = tx.keeps_rule(
      "nobody signs in another's name, or for another time",
      signatures_are_true(before, after, tx),
    )
    proved require kept_signatures

    kept_notices = tx.keeps_rule(
      "a version only counts as told once its notice has gone, within 12 hours",
      told_in_time(before, after, tx),
    )
    proved require kept_notices

    kept_record =
      tx.keeps_rule("every change to a post is in its history", changes_are_recorded(before, after))
    proved require kept_record

    history_stays = after.history.all_old_rows(before.history, _ => false)
    kept_history = tx.keeps_rule("the history is never rewritten", history_stays)
    proved require kept_history

    kept_authors = tx.keeps_rule(
      "only the agency and a post's own client add to its history",
      no_stranger_records(before, after, tx),
    )
    proved require kept_authors

    kept_entries = tx.keeps_rule(
      "each entry in the history says what happened",
      entries_are_true(before, after, tx),
    )
    proved require kept_entries

    // ## Sizes
    kept_few = tx.keeps_rule("nobody piles up objections", objections_stay_few(before, after, tx))
    proved require kept_few

    kept_short = tx.keeps_rule("no history grows without end", histories_stay_short(before, after))
    proved require kept_short

    // ## Pictures
    kept_files = tx.keeps_rule(
      "only the agency adds a picture, and its bytes never change",
      pictures_are_fixed(before, after, tx),
    )
    proved require kept_files

    kept_stored = tx.keeps_rule(
      "each picture of a draft or a version is stored",
      used_pictures_are_stored(before, after),
    )
    proved require kept_stored

    // ## Repeats, whose rules are in repeats_rule.stet
    kept_texts = tx.keeps_rule(
      "a text that's been objected to needs a yes",
      repeated_texts_need_yes(before, after, tx),
    )
    proved require kept_texts

    kept_pictures = tx.keeps_rule(
      "a picture that's been objected to needs a yes",
      repeated_pictures_need_yes(before, after, tx),
    )
    proved require kept_pictures

    // This one isn't proved, since the prover can't tell which roles the library has set.
    tx.guard_rule("no account is on both sides", sides_stay_apart(before, after, tx))

    // Nor is this. The library may have been making a link just as its invitation ended.
    tx.guard_rule(
      "nobody gets in on an invitation that has ended",
      before.invitations.get(tx.user_id) is not some(:ended),
      message: "That invitation has ended. Please ask for a new one.",
    )
  }
}

// The first admin's name is saved as their own, before they have a role.
fn agency_adds_people(before: State, after: State, tx: Tx) -> Bool {
  is_agency = roles.is_agency(tx.role)
  after.names.all_changes(before.names, (id, _, _) => is_agency or id == tx.user_id)
    and after.clients.all_changes(before.clients, (_, _, _) => is_agency)
    and after.reviewers.all_changes(before.reviewers, (_, _, _) => is_agency)
    and after.invitations.all_changes(before.invitations, (_, _, _) => is_agency)
}

// Names are looked up as they're shown, so a new one would change who the record says did what.
// Someone who hasn't accepted can't have done anything yet.
fn names_stay(before: State, after: State, tx: Tx) -> Bool {
  after.names.all_changes(before.names, (id, old_name, new_name) => {
    is_reviewer = before.reviewers.has(id)
    if old_name is none and (id == tx.user_id or not is_reviewer) { return true }
    member = tx.members.get(id) else return new_name is none and not is_reviewer
    member.invited
  })
}

fn sides_stay_apart(before: State, after: State, tx: Tx) -> Bool {
  tx.members.new_roles()
      .all(given => not (roles.is_agency(given.role) and after.reviewers.has(given.id)))
    and after.reviewers.all_changes(before.reviewers, (id, _, _) => {
      not (tx.members.get(id) is some(member) and roles.is_agency(member.role))
    })
}

// This covers a new post as well as an edit.
fn versions_start_afresh(before: State, after: State, tx: Tx) -> Bool {
  after.posts.all_changes(before.posts, (_, old_row, new_row) => {
    (some(row), some(saved)) = (new_row, opened(new_row)) else return true
    if opened(old_row) is some(was) and is_same_version(was, saved) { return true }
    roles.is_agency(tx.role)
      and saved.approval is none
      and saved.sent == Signature.of(tx)
      and saved.version > (opened(old_row)?.version else 0)
      and saved.wait.is_at_least(before.wait_for(row.owner, saved.content.kind))
  })
}

fn waits_never_shrink(before: State, after: State, tx: Tx) -> Bool {
  after.posts.all_changes(before.posts, (_, old_row, new_row) => {
    (some(was), some(saved)) = (opened(old_row), opened(new_row)) else return true
    saved.wait.is_at_least(was.wait)
      and as_of(saved, tx.now).wait.is_at_least(as_of(was, tx.now).wait)
  })
}

// A version that's still counting down after 12 hours, with nobody told, needs a yes. This doesn't
// call post.stet, so that a mistake there can't be in the rules too.
fn as_of(saved: Post, at: Moment) -> Post {
  is_waiting = saved.wait is :silence(_) and saved.approval is none and saved.objections.is_empty()
  if is_waiting and not saved.is_told and at >= saved.sent.at + 12h {
    Post { ..saved, wait: :needs_yes, why_yes: :nobody_told }
  } else {
    saved
  }
}

fn policies_reach_countdowns(before: State, after: State, tx: Tx) -> Bool {
  after.policies.all_changes(before.policies, (key, _, new_policy) => {
    policy = new_policy else return true
    after.open_post_ids(key.0).all(id => {
      saved = opened(after.posts.get(id)) else return true
      saved.content.kind.name != key.1
        or not is_counting_down(saved, tx.now)
        or saved.wait.is_at_least(policy.wait)
    })
  })
}

fn is_counting_down(saved: Post, at: Moment) -> Bool {
  saved.wait is :silence(days)
    and saved.approval is none
    and saved.objections.is_empty()
    and at < saved.sent.at + if saved.is_told { 24h * days } else { 12h }
}

fn only_client_answers(before: State, after: State, tx: Tx) -> Bool {
  after.posts.all_changes(before.posts, (_, old_row, new_row) => {
    (some(row), some(saved)) = (new_row, opened(new_row)) else return true
    was = opened(old_row) else return saved.approval is none and saved.objections.is_empty()
    is_by_client = before.is_by_client(tx, row.owner)
    if is_newly_approved(was, saved) { return is_by_client and saved.approval == Signature.of(tx) }
    is_by_client or saved.objections == was.objections
  })
}

fn objections_stop_posts(before: State, after: State) -> Bool {
  after.posts.all_changes(before.posts, (_, old_row, new_row) => {
    saved = opened(new_row) else return true
    had_objection = opened(old_row) is some(was) and not was.objections.is_empty()
    saved.stage is not :published(_) or (saved.objections.is_empty() and not had_objection)
  })
}

// Otherwise silence could clear a post that the client had objected to.
fn objections_stand(before: State, after: State) -> Bool {
  after.posts.all_changes(before.posts, (_, old_row, new_row) => {
    (some(was), some(saved)) = (opened(old_row), opened(new_row)) else return true
    is_newly_approved(was, saved) or was.objections.all(it => saved.objections.has(it))
  })
}

// A second yes can't replace the first either, since the record says who gave it and when.
fn approvals_stand(before: State, after: State) -> Bool {
  after.posts.all_changes(before.posts, (_, old_row, new_row) => {
    (some(was), some(saved)) = (opened(old_row), opened(new_row)) else return true
    if was.approval is none or saved.approval == was.approval { return true }
    saved.approval is none
      and (not is_same_version(was, saved) or saved.objections.size > was.objections.size)
  })
}

fn only_cleared_is_published(before: State, after: State, tx: Tx) -> Bool {
  after.posts.all_changes(before.posts, (_, old_row, new_row) => {
    saved = opened(new_row) else return true
    match saved.stage {
      :open => true
      :withdrawn(signed) => roles.is_agency(tx.role) and signed == Signature.of(tx)
      :published(signed) => roles.is_agency(tx.role)
        and signed == Signature.of(tx)
        and opened(old_row) is some(was)
        and is_same_version(was, saved)
        and has_consent(was, tx.now)
        and has_consent(saved, tx.now)
    }
  })
}

// This doesn't call `Post.clearance`, so that a mistake there can't be in the rule too.
fn has_consent(saved: Post, at: Moment) -> Bool {
  saved.approval is not none
    or (saved.is_told and saved.wait is :silence(days) and at >= saved.sent.at + 24h * days)
}

fn posts_stay(before: State, after: State) -> Bool {
  after.posts.all_changes(before.posts, (_, old_row, new_row) => {
    was = opened(old_row) else return true
    was.stage is :open and new_row?.owner == old_row?.owner
  })
}

// The rules above cover the signatures on a version, a yes and the closing of a post.
fn signatures_are_true(before: State, after: State, tx: Tx) -> Bool {
  own = Signature.of(tx)
  objections_are_own = after.posts.all_changes(before.posts, (_, old_row, new_row) => {
    (some(was), some(saved)) = (opened(old_row), opened(new_row)) else return true
    saved.objections.all(it => was.objections.has(it) or it.raised == own)
  })

  objections_are_own
    and after.policies.all_changes(before.policies, (_, _, policy) => policy?.chosen == own)
    and after.reviewers.all_changes(before.reviewers, (_, _, reviewer) => reviewer?.invited == own)
    and after.invitations.all_changes(
      before.invitations,
      (_, _, link) => link is not some(:sent_by(_)) or link == :sent_by(tx.user_id),
    )
    and after.drafts.all_changes(
      before.drafts,
      (_, _, row) => row is none or opened(row)?.written == own,
    )
    and after.history.all_changes(
      before.history,
      (_, _, row) => row is none or opened(row)?.signed == own,
    )
}

// Only a change with no user, as the mail queue's is, can say that a notice has gone.
fn told_in_time(before: State, after: State, tx: Tx) -> Bool {
  after.posts.all_changes(before.posts, (_, old_row, new_row) => {
    saved = opened(new_row) else return true
    was = opened(old_row) else return not saved.is_told
    if not is_same_version(was, saved) { return not saved.is_told }
    saved.is_told == was.is_told
      or (is_receipt(was, saved) and tx.user_id == "" and tx.now < was.sent.at + 12h)
  })
}

fn changes_are_recorded(before: State, after: State) -> Bool {
  after.posts.all_changes(before.posts, (id, old_row, new_row) => {
    after.history.count_under(id) > before.history.count_under(id)
      or (opened(old_row) is some(was)
        and opened(new_row) is some(saved)
        and is_receipt(was, saved))
  })
}

// Whether the post is as it was, except that its notice has now gone.
fn is_receipt(was: Post, saved: Post) -> Bool {
  not was.is_told and saved == Post { ..was, is_told: true }
}

// An entry's owner decides who can read it, so that has to be the post's client too.
fn no_stranger_records(before: State, after: State, tx: Tx) -> Bool {
  after.history.all_changes(before.history, (key, _, new_row) => {
    row = new_row else return true
    after.posts.get(key.0)?.owner == row.owner
      and (roles.is_agency(tx.role) or before.is_by_client(tx, row.owner))
  })
}

fn entries_are_true(before: State, after: State, tx: Tx) -> Bool {
  after.history.all_changes(before.history, (key, _, new_row) => {
    entry = opened(new_row) else return true
    saved = opened(after.posts.get(key.0)) else return false
    was = opened(before.posts.get(key.0))
      else return entry.event == :sent(saved.content, saved.wait) and saved.stage is :open
    if saved == was { return entry.event is :commented(_) }
    if entry.event is :lengthened(_, _) { return describes(entry.event, was, saved) }

    // Any other step also writes down a missed notice.
    describes(entry.event, as_of(was, tx.now), saved)
  })
}

// Whether the event accounts for all that has changed in the post.
fn describes(event: Event, was: Post, saved: Post) -> Bool {
  match event {
    :sent(_, _) | :commented(_) => false
    :edited(content, wait) => saved.version > was.version
      and (saved.why_yes == was.why_yes
        or saved.why_yes is some(:repeats_objected_text | :repeats_objected_picture))
      and saved == Post {
        ..was,
        content,
        wait,
        version: saved.version,
        sent: saved.sent,
        approval: none,
        is_told: false,
        why_yes: saved.why_yes,
      }
    :approved(version) => version == was.version
      and is_newly_approved(was, saved)
      and saved == Post { ..was, approval: saved.approval, objections: [] }
    :objected(reason, version) => saved.objections.last() is some(added)
      and added.reason == reason
      and added.version == version
      and saved == Post { ..was, approval: none, objections: was.objections + [added] }
    :lengthened(wait, _) => saved == Post { ..was, wait }
    :published => saved.stage is :published(_) and saved == Post { ..was, stage: saved.stage }
    :withdrawn => saved.stage is :withdrawn(_) and saved == Post { ..was, stage: saved.stage }
  }
}

// A change adds at most one objection, as `describes` says.
fn objections_stay_few(before: State, after: State, tx: Tx) -> Bool {
  after.posts.all_changes(before.posts, (_, old_row, new_row) => {
    (some(was), some(saved)) = (opened(old_row), opened(new_row)) else return true
    saved.objections.size <= was.objections.size
      or was.objections.count(it => it.raised.user_id == tx.user_id) < max_objections_each
  })
}

fn histories_stay_short(before: State, after: State) -> Bool {
  after.history.all_changes(before.history, (key, _, new_row) => {
    entry = opened(new_row) else return true
    match entry.event {
      :commented(_) | :edited(_, _) | :approved(_) =>
        after.history.count_under(key.0) <= max_entries
      :sent(_, _) | :objected(_, _) | :lengthened(_, _) | :published | :withdrawn => true
    }
  })
}

// Since a picture's id is its hash, even one that's deleted can only come back as the same bytes.
fn pictures_are_fixed(before: State, after: State, tx: Tx) -> Bool {
  after.pictures.all_changes(before.pictures, (id, old_picture, new_picture) => {
    picture = new_picture else return true
    if old_picture is some(was) { return picture.saved == was.saved }
    roles.is_agency(tx.role) and picture.saved.file.sha256 == id
  })
}

// The history is never rewritten, so a version keeps its pictures for good.
fn used_pictures_are_stored(before: State, after: State) -> Bool {
  after.history.all_changes(before.history, (_, _, new_row) => {
    entry = opened(new_row) else return true
    if entry.event is :sent(content, _) | :edited(content, _) {
      after.stores_pictures_of(content)
    } else {
      true
    }
  })
    and after.drafts.all_changes(before.drafts, (_, _, new_row) => {
      draft = opened(new_row) else return true
      after.stores_pictures_of(draft.content)
    })
    and after.pictures.all_changes(before.pictures, (id, _, picture) => {
      picture is not none or not (after.is_in_a_version(id) or after.is_in_a_draft(id))
    })
}

fn State.stores_pictures_of(self, content: Content) -> Bool {
  content.pictures.all(it => @pictures.has(it.id))
}

// Whether this change is being made by one of the client's own reviewers.
fn State.is_by_client(self, tx: Tx, client_id: Str) -> Bool {
  not roles.is_agency(tx.role) and @reviewers.get(tx.user_id)?.client_id == client_id
}

// The rules read every private row. The claim in main.stet keeps other code from calling this.
fn opened<T: Copy>(row: Private<T>?) -> T? {
  stored = try row
  stored.read(private_rows.read_as(stored.owner))
}

fn is_same_version(was: Post, saved: Post) -> Bool {
  saved.content == was.content and saved.version == was.version and saved.sent == was.sent
}

fn is_newly_approved(was: Post, saved: Post) -> Bool {
  saved.approval is not none and saved.approval != was.approval
}
