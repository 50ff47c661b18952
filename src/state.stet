// What the server saves, and the rules that it follows. Rows are held in memory, and each change is
// synced to a log on disk before the reply is sent.
import unicode
import server/members
import server/saved_state
import server/store
import ../share/content { Kind }
import ../share/wait { Wait }
import ./roles { Role }
import ./signature { Signature }

// A form shows the message that follows each `where`.
pub type UserName = Text
  where not it.is_blank() and it.char_count() <= 100, "Enter a name of up to 100 characters."

pub type ClientName = Text
  where not it.is_blank() and it.char_count() <= 60, "Enter a name of up to 60 characters."

pub data Client { name: ClientName }

pub data ClientIndexes { name: store.Index<Text> }

pub ClientIndexes is store.Indexes<Text, Client> {
  fn add_keys(edit self, _id: Text, client: Client) {
    @name.add_unique(unicode.name_key(client.name))
  }
}

// Someone who answers for a client.
pub data Reviewer { client_id: Text, invited: Signature }

pub data ReviewerIndexes { client: store.Index<Text> }

pub ReviewerIndexes is store.Indexes<Text, Reviewer> {
  fn add_keys(edit self, _id: Text, reviewer: Reviewer) { @client.add(reviewer.client_id) }
}

// A client's rule for one kind of post.
pub data Policy { wait: Wait, chosen: Signature }

pub type State {
  // By user id. Show these to others, and not email addresses.
  pub names: store.Table<Text, UserName> = store.Table(),
  pub clients: store.Table<Text, Client, store.InMemory, ClientIndexes> = store.Table(),  // by id

  // By user id.
  pub reviewers: store.Table<Text, Reviewer, store.InMemory, ReviewerIndexes> = store.Table(),

  // By the client's id and the kind's name.
  pub policies: store.Table<(Text, Text), Policy> = store.Table(),
}

pub State is store.Tables

// Silence counts for nothing until the client says that it does.
pub fn State.wait_for(self, client_id: Str, kind: Kind) -> Wait {
  // The rules and the code both call this, so only this claim would notice a mistake in it.
  claim if @policies.row((client_id, kind.name)) is some(policy) {
    result == policy.wait
  } else {
    result is :needs_yes
  }

  @policies.get((client_id, kind.name))?.wait else :needs_yes
}

// Whether this change is being made by one of the client's own reviewers.
fn State.is_by_client(self, tx: saved_state.Tx, client_id: Str) -> Bool {
  not roles.is_agency(tx.role) and @reviewers.get(tx.user_id)?.client_id == client_id
}

pub const database = saved_state.Database<State>.new()

// Users sign in with an email address that they've shown is theirs. Their session is in a cookie.
pub const store_options: saved_state.Options = saved_state.Options {
  members: members.Options {
    token_transport: :cookie,
    names: :confirmed_emails,
    // So that an admin who leaves can be removed by another. Any admin can then demote or disable
    // the rest, so say that in your README.
    top_role: Role.admin.rank(),
  },
}

pub State is saved_state.Stored {
  keeps_members = true
  keeps_jobs = true
  staff_role = Role.staff.rank()  // The lowest rank for an export that takes `Staff`.

  // This runs after every change, whichever mutation, job or sign-up made it. If a rule is broken,
  // nothing is saved. To add a rule, copy one of these, and test it in state.tests.
  fn rules(before: State, after: State, edit tx: saved_state.Tx) {
    // A new table won't compile until it's listed here. Give it a rule, or write `name: _`.
    State { names, clients, reviewers, policies } = after

    is_agency = roles.is_agency(tx.role)

    only_agency_adds = names.all_changes(before.names, (id, _, _) => is_agency or id == tx.user_id)
      and clients.all_changes(before.clients, (_, _, _) => is_agency)
      and reviewers.all_changes(before.reviewers, (_, _, _) => is_agency)
    kept_only_agency_adds =
      tx.keeps_rule("only the agency adds clients and people", only_agency_adds)
    proved require kept_only_agency_adds

    reviewers_stay = reviewers.all_old_rows(before.reviewers, _ => false)
    kept_reviewers_stay =
      tx.keeps_rule("a reviewer is never moved or struck off the list", reviewers_stay)
    proved require kept_reviewers_stay

    client_chooses =
      policies.all_changes(before.policies, (key, _, _) => before.is_by_client(tx, key.0))
    kept_client_chooses =
      tx.keeps_rule("only a client sets its own waiting periods", client_chooses)
    proved require kept_client_chooses
  }
}
