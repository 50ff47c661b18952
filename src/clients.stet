// The agency's clients.
import calls { Edit }
import unicode
import server/backend { Tx, User }
import ./access
import ./state { Client, State }

pub type ClientName = state.ClientName

pub data ListedClient { key id: Text, name: ClientName }

// Gives the clients that the user may see, by name.
export query list(user: User, db: State) -> List<ListedClient> {
  listed = access.clients(db, user).map((id, client) => ListedClient { id, name: client.name })
  listed.sorted_by(client => unicode.name_key(client.name))
}

// The same, for the screens that a reviewer shouldn't open.
export query all(user: User, db: State) -> List<ListedClient> {
  access.check_agency(user)
  list(user, db)
}

export query one(user: User, db: State, id: Text) -> ListedClient {
  ListedClient { id, name: access.client(db, user, id, :read).name }
}

export mutation add(user: User, edit db: State, edit tx: Tx, name: ClientName) -> Text {
  access.check_agency(user)
  check_name_is_free(db, name, for_id: none)
  id = tx.new_id()
  db.clients.insert(id, Client { name })
  id
}

export mutation rename(
  user: User,
  edit db: State,
  id: Text,
  change: Edit<ClientName>,
) -> ClientName {
  name = change.over(access.client(db, user, id, :act_as_agency).name)
  check_name_is_free(db, name, for_id: id)
  db.clients.put(id, Client { name })
  name
}

fn check_name_is_free(db: State, name: Str, for_id: Str?) {
  if db.clients.find(it => it.name, unicode.name_key(name)) is some((holder, _))
      and for_id != holder {
    fail calls.invalid("There's already a client with that name.")
  }
}
