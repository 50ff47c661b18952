// The agency's clients.
import calls
import unicode
import server/backend { Tx, User }
import ./access
import ./state { Client, State }

pub type ClientName = state.ClientName

pub data ListedClient { key id: Text, name: Text }

// Gives the clients that the user may see, by name.
export query list(user: User, db: State) -> List<ListedClient> {
  listed = access.clients(db, user).map((id, client) => ListedClient { id, name: client.name })
  listed.sorted_by(client => unicode.name_key(client.name))
}

export query one(user: User, db: State, id: Text) -> ListedClient {
  ListedClient { id, name: access.client(db, user, id, :read).name }
}

export mutation add(user: User, edit db: State, edit tx: Tx, name: ClientName) -> Text {
  access.check_agency(user)
  if db.clients.find(it => it.name, unicode.name_key(name)) is not none {
    fail calls.invalid("There's already a client with that name.", field: "name")
  }

  id = tx.new_id()
  db.clients.insert(id, Client { name })
  id
}
