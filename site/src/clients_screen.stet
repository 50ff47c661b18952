// The agency's list of clients.
import ../../src/clients
import ./layout { Field, Shell }

view ClientsScreen() at "/clients" in Shell {
  live listed = await Server.clients.list()

  <title>"Clients"</title>
  <main class="flow">
    <h1>"Clients"</h1>
    if @listed.is_empty() { <p class="empty">"No clients yet"</p> }
    <ul>
      for client in @listed {
        <li class="client-card"><a href="/clients/{client.id}"><h2>{client.name}</h2></a></li>
      }
    </ul>
    <form
      on.submit={
        _ = await Server.clients.add(form)
        form.reset()
      }
    >
      <Field label="Client's name" name="name" required autocomplete="off"/>
      <button class="primary">"Add client"</button>
    </form>
  </main>
}
