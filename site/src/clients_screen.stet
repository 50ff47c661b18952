// The agency's clients, and how each one's posts stand.
import avatar { Avatar }
import icons { Icon }
import ../../src/cards { Card }
import ../../src/clients { ListedClient }
import ../../src/lists
import ./layout { Shell }
import ./status { Phase, PhaseIcon, phase_of }

view ClientsScreen() at "/clients" in Shell {
  live listed = await Server.clients.all()
  live cards = await Server.lists.in_progress()

  <title>"Clients"</title>
  <main class="flow">
    <header>
      <hgroup>
        <h1>"Clients"</h1>
        <p>"Open one to see its rules, and to invite its reviewers."</p>
      </hgroup>
      <NewClientForm/>
    </header>
    if @listed.is_empty() { <p class="empty">"No clients yet"</p> }
    <div class="clients">
      for client in @listed {
        <ClientCard client={client} cards={@cards.filter(card => card.client_id == client.id)}/>
      }
    </div>
  </main>
}

view NewClientForm() {
  <form
    class="row"
    on.submit={
      _ = await Server.clients.add(form)
      form.reset()
    }
  >
    <div>
      <input
        name="name"
        aria-label="Client's name"
        placeholder="Client's name"
        required
        autocomplete="off"
      />
    </div>
    <button class="primary"><Icon name={icons.plus}/>"Add client"</button>
  </form>
}

view ClientCard(client: ListedClient, cards: List<Card>) {
  <a class="card client-card" href="/clients/{client.id}" aria-label={client.name}>
    <div class="name"><Avatar name={client.name}/><h2>{client.name}</h2></div>
    if cards.is_empty() { <p class="muted">"No posts in progress"</p> }
    for phase in Phase.all {
      count = cards.count(card => phase_of(card) == phase)
      if count > 0 {
        <p class="tally {phase.name}">
          <PhaseIcon phase={phase}/>"{phase.label} " <strong>"{count}"</strong>
        </p>
      }
    }
  </a>
}
