// One client's rules and reviewers, as both sides see them.
import editing { Draft }
import widgets/dialog
import ../../src/account
import ../../src/clients { ListedClient }
import ../../src/policies
import ../../src/reviewers
import ./layout { Field, Shell }
import ./policies_section { PoliciesSection }
import ./reviewers_section { ReviewersSection }

view ClientScreen(id: Text) at "/clients/{id}" in Shell {
  live me = await Server.account.me()
  live client = await Server.clients.one(id)
  live rules = await Server.policies.list(id)
  live people = await Server.reviewers.list(id)
  var is_renaming = false

  <title>{@client.name}</title>
  <main class="flow">
    <header>
      <h1>{@client.name}</h1>
      if @me.is_agency {
        <button class="ghost" on.click={@is_renaming = true}>"Rename"</button>
        <a class="button" href="/?client={id}">"Their calendar"</a>
      }
    </header>
    if @is_renaming {
      <RenameDialog client={@client} on.close={@is_renaming = false}/>
    }
    <div class="columns">
      <PoliciesSection client_id={id} listed={@rules} people={@people} is_agency={@me.is_agency}/>
      <ReviewersSection client_id={id} listed={@people} is_agency={@me.is_agency}/>
    </div>
  </main>
}

view RenameDialog(client: ListedClient, on.close) {
  var draft = Draft.of(client.name)

  <dialog.Dialog aria-label="Rename this client" on.close={on.close()}>
    <form
      edits={edit @draft}
      key={client.id}
      on.submit={
        await Server.clients.rename(client.id, form)
        on.close()
      }
    >
      <Field label="Client's name" value={edit @draft} required autofocus/>
      <footer>
        <button class="primary">"Save"</button>
        <button type="button" on.click={on.close()}>"Cancel"</button>
      </footer>
    </form>
  </dialog.Dialog>
}
