// One client's rules and reviewers, as both sides see them.
import ../../src/account
import ../../src/clients
import ../../src/policies
import ../../src/reviewers
import ./layout { Shell }
import ./policies_section { PoliciesSection }
import ./reviewers_section { ReviewersSection }

view ClientScreen(id: Text) at "/clients/{id}" in Shell {
  live me = await Server.account.me()
  live client = await Server.clients.one(id)
  live rules = await Server.policies.list(id)
  live people = await Server.reviewers.list(id)

  <title>{@client.name}</title>
  <main class="flow">
    <h1>{@client.name}</h1>
    <div class="columns">
      <PoliciesSection client_id={id} listed={@rules} is_agency={@me.is_agency}/>
      <ReviewersSection client_id={id} listed={@people} is_agency={@me.is_agency}/>
    </div>
  </main>
}
