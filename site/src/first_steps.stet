// What someone who is new should do first. Each of these goes away once it's done.
import ../../src/policies

pub view AgencyFirstStep() {
  <p class="alert primary first-step">
    <span>
      "Welcome. "
      <a href="/clients">"Add your first client"</a>
      ", and invite someone to review for them."
    </span>
  </p>
}

pub view ClientFirstStep(client_id: Text) {
  live rules = Server.policies.list(client_id)

  if @rules is some(listed) and listed.all(rule => rule.chosen is none) {
    <p class="alert primary first-step">
      <span>
        "For now, every post needs your yes. "
        <a href="/clients/{client_id}">"Choose which may go ahead on silence"</a> "."
      </span>
    </p>
  }
}
