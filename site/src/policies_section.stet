// A client's rule for each kind of post. They can change it, and the agency can only read it.
import editing { Draft }
import locale
import widgets/toasts
import ../../share/wait { wait_text }
import ../../src/policies { ListedPolicy }
import ../../src/reviewers { ListedReviewer }
import ./address { Address }
import ./labels { KindIcon }

const suggested_days = 3

pub view PoliciesSection(
  client_id: Text,
  listed: List<ListedPolicy>,
  people: List<ListedReviewer>,
  is_agency: Bool,
) {
  <section class="wide stack policies">
    <hgroup>
      <h2>"What may go ahead on silence"</h2>
      <p>
        if is_agency { "Only the client can change these. " }
        "A shorter period applies only to posts that are sent later. A longer one also protects those that are still counting down."
      </p>
    </hgroup>
    <ul class="list">
      for policy in listed {
        <li>
          <span class="kind-tile"><KindIcon kind={policy.kind}/></span>
          <div>
            <strong>{policy.kind.plural}</strong>
            <small>{policy.kind.example}</small>
            if policy.chosen is some(chosen) {
              <small class="chosen">
                "Set by {chosen.name} on {locale.moment_date(chosen.at)}"
                <Address by={chosen} people={people}/>
              </small>
            }
          </div>
          if is_agency {
            <span
              class="badge phase"
              class.needs_yes={policy.wait is :needs_yes}
              class.counting_down={policy.wait is :silence(_)}
            >
              {wait_text(policy.wait)}
            </span>
          } else {
            <PolicyForm client_id={client_id} policy={policy}/>
          }
        </li>
      }
    </ul>
  </section>
}

view PolicyForm(client_id: Text, policy: ListedPolicy) {
  var draft = Draft.of(policy.wait)
  live kinds = policy.kind.plural

  fn suggest_days() {
    if @draft.silence.is_on() and @draft.silence.value() is none {
      @draft.silence.set(suggested_days)
    }
  }

  <form
    class="row"
    edits={edit @draft}
    key={policy.kind}
    on.submit={
      await Server.policies.change(client_id, policy.kind, form)
      toasts.show("Your rule for {@kinds.lower_ascii()} is saved.", kind: :success)
    }
  >
    <select aria-label="Rule for {@kinds}" value={edit @draft} on.change={suggest_days()}>
      <option value="needs_yes">"Always need a yes"</option>
      <option value="silence">"Silence is a yes after"</option>
    </select>
    if @draft.silence.is_on() {
      <label class="input days">
        <input
          aria-label="Days for {@kinds}"
          inputmode="numeric"
          value={edit @draft.silence}
          required
        />
        if @draft.silence.value() == 1 { "day" } else { "days" }
      </label>
    }
    if @draft.value() != policy.wait {
      <button class="primary" aria-label="Save {@kinds}">"Save"</button>
    }
  </form>
}
