// Who can answer for a client. The agency manages them here, and the client sees the same list.
import avatar { Avatar }
import locale
import widgets/dialog
import widgets/toasts
import ../../src/reviewers { ListedReviewer }
import ./layout { Field }

pub view ReviewersSection(client_id: Text, listed: List<ListedReviewer>, is_agency: Bool) {
  <section class="stack reviewers">
    <hgroup>
      <h2>"Reviewers"</h2>
      <p>"Any of these people can approve, object and change the rules."</p>
    </hgroup>
    if listed.is_empty() {
      <p class="empty">"Posts can be sent once a reviewer has accepted an invitation."</p>
    } else {
      <ul class="list">
        for reviewer in listed { <ReviewerRow reviewer={reviewer} is_agency={is_agency}/> }
      </ul>
    }
    if is_agency { <InviteForm client_id={client_id}/> }
  </section>
}

view ReviewerRow(reviewer: ListedReviewer, is_agency: Bool) {
  action disable() {
    skip if running

    detail = "They'll be signed out, and can't answer for this client any more."
    if await dialog.confirm(
      "Disable {reviewer.name}?",
      detail,
      accept: "Disable",
      is_destructive: true,
    ) {
      await Server.reviewers.set_disabled(reviewer.id, true)
    }
  }

  <li>
    <Avatar name={reviewer.name}/>
    <div>
      {reviewer.name}
      <small>{reviewer.email}</small>
      <small>"Invited by {reviewer.invited_by} on {locale.moment_date(reviewer.invited_at)}"</small>
    </div>
    if reviewer.standing is :invited { <span class="badge warning">"Invited"</span> }
    if reviewer.standing is :disabled { <span class="badge">"Disabled"</span> }
    if is_agency and reviewer.standing is :disabled {
      <button
        class="ghost small"
        aria-label="Enable {reviewer.name}"
        on.click={await Server.reviewers.set_disabled(reviewer.id, false)}
      >
        "Enable"
      </button>
    } else if is_agency {
      <button class="ghost small" aria-label="Disable {reviewer.name}" on.click={disable()}>
        "Disable"
      </button>
    }
  </li>
}

view InviteForm(client_id: Text) {
  <form
    class="card"
    on.submit={
      await Server.reviewers.invite(client_id, form)
      form.reset()
      toasts.show("The invitation is on its way.", kind: :success)
    }
  >
    <Field label="Their name" name="name" required autocomplete="off"/>
    <Field label="Their email" name="email" type="email" required autocomplete="off"/>
    <button class="primary">"Invite reviewer"</button>
  </form>
}
