// The agency's buttons for a post that's still open.
import calls
import icons { Icon }
import widgets/dialog
import widgets/toasts
import ../../src/cards { Card }
import ../../src/publishing
import ../../src/waits

pub view AgencyActions(card: Card) {
  live decision = calls.deciding_on(card.stamp)

  action require_yes() {
    skip if running

    detail = "Silence will no longer clear this post, and that can't be undone."
    if await dialog.confirm(
      "Wait for a yes from {card.client}?",
      detail,
      accept: "Wait for a yes",
    ) {
      await Server.waits.require_yes(card.id)
    }
  }

  action withdraw() {
    skip if running

    detail = "It stays in the record, and can't be sent again."
    if await dialog.confirm(
      "Withdraw this post?",
      detail,
      accept: "Withdraw it",
      is_destructive: true,
    ) {
      await Server.publishing.withdraw(@decision.seen)
    }
  }

  <div class="row actions">
    if card.status is :cleared(_) { <PublishButton card={card} class="primary"/> }
    <a class="button" href="/posts/{card.id}/edit"><Icon name={icons.pencil}/>"Edit"</a>
    if card.status is :counting_down(_) | :cleared(:silence(_, _)) {
      <button class="ghost" on.click={require_yes()}>"Ask for a yes"</button>
    }
    <button class="ghost" on.click={withdraw()}>"Withdraw"</button>
  </div>
}

pub view PublishButton(card: Card, ...button) {
  live decision = calls.deciding_on(card.stamp)

  action publish() {
    skip if running

    title = "Mark “{card.content.title}” as published?"
    detail = "{card.client} can no longer object after this, and it can't be undone."
    if await dialog.confirm(title, detail, accept: "It's published") {
      await Server.publishing.mark_published(@decision.seen)
      toasts.show("Marked as published.", kind: :success)
    }
  }

  <button aria-label="Mark published: {card.content.title}" on.click={publish()} ...>
    <Icon name={icons.send}/>
    "Mark published"
  </button>
}
