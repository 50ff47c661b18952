// The buttons with which a client answers.
import calls
import icons { Icon }
import widgets/dialog
import ../../src/answers
import ../../src/cards { Card }

pub view ClientActions(card: Card) {
  live decision = calls.deciding_on(card.stamp)
  var is_objecting = false

  action approve() {
    skip if running

    if card.status is :objected(objections) {
      title = "Lift {objections.size.with_noun("objection", "objections")}?"
      detail = "The agency will be free to publish this post as it reads now."
      if not await dialog.confirm(title, detail, accept: "Lift and approve") { return }
    }

    await Server.answers.approve(@decision.seen)
  }

  if @is_objecting {
    <ObjectionForm card={card} on.close={@is_objecting = false}/>
  } else {
    <div class="row actions">
      // If an edit added this button, and didn't just show it, its first press wouldn't be stopped.
      <button class="primary" hidden={card.status is :cleared(:yes(_))} on.click={approve()}>
        <Icon name={icons.check}/>"Approve"
      </button>
      <button on.click={@is_objecting = true}>
        <Icon name={icons.hand}/>
        if card.status is :objected(_) { "Add an objection" } else { "Object" }
      </button>
    </div>
  }
}

view ObjectionForm(card: Card, on.close) {
  // The agency may edit the post while they type, and their words are about the one that they read.
  var version = card.stamp.version

  <form
    class="actions"
    on.submit={
      await Server.answers.object(card.id, @version, form)
      on.close()
    }
  >
    <label>"What should change?" <textarea name="reason" required autofocus></textarea></label>
    <footer>
      <button class="danger">"Send objection"</button>
      <button type="button" on.click={on.close()}>"Cancel"</button>
    </footer>
  </form>
}
