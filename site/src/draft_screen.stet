// A draft, which the agency can change, send or delete.
import calls
import editing { Draft }
import router
import widgets/dialog
import widgets/toasts
import ../../src/drafts
import ./composer { Composer }
import ./layout { Shell }
import ./save_or_send { SaveOrSend }

view DraftScreen(id: Text) at "/drafts/{id}" in Shell {
  live card = await Server.drafts.one(id)
  live decision = calls.deciding_on(@card.content)
  var draft = Draft.of(@card.content)
  var is_sending = false

  action delete() {
    skip if running

    if await dialog.confirm("Delete this draft?", accept: "Delete it", is_destructive: true) {
      await Server.drafts.delete(id, @decision.seen)
      router.replace("/")
    }
  }

  <title>"Draft"</title>
  <main class="flow">
    <hgroup>
      <h1>"Draft for {@card.client}"</h1>
      <p>"Only the agency can see this. The waiting period begins when it's sent."</p>
    </hgroup>
    <form
      edits={edit @draft}
      key={id}
      on.submit={
        if @is_sending {
          await Server.drafts.send(id, form)
          router.replace("/posts/{id}")
        } else {
          await Server.drafts.save(id, form)
          toasts.show("Draft saved.")
        }
      }
    >
      <Composer draft={edit @draft} client_id={@card.client_id} client={@card.client}>
        <SaveOrSend client={@card.client} is_sending={edit @is_sending}>
          <button type="button" class="ghost end" on.click={delete()}>"Delete"</button>
        </SaveOrSend>
      </Composer>
    </form>
  </main>
}
