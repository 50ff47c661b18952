// Writing a post, and editing one that has been sent.
import avatar { Avatar }
import editing { Draft }
import router
import time
import ../../share/content { Content }
import ../../src/clients { ListedClient }
import ../../src/drafts
import ../../src/writing
import ./composer { Composer }
import ./layout { Shell }
import ./save_or_send { SaveOrSend }

view NewPostScreen(edit client: Text = "", day: time.Date? = none) at "/new" in Shell {
  live choices = await Server.clients.all()

  <title>"New post"</title>
  <main class="flow">
    if @choices.first_where(it => it.id == @client) is some(chosen) {
      <header>
        <h1>"New post"</h1>
        <select aria-label="Client" value={chosen.id} on.change={@client = value}>
          for choice in @choices { <option value={choice.id}>"For {choice.name}"</option> }
        </select>
      </header>
      // Unsaved typing is stored under this key too, so without it a tab that's open across a
      // release wouldn't get its fields back.
      <NewPostForm key={1} client={chosen} day={day}/>
    } else {
      // There's no default, since a post that goes to the wrong client can't be taken back.
      <h1>"Who is this post for?"</h1>
      if @choices.is_empty() { <p><a href="/clients">"Add a client first."</a></p> }
      <div class="choices">
        for choice in @choices {
          <button aria-label={choice.name} on.click={@client = choice.id}>
            <Avatar name={choice.name}/>{choice.name}
          </button>
        }
      </div>
    }
  </main>
}

view NewPostForm(client: ListedClient, day: time.Date?) {
  var is_sending = false
  var draft = Draft<Content>.blank().preset((edit blank) => {
    blank.channel.set(:instagram)
    if day is some(planned) { blank.day.set(planned) }
  })

  // A new post has no id to be its key. With a fixed one, what's typed stays when the client is
  // changed, and comes back after a reload.
  <form
    edits={edit @draft}
    key={1}
    on.submit={
      if @is_sending {
        id = await Server.writing.send(client.id, form)
        router.replace("/posts/{id}")
      } else {
        id = await Server.drafts.add(client.id, form)
        router.replace("/drafts/{id}")
      }
    }
  >
    <Composer draft={edit @draft} client_id={client.id} client={client.name}>
      <SaveOrSend client={client.name} is_sending={edit @is_sending}/>
    </Composer>
  </form>
}

view EditPostScreen(id: Text) at "/posts/{id}/edit" in Shell {
  live card = await Server.writing.editable(id)
  live is_objected = @card.status is :objected(_)
  var draft = Draft.of(@card.content)

  <title>"Edit post"</title>
  <main class="flow">
    <hgroup>
      <h1>"Edit post"</h1>
      <p>"Any change cancels the post's approval, and restarts its waiting period."</p>
    </hgroup>
    if @card.status is :objected(objections) {
      for objection in objections {
        <p class="alert danger typed">"{objection.raised.name} objected: {objection.reason}"</p>
      }
    }
    <form
      edits={edit @draft}
      key={id}
      on.submit={
        await Server.writing.revise(id, form)
        router.push("/posts/{id}")
      }
    >
      <Composer
        draft={edit @draft}
        client_id={@card.client_id}
        client={@card.client}
        post_id={id}
        at_least={if @is_objected { :needs_yes } else { @card.wait }}
      >
        <div class="row">
          <button class="primary">"Send new version"</button>
          <button type="button" on.click={router.push("/posts/{id}")}>"Cancel"</button>
        </div>
      </Composer>
    </form>
  </main>
}
