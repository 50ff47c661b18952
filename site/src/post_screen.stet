// One post: what it says, where it stands, and what has happened to it.
import icons { Icon }
import widgets/dialog
import widgets/toasts
import ../../src/account
import ../../src/posts { PostDetails }
import ./agency_actions { AgencyActions }
import ./client_actions { ClientActions }
import ./labels { KindIcon, day_text, moment_text }
import ./layout { Shell }
import ./preview { Preview }
import ./status { PhaseBadge, is_open, phase_of }
import ./timeline { Timeline }
import ./verdict { Verdict }

view PostScreen(id: Text) at "/posts/{id}" in Shell {
  live me = await Server.account.me()
  live details = await Server.posts.one(id)

  <title>{@details.card.content.title}</title>
  <main class="flow"><PostPanel details={@details} is_agency={@me.is_agency}/></main>
}

// The same, over the calendar.
pub view PostSheet(id: Text, is_agency: Bool, on.close) {
  live details = Server.posts.one(id)

  <dialog.Sheet side={:right} class="post-sheet" aria-label="Post" on.close={on.close()}>
    <button class="ghost icon close" aria-label="Close" on.click={on.close()}>
      <Icon name={icons.x}/>
    </button>
    if @details is some(found) {
      <PostPanel details={found} is_agency={is_agency}/>
    } else if @details.failure is some(error) {
      <p>{error.message}</p>
    }
  </dialog.Sheet>
}

view PostPanel(details: PostDetails, is_agency: Bool) {
  live card = details.card
  live shown = @card.content

  <div class="post">
    <hgroup>
      <h1>{@shown.title}</h1>
      <p class="standing {phase_of(@card).name}">
        <PhaseBadge phase={phase_of(@card)}/>
        if @card.status is :counting_down(deadline) {
          <span>"Counts as approved from " <strong>{moment_text(deadline)}</strong></span>
        }
      </p>
      <p>
        <KindIcon kind={@shown.kind}/>
        "{@shown.kind.label} · Version {@card.stamp.version}, by {@card.written.name}"
      </p>
    </hgroup>
    <div class="stack words">
      <Preview
        client={@card.client}
        caption="{@shown.channel.label} · {day_text(@shown.day)}"
        body={@shown.body}
        pictures={@shown.pictures}
        download_name={if is_agency { some(@shown.title) } else { none }}
      >
        if is_agency and @card.status is :cleared(_) { <CopyButton text={@shown.body}/> }
      </Preview>
      <Verdict card={@card}>
        if is_open(@card) {
          if is_agency {
            <AgencyActions card={@card}/>
          } else {
            <ClientActions card={@card} key={@card.id}/>
          }
        }
      </Verdict>
    </div>
    <div class="stack history">
      <h2>"History"</h2>
      <CommentForm id={@card.id}/>
      <Timeline client_id={@card.client_id} entries={details.history}/>
    </div>
  </div>
}

// Publishing is done by hand, so this gives the agency exactly the words that were cleared.
view CopyButton(text: Str) {
  action copy_text() {
    restart if running

    if await Clipboard.write(text) {
      toasts.show("Copied.")
    } else {
      toasts.show("Your browser wouldn't copy that.", kind: :error)
    }
  }

  <button class="small" on.click={copy_text()}><Icon name={icons.copy_icon}/>"Copy text"</button>
}

view CommentForm(id: Text) {
  <form
    on.submit={
      await Server.posts.comment(id, form)
      form.reset()
    }
  >
    <div>
      <textarea
        name="text"
        aria-label="Comment"
        placeholder="Ask a question, or leave a note"
        required
      ></textarea>
    </div>
    <div class="row">
      <small class="muted">"A comment doesn't stop a post."</small>
      <button class="small end">"Add comment"</button>
    </div>
  </form>
}
