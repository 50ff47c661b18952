// One post: what it says, where it stands, and what has happened to it.
import ../../src/posts { PostDetails }
import ./labels { KindIcon, day_text }
import ./layout { Shell }
import ./preview { Preview }
import ./timeline { Timeline }
import ./verdict { Verdict }

view PostScreen(id: Text) at "/posts/{id}" in Shell {
  live details = await Server.posts.one(id)

  <title>{@details.card.content.title}</title>
  <main class="flow"><PostPanel details={@details}/></main>
}

view PostPanel(details: PostDetails) {
  live card = details.card
  live shown = @card.content

  <div class="post">
    <hgroup>
      <h1>{@shown.title}</h1>
      <p>
        <KindIcon kind={@shown.kind}/>
        "{@shown.kind.label} · Version {@card.stamp.version}, by {@card.written.name}"
      </p>
    </hgroup>
    <div class="stack words">
      <Preview
        client={@card.client}
        caption="{@shown.channel.label} · {day_text(@shown.day)}"
        body={@shown.body}
      />
      <Verdict card={@card}/>
    </div>
    <div class="stack history">
      <h2>"History"</h2>
      <Timeline entries={details.history}/>
    </div>
  </div>
}
