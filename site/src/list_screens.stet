// The posts that are in progress, and the record of those that are done with.
import icons { Icon }
import time
import ../../src/account
import ../../src/lists
import ./layout { Shell }
import ./post_table { PostTable }
import ./status { Phase, PhaseIcon, phase_of }

const sent_phases: List<Phase> = [:cleared, :counting_down, :needs_yes, :objected]

view InProgressScreen() at "/posts" in Shell {
  live me = await Server.account.me()
  live cards = await Server.lists.in_progress()
  live phases: List<Phase> = if @me.is_agency { sent_phases + [Phase.draft] } else { sent_phases }

  <title>"Posts"</title>
  <main class="flow roomy">
    <header>
      <hgroup>
        <h1>"Posts"</h1>
        <p>"What's cleared, on what grounds and from when, and what's still waiting."</p>
      </hgroup>
      if @me.is_agency {
        <a class="button primary" href="/new"><Icon name={icons.plus}/>"New post"</a>
      }
    </header>
    <dl class="stats">
      for phase in @phases {
        <div class={phase.name}>
          <dt><PhaseIcon phase={phase}/>{phase.label}</dt>
          <dd>"{@cards.count(card => phase_of(card) == phase)}"</dd>
        </div>
      }
    </dl>
    <PostTable
      cards={@cards}
      phases={@phases}
      is_agency={@me.is_agency}
      empty="No posts are in progress."
    />
  </main>
}

view RecordScreen(year: time.Year? = none) at "/record" in Shell {
  live me = await Server.account.me()
  live record = await Server.lists.record(year)

  <title>"Record"</title>
  <main class="flow roomy">
    <header>
      <hgroup>
        <h1>"Record of {@record.year}"</h1>
        <p>"Every post that was published or withdrawn, and the grounds that it went out on."</p>
      </hgroup>
      <nav class="row" aria-label="Years">
        <a class="button ghost" href="/record?year={@record.year - 1}">
          <Icon name={icons.chevron_left}/>"{@record.year - 1}"
        </a>
        <a class="button ghost" href="/record?year={@record.year + 1}">
          "{@record.year + 1}"<Icon name={icons.chevron_right}/>
        </a>
      </nav>
    </header>
    <PostTable
      cards={@record.cards}
      phases={[:published, :withdrawn]}
      is_agency={@me.is_agency}
      empty="Nothing that was planned for this year has been published."
    />
  </main>
}
