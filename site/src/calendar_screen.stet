// The first screen: a month of posts, and those that are waiting for whoever is looking.
import icons { Icon }
import locale
import router
import time { YearMonth }
import ../../src/account
import ../../src/cards { Card }
import ../../src/clients
import ../../src/lists
import ./clock
import ./first_steps { AgencyFirstStep, ClientFirstStep }
import ./inbox { Inbox }
import ./layout { Shell }
import ./month { Month }
import ./post_screen { PostSheet }

// `client` narrows the agency's calendar to one client, and `post` is the post that's open over it.
view CalendarScreen(
  month: YearMonth? = none,
  edit client: Text = "",
  post: Text? = none,
) at "/" in Shell {
  live me = await Server.account.me()
  live choices = await Server.clients.list()
  live planned = await Server.lists.calendar(month)
  live in_progress = await Server.lists.in_progress()
  live shown = month else clock.today.year_month()

  fn open(card: Card) {
    if card.status is :draft { return router.push("/drafts/{card.id}") }
    router.step("/?month={@shown}&client={@client}&post={card.id}")
  }

  <title>"Calendar"</title>
  <main class="calendar">
    <header>
      <MonthPicker month={@shown} client={@client}/>
      if @me.is_agency {
        <div class="row tools">
          <select aria-label="Client" value={edit @client}>
            <option value="">"All clients"</option>
            for choice in @choices { <option value={choice.id}>{choice.name}</option> }
          </select>
          <a class="button primary" href="/new?client={@client}">
            <Icon name={icons.plus}/>"New post"
          </a>
        </div>
      } else if @choices.first() is some(own) {
        <p class="muted">"The calendar of {own.name}"</p>
      }
      if @me.is_agency and @choices.is_empty() { <AgencyFirstStep/> }
      if @me.client_id is some(id) { <ClientFirstStep client_id={id}/> }
    </header>
    <Inbox
      cards={of_client(@in_progress, @client)}
      is_agency={@me.is_agency}
      on.open={open(value)}
    />
    <Month month={@shown} planned={of_client(@planned, @client)} on.open={open(value)}>
      view corner(day) {
        if @me.is_agency and day >= clock.today {
          <a href="/new?client={@client}&day={day}" aria-label="New post on {locale.date(day)}">
            <Icon name={icons.plus}/>
          </a>
        }
      }
    </Month>
  </main>
  if post is some(id) {
    <PostSheet
      key={id}
      id={id}
      is_agency={@me.is_agency}
      on.close={router.return_to("/?month={@shown}&client={@client}")}
    />
  }
}

fn of_client(cards: [Card], client_id: Str) -> List<Card> {
  cards.filter(card => client_id.is_empty() or card.client_id == client_id)
}

view MonthPicker(month: YearMonth, client: Str) {
  <div class="row">
    <h1>{locale.date(month.first_day(), :month_and_year)}</h1>
    <nav aria-label="Months">
      <a
        class="button ghost icon"
        aria-label="Previous month"
        href="/?month={month.plus_months(-1) else month}&client={client}"
      >
        <Icon name={icons.chevron_left}/>
      </a>
      <a class="button ghost" href="/?client={client}">"Today"</a>
      <a
        class="button ghost icon"
        aria-label="Next month"
        href="/?month={month.plus_months(1) else month}&client={client}"
      >
        <Icon name={icons.chevron_right}/>
      </a>
    </nav>
  </div>
}
