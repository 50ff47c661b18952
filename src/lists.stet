// The lists of posts that the screens draw. Each has all that the user may see, by planned day.
import time { YearMonth }
import server/backend { Now, User }
import ../share/month_grid
import ./access
import ./cards { Card }
import ./state { State }

// With no month, this covers the current one in every time zone, since the reader's isn't known.
export query calendar(user: User, now: Now, db: State, month: YearMonth?) -> List<Card> {
  (first, _) = month_grid.bounds(month else time.date(now - 24h).year_month())
  (_, last) = month_grid.bounds(month else time.date(now + 24h).year_month())
  sent = access.posts_between(db, user, first, last).map(row => Card.of(db, row, now))
  by_day(sent + draft_cards(db, user).filter(card => first <= card.content.day <= last))
}

// Everything that's neither published nor withdrawn, whenever it's planned for.
export query in_progress(user: User, now: Now, db: State) -> List<Card> {
  by_day(access.open_posts(db, user).map(row => Card.of(db, row, now)) + draft_cards(db, user))
}

pub data Record { year: Int, cards: List<Card> }

// The published and withdrawn posts that were planned for a year, latest first.
export query record(user: User, now: Now, db: State, year: time.Year?) -> Record {
  chosen = year else time.date(now).year
  first = YearMonth { year: chosen, month: 1 }.first_day()
  last = YearMonth { year: chosen, month: 12 }.last_day()
  closed = access.posts_between(db, user, first, last).filter(row => row.post.stage is not :open)
  Record { year: chosen, cards: by_day(closed.map(row => Card.of(db, row, now))).reversed() }
}

fn draft_cards(db: State, user: User) -> List<Card> {
  access.drafts(db, user).map(((id, draft)) => Card.of_draft(db, id, draft))
}

fn by_day(cards: [Card]) -> List<Card> { cards.sorted_by(card => (card.content.day, card.id[..])) }
