// The lists of posts that the screens draw. Each has all that the user may see, by planned day.
import time { YearMonth }
import server/backend { Now, User }
import ../share/month_grid
import ./access
import ./cards { Card }
import ./state { PostRow, State }

// With no month, this covers the current one in every time zone, since the reader's isn't known.
export query calendar(user: User, now: Now, db: State, month: YearMonth?) -> List<Card> {
  claim if succeeds {
    every card in result { card.is_true_draft(db, user) or card.is_true(db, now) }
  }

  claim if succeeds and access.is_agency(user) {
    every id: Text {
      if state.inside(db.drafts.row(id)) is some(draft)
          and is_drawn(draft.content.day, month, now) {
        any card in result { card.id == id and card.is_true_draft(db, user) }
      }
    }
  }

  (first, _) = month_grid.bounds(month else time.date(now - 24h).year_month())
  (_, last) = month_grid.bounds(month else time.date(now + 24h).year_month())
  sent = cards_of(db, access.posts_between(db, user, first, last), now)
  by_day(sent + draft_cards(db, user).filter(card => first <= card.content.day <= last))
}

// Whether the page may draw this day, when it asks for this month.
spec fn is_drawn(day: time.Date, month: YearMonth?, now: Moment) -> Bool {
  earliest = month else time.date(now - 24h).year_month()
  latest = month else time.date(now + 24h).year_month()
  month_grid.bounds(earliest).0 <= day <= month_grid.bounds(latest).1
}

// Everything that's neither published nor withdrawn, whenever it's planned for.
export query in_progress(user: User, now: Now, db: State) -> List<Card> {
  // The agency misses no post that's cleared, and a client none that silence will clear.
  claim if succeeds {
    every id: Text {
      if db.open_for(id) is some(client_id) and access.sees_client(db, user, client_id) {
        any card in result { card.id == id and card.is_true(db, now) }
      }
    }
  }

  claim if succeeds {
    every card in result { card.is_true_draft(db, user) or card.is_true(db, now) }
  }

  claim if succeeds and access.is_agency(user) {
    every id: Text {
      if db.drafts.has(id) {
        any card in result { card.id == id and card.is_true_draft(db, user) }
      }
    }
  }

  by_day(cards_of(db, access.open_posts(db, user), now) + draft_cards(db, user))
}

pub data Record { year: Int, cards: List<Card> }

// The published and withdrawn posts that were planned for a year, latest first.
export query record(user: User, now: Now, db: State, year: time.Year?) -> Record {
  claim if succeeds {
    every card in result.cards { card.is_true(db, now) }
  }

  chosen = year else time.date(now).year
  first = YearMonth { year: chosen, month: 1 }.first_day()
  last = YearMonth { year: chosen, month: 12 }.last_day()
  closed = access.posts_between(db, user, first, last).filter(row => row.post.stage is not :open)
  Record { year: chosen, cards: by_day(cards_of(db, closed, now)).reversed() }
}

fn cards_of(db: State, rows: [PostRow], now: Moment) -> List<Card> {
  proved require every row in rows { db.has_saved(row) }
  claim every card in result { card.is_true(db, now) }
  claim every row in rows {
    any card in result { card.id == row.id }
  }

  rows.map(row => Card.of(db, row, now))
}

fn draft_cards(db: State, user: User) -> List<Card> {
  claim if succeeds {
    every card in result { card.is_true_draft(db, user) }
  }

  claim if succeeds and access.is_agency(user) {
    every id: Text {
      if db.drafts.has(id) {
        any card in result { card.id == id }
      }
    }
  }

  access.drafts(db, user).map(((id, draft)) => Card.of_draft(db, id, draft))
}

fn by_day(cards: [Card]) -> List<Card> { cards.sorted_by(card => (card.content.day, card.id[..])) }
