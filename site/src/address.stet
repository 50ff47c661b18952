// The agency chooses each reviewer's name, so only their address shows which of them signed.
import ../../src/account { Byline }
import ../../src/reviewers { ListedReviewer }

pub view Address(by: Byline, people: List<ListedReviewer>) {
  if people.first_where(it => it.id == by.user_id) is some(reviewer) {
    " · " <span class="address">{reviewer.email}</span>
  }
}
