// What a person has been told about the ideas that they follow.
import server/backend { User }
import ../share/status { Status }
import ./history { Link }
import ./rows { Update }
import ./state { State }

pub type News =
  | marked(status: Status, message: Text, votes_back: Int)
  | merged(into: Link, status: Status)
  | separated(status: Status)

// The titles and statuses are as they were just after the decision, whose id this has.
pub data ShownUpdate { key id: Text, at: Moment, idea: Link, news: News, is_read: Bool }

pub data Inbox { updates: List<ShownUpdate>, page: Size, page_count: Size }

const page_size = 50

// The pages go from newest to oldest. A number that's out of range gives the nearest page.
export query list(user: User, db: State, page: Int = 1) -> Inbox {
  page_count = max(1, db.own_update_count(user).ceil_div(page_size))
  shown_page = page.clamp(1, page_count)
  latest = db.own_latest_updates(user, shown_page * page_size)
  updates = latest[(shown_page - 1) * page_size..].map(((id, update)) => shown(db, id, update))
  Inbox { updates, page: shown_page, page_count }
}

pub fn shown(db: State, id: Str, update: Update) -> ShownUpdate {
  decision = db.decisions.get(id) else panic("an update is saved with its decision")
  snapshot = decision.snapshot else panic("older decisions made no updates")
  ShownUpdate {
    id,
    at: decision.at,
    idea: Link { id: decision.idea_id, title: snapshot.title },
    news: match decision.ruling {
      :marked(status, message) => :marked(status, message, update.votes_back)
      :merged(into) => :merged(Link { id: into, title: snapshot.home_title }, snapshot.status)
      :separated(_) => :separated(snapshot.status)
    },
    is_read: update.is_read,
  }
}
