// What a person has been told about the ideas that they follow.
import server/backend { Tx, User }
import ../share/status { Status }
import ./history { Link }
import ./paging { Page, nearest_page }
import ./rows { Update }
import ./state { State }

pub type News =
  | marked(status: Status, message: Text, votes_back: Int)
  | merged(into: Link, status: Status)
  | separated(status: Status)

// The titles and statuses are as they were just after the decision, whose id this has.
pub data ShownUpdate { key id: Text, at: Moment, idea: Link, news: News, is_read: Bool }

// `newest_unread` is an update's id, and may be on another page.
pub data Inbox { updates: List<ShownUpdate>, page: Size, page_count: Size, newest_unread: Text? }

const page_size = 50

// The pages go from newest to oldest.
export query list(user: User, db: State, page: Int = 1) -> Inbox {
  Page { number, page_count, start, end } = nearest_page(page, db.own_update_count(user), page_size)
  updates = db.own_latest_updates(user, end)[start..].map(((id, update)) => shown(db, id, update))
  Inbox { updates, page: number, page_count, newest_unread: db.own_newest_unread(user) }
}

pub fn shown(db: State, id: Str, update: Update) -> ShownUpdate {
  decision = db.decisions.get(id) else panic("an update is saved with its decision")
  snapshot = decision.snapshot else panic("older decisions made no updates")
  ShownUpdate {
    id,
    at: decision.at,
    idea: Link { id: decision.idea_id, title: snapshot.title },
    news: match decision.ruling {
      :marked(status, message) => :marked(status, message, update.votes_back)
      :merged(into) => :merged(Link { id: into, title: snapshot.home_title }, snapshot.status)
      :separated(_) => :separated(snapshot.status)
    },
    is_read: update.is_read,
  }
}

export query unread_count(user: User, db: State) -> Int { db.own_unread_count(user) }

export mutation mark_read(_: User, edit db: State, edit tx: Tx, id: Text) { db.mark_read(tx, id) }

// `newest` is the newest unread update that the screen knew of.
export mutation mark_all_read(_: User, edit db: State, edit tx: Tx, newest: Text) {
  db.mark_read_through(tx, newest)
}

export query is_mail_on(user: User, db: State) -> Bool { db.wants_mail(user) }

export mutation set_mail(_: User, edit db: State, edit tx: Tx, is_on: Bool) {
  db.set_mail(tx, is_on)
}
