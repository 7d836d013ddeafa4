// An idea as every list shows it.
import server/backend { User }
import ../share/status { Status }
import ./state { State }

pub data Card {
  key id: Int,
  title: Text,
  details: Text,
  author: Text,
  posted_at: Moment,
  status: Status,
  votes: Int,  // For an idea that isn't active, these are the votes that it gave back.
  my_votes: Int,
  version: Version,
}

// What a decision about an idea depends on. Votes and comments don't change it.
pub data Version { id: Int, revision: Int }

pub fn version(db: State, id: Int) -> Version { Version { id, revision: db.idea(id).revision } }

pub fn card(db: State, user: User, id: Int) -> Card {
  idea = db.idea(id)
  Card {
    id,
    title: idea.wording.title,
    details: idea.wording.details,
    author: db.name_of(idea.author_id),
    posted_at: idea.posted_at,
    status: idea.status,
    votes: if idea.status.is_active { db.votes_on(id) } else { idea.final_votes },
    my_votes: db.own_votes_on(user, id),
    version: version(db, id),
  }
}
