// An idea as every list shows it.
import calls { Seen }
import server/backend { User }
import ../share/direction { isolated }
import ../share/status { Status }
import ./nesting { takes_votes }
import ./state { State }

pub data Card {
  key id: Int,
  title: Text,
  details: Text,
  author: Text,
  posted_at: Moment,
  status: Status,
  merged_count: Int,
  comment_count: Int,
  votes: Int,  // For an idea that isn't active, these are the votes that it gave back.
  my_votes: Int,
  version: Version,
}

// What a decision about an idea depends on. Votes and comments don't change it.
pub data Version { id: Int, revision: Int, status: Status, family: List<Int> }

pub fn version(db: State, id: Int) -> Version {
  Version { id, revision: db.idea(id).revision, status: db.status_of(id), family: db.family_of(id) }
}

pub fn card(db: State, user: User, id: Int) -> Card {
  claim if succeeds {
    result.id == id and result.status.is_active == takes_votes(db.ideas, id)
  }

  claim if succeeds and db.is_valid() and result.status.is_active {
    result.votes == db.votes_toward(id)
  }

  (idea, family, status) = (db.idea(id), db.family_of(id), db.status_of(id))
  Card {
    id,
    title: idea.wording.title,
    details: idea.wording.details,
    author: db.name_of(idea.author_id),
    posted_at: idea.posted_at,
    status,
    merged_count: family.size - 1,
    comment_count: family.sum(member => db.comments.count_by(it => it.idea, member)),
    votes: if status.is_active { db.combined_votes(id) } else { db.returned_votes(id) },
    my_votes: db.own_votes_on(user, id),
    version: version(db, id),
  }
}

// Returns the id of the idea that a decision is about, or refuses if the idea has changed since.
pub fn unchanged_id(db: State, seen: Seen<Version>) -> Int {
  id = seen.value.id
  title = isolated(db.idea(id).wording.title)
  message = "“{title}” has changed since you saw it. Check it, and try again."
  seen.check_unchanged(version(db, id), message)
  id
}
