// An idea as every list shows it.
import server/backend { User }
import ./state { State }

pub data Card {
  key id: Int,
  title: Text,
  details: Text,
  author: Text,
  posted_at: Moment,
  votes: Int,
  my_votes: Int,
}

pub fn card(db: State, user: User, id: Int) -> Card {
  idea = db.idea(id)
  Card {
    id,
    title: idea.wording.title,
    details: idea.wording.details,
    author: db.name_of(idea.author_id),
    posted_at: idea.posted_at,
    votes: db.votes_on(id),
    my_votes: db.own_votes_on(user, id),
  }
}
