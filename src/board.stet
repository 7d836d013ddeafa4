// The ranked list of ideas.
import server/backend { User }
import ./cards { Card, card }
import ./ranking { Tally }
import ./state { State }

pub data Row { rank: Int, card: Card }
pub data Listing { rows: List<Row> }

export query list(user: User, db: State) -> Listing {
  active = db.ideas.all().keys().filter(id => db.idea(id).status.is_active)
  tallies = active.map(id => Tally { id, votes: db.votes_on(id) })
  rows = ranking.most_votes_first(tallies)
    .map(tally => Row { rank: ranking.rank(tallies, tally.votes), card: card(db, user, tally.id) })

  Listing { rows }
}
