// The ranked list of ideas.
import server/backend { User }
import ./cards { Card, card }
import ./ranking { Tally }
import ./state { State }

pub data Row { rank: Int, card: Card }
pub data Listing { rows: List<Row> }

export query list(user: User, db: State) -> Listing {
  active = db.ideas.all().keys().filter(id => db.home_of(id) == id and db.status_of(id).is_active)
  tallies = active.map(id => Tally { id, votes: db.combined_votes(id) })
  rows = ranking.most_votes_first(tallies)
    .map(tally => Row { rank: ranking.rank(tallies, tally.votes), card: card(db, user, tally.id) })

  Listing { rows }
}
