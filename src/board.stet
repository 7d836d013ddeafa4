// The lists of ideas on the first screen.
import server/backend { User }
import ../share/shelf { PageOfIds, Shelf, page_size }
import ../share/status { Status }
import ./cards { Card, card }
import ./nesting { is_on_board }
import ./paging { Page, nearest_page }
import ./ranking { Tally }
import ./search
import ./state { State }

// `rank` is the idea's place among all the open and planned ideas, whichever list it's shown in.
pub data Row { rank: Int?, card: Card }

pub data Listing { rows: List<Row>, total: Size, page: Size, page_count: Size }

export query list(
  user: User,
  db: State,
  shelf: Shelf = :top,
  words: Text = "",
  page: Int = 1,
) -> Listing {
  tallies = active_tallies(db)
  var ids = ids_on(db, shelf, tallies)
  if not words.is_blank() {
    found = search.matching(db, words)
    ids.retain(id => found.has(id))
  }

  Page { number, page_count, start, end } = nearest_page(page, ids.size, page_size)
  rows = ids[start..end].map(id => ranked(card(db, user, id), tallies))
  Listing { rows, total: ids.size, page: number, page_count }
}

export query rows_of(user: User, db: State, ids: PageOfIds) -> List<Row> {
  if ids.is_empty() { return [] }  // Most calls are like this, and needn't rank the board.
  tallies = active_tallies(db)
  ids.map(id => ranked(card(db, user, id), tallies))
}

fn ranked(shown: Card, tallies: [Tally]) -> Row {
  rank = if shown.status.is_active { some(ranking.rank(tallies, shown.votes)) } else { none }
  Row { rank, card: shown }
}

fn active_tallies(db: State) -> List<Tally> {
  claim every id: Int {
    result.any(tally => tally.id == id) == is_on_board(db.ideas, id)
  }

  claim if db.is_valid() {
    every tally in result { tally.votes == db.votes_toward(tally.id) }
  }

  claim every i in 1..result.size { result[i - 1].votes >= result[i].votes }

  ranking.most_votes_first(db.active_ideas().map(id => Tally { id, votes: db.combined_votes(id) }))
}

fn ids_on(db: State, shelf: Shelf, tallies: [Tally]) -> List<Int> {
  active = tallies.map(tally => tally.id)
  match shelf {
    :top => active
    :newest => active.sorted().reversed()
    :planned => active.filter(id => db.status_of(id) is :planned)
    :finished => latest_first(db, :finished)
    :declined => latest_first(db, :declined)
  }
}

fn latest_first(db: State, status: Status) -> List<Int> {
  dated = db.ideas_that_are(status).map(id => (db.idea(id).decided_at else Moment.epoch(), id))
  dated.sorted().reversed().map(((_, id)) => id)
}
