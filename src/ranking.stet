// The order of the board.

pub data Tally { id: Int, votes: Size }

// Ideas are numbered as they're posted, so the older one wins a tie.
pub fn most_votes_first(tallies: [Tally]) -> List<Tally> {
  claim is_permutation(result, tallies)
  claim every i in 1..result.size {
    result[i - 1].votes > result[i].votes
      or (result[i - 1].votes == result[i].votes and result[i - 1].id <= result[i].id)
  }

  tallies.sorted_by(tally => (-Int(tally.votes), tally.id))
}

// Ideas with equal votes share a rank, as in 1, 2, 2, 4.
pub fn rank(tallies: [Tally], votes: Int) -> Int {
  // On the sorted board, it's the place of the first idea that has this many votes.
  claim every first in 0..tallies.size {
    if (every above in tallies[..first] { above.votes > votes })
        and (every below in tallies[first..] { below.votes <= votes }) {
      result == first + 1
    }
  }

  1 + tallies.count(other => other.votes > votes)
}

pub proof fn more_votes_rank_higher(tallies: [Tally], ahead: Tally, behind: Tally) {
  require tallies.has(ahead) and ahead.votes > behind.votes
  claim rank(tallies, ahead.votes) < rank(tallies, behind.votes)
}

test "a tie shares a rank, and lists the older idea first" {
  tallies = [(4, 0), (3, 2), (2, 5), (1, 2)].map(((id, votes)) => Tally { id, votes })
  ranked = most_votes_first(tallies).map(tally => (rank(tallies, tally.votes), tally.id))
  expect ranked == [(1, 2), (2, 1), (2, 3), (4, 4)]
}
