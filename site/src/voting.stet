// The controls and figures for a customer's votes.
import icons { Icon }
import ../../src/cards { Card }
import ../../src/votes { Balance }

// The Vote button stays enabled when there are no spare votes, so that a press says what to do.
pub view VoteButtons(card: Card, balance: Balance) {
  live is_backed = card.my_votes > 0

  <div class="vote-buttons" class.backed={@is_backed} class.spent={balance.spare == 0}>
    if @is_backed {
      <button
        type="button"
        aria-label="Take a vote back from {card.title}"
        data-tip="Take a vote back"
        on.click={Server.votes.take_back(card.id)}
      >
        <Icon name={icons.minus}/>
      </button>
      <span class="mine">"{card.my_votes} yours"</span>
    }
    if balance.may_vote and card.status.is_active {
      <button
        type="button"
        class="place"
        aria-label="Vote for {card.title}"
        data-tip={if @is_backed { "Add a vote" }}
        on.click={Server.votes.place(card.id)}
      >
        <Icon name={icons.plus}/>
        if not @is_backed { "Vote" }
      </button>
    }
  </div>
}

pub view VoteTotal(card: Card) {
  <div class="vote-total" class.closed={not card.status.is_active}>
    <b>{card.votes.with_commas()}</b>
    <small>
      if not card.status.is_active {
        "returned"
      } else if card.votes == 1 {
        "vote"
      } else {
        "votes"
      }
    </small>
  </div>
}

// One token for each vote of the allowance. Those that are spare are filled in.
pub view Tokens(balance: Balance) {
  <div class="tokens" role="img" aria-label="{balance.spare} spare, {balance.placed} placed">
    for position in 0..balance.allowance {
      <span class="token" class.spare={position < balance.spare}></span>
    }
  </div>
}

pub view BalanceCard(balance: Balance) {
  <div class="card stack balance">
    <p><b>"{balance.spare}"</b>" of {balance.allowance.with_noun("vote", "votes")} spare"</p>
    <Tokens balance={balance}/>
  </div>
}
