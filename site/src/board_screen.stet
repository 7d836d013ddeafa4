// The first screen, which ranks the ideas.
import icons { Icon }
import ../../src/board
import ../../src/votes
import ./idea_row { IdeaRow }
import ./layout { Shell }
import ./voting { BalanceCard, VoteButtons }

view BoardScreen() at "/" in Shell {
  live listing = await Server.board.list()
  live balance = await Server.votes.balance()

  <main class="flow">
    <header>
      <hgroup>
        <h1>"What should we build next?"</h1>
        <p>"Votes are few, so the ideas at the top are the ones that matter most."</p>
      </hgroup>
      <a class="button primary" href="/new"><Icon name={icons.plus}/>"Post an idea"</a>
    </header>
    <div class="with-sidebar">
      <div class="stack">
        if @listing.rows.is_empty() {
          <p class="empty">"There's nothing to vote on yet. Post the first idea!"</p>
        } else {
          <ol class="panel">
            for row in @listing.rows key row.card.id {
              <IdeaRow card={row.card} rank={row.rank}>
                <VoteButtons card={row.card} balance={@balance}/>
              </IdeaRow>
            }
          </ol>
        }
      </div>
      <aside class="stack">
        if @balance.may_vote { <BalanceCard balance={@balance}/> }
        <HowItWorks/>
      </aside>
    </div>
  </main>
}

view HowItWorks() {
  <div class="card stack">
    <h2>"How voting works"</h2>
    <p class="tip">
      <Icon name={icons.coins}/>
      "Customers spread their votes, or stack them on one idea, and can move them at any time."
    </p>
    <p class="tip">
      <Icon name={icons.git_merge}/>"When duplicates are merged, their votes count together."
    </p>
    <p class="tip">
      <Icon name={icons.circle_check}/>
      "When an idea is finished, its votes come back to be spent again."
    </p>
  </div>
}
