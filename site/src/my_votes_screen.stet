// A customer's spare votes, and what became of everything that they backed.
import icons { Icon }
import ../../src/backed { Outcome, Trail }
import ../../src/votes { Balance }
import ./idea_row { IdeaRow }
import ./layout { Shell }
import ./time_ago { TimeAgo }
import ./voting { Tokens, VoteButtons }
import ./written { Written }

view MyVotesScreen() at "/my-votes" in Shell {
  live balance = await Server.votes.balance()
  live outcomes = await Server.backed.outcomes()
  live active = @outcomes.filter(outcome => outcome.card.status.is_active)
  live closed = @outcomes.filter(outcome => not outcome.card.status.is_active)

  <title>"My votes"</title>
  <main class="flow medium">
    <hgroup>
      <h1>"My votes"</h1>
      <p>"Everything you've backed, and what became of it. Other customers can't see this."</p>
    </hgroup>
    <div class="card sum">
      <dl>
        <div><dt>"Spare"</dt><dd>"{@balance.spare}"</dd></div>
        <div><dt>"Placed"</dt><dd>"{@balance.placed}"</dd></div>
        <div><dt>"Allowance"</dt><dd>"{@balance.allowance}"</dd></div>
      </dl>
      <Tokens balance={@balance}/>
    </div>
    if @outcomes.is_empty() {
      <div class="empty">
        <p>"You haven't backed anything yet."</p>
        <a class="button primary" href="/">"Browse the board"</a>
      </div>
    }
    <Outcomes heading="On the board" outcomes={@active} balance={@balance}/>
    <Outcomes heading="Finished or declined" outcomes={@closed} balance={@balance}/>
  </main>
}

view Outcomes(heading: Str, outcomes: List<Outcome>, balance: Balance) {
  if not outcomes.is_empty() {
    <div class="stack group">
      <h2>{heading}</h2>
      for outcome in outcomes key outcome.card.id {
        <ul class="panel">
          <IdeaRow card={outcome.card}>
            <VoteButtons card={outcome.card} balance={balance}/>
          </IdeaRow>
          for trail in outcome.trails {
            <TrailRow trail={trail} is_active={outcome.card.status.is_active}/>
          }
        </ul>
      }
    </div>
  }
}

view TrailRow(trail: Trail, is_active: Bool) {
  <li class="trail">
    <Icon name={if trail.merged_at is none { icons.coins } else { icons.git_merge }}/>
    <p>
      if trail.merged_at is some(merged_at) {
        "You backed "
        <a href="/ideas/{trail.id}"><Written text={trail.title}/></a>
        ", which was merged "
        <TimeAgo at={merged_at}/> " and belongs to this idea. "
      } else {
        "You backed this idea. "
      }
      match trail.fate {
        :placed(votes) => "It holds {votes} of your votes."
        :taken_back => "You took your votes back."
        :given_back(votes, status, at) => {
          "You got {votes.with_noun("vote", "votes")} back when it was {status.name} "
          <TimeAgo at={at}/> "."
          if is_active { " It's on the board again, so vote if you still want it." }
        }
        :released(votes, at) => {
          "You got {votes.with_noun("vote", "votes")} back because your account was disabled "
          <TimeAgo at={at}/> "."
        }
      }
    </p>
  </li>
}
