// One idea, with all that's known about it.
import editing { Draft }
import icons { Icon }
import ../../share/direction { isolated }
import ../../src/account
import ../../src/cards { Card }
import ../../src/comments
import ../../src/follows
import ../../src/history
import ../../src/ideas { IdeaPage }
import ../../src/votes { Balance }
import ./activity { Activity }
import ./idea_row { Byline, IdeaRow }
import ./layout { Field, Shell }
import ./merged_parts { MergedParts }
import ./staff_panel { StaffPanel }
import ./voting { BalanceCard, VoteButtons, VoteTotal }
import ./written { ChangedElsewhere, Written }

view IdeaScreen(id: Int, edit page: Int? = none) at "/ideas/{id}" in Shell {
  live idea = await Server.ideas.one(id)
  live events = await Server.history.of_idea(id)
  live thread = await Server.comments.of_idea(id, @page)
  live balance = await Server.votes.balance()
  live me = await Server.account.me()
  var is_editing = false

  <title>{isolated(@idea.card.title)}</title>
  <main class="flow">
    <a class="back" href="/"><Icon name={icons.arrow_left}/>"All ideas"</a>
    <div class="with-sidebar">
      <div class="stack">
        if @idea.home is some(home) { <MergedNotice home={home} balance={@balance}/> }
        if @is_editing {
          <WordingEditor idea={@idea} on.close={@is_editing = false}/>
        } else {
          <Proposal idea={@idea} on.reword={@is_editing = true}>
            if @idea.home is none { <VoteButtons card={@idea.card} balance={@balance}/> }
          </Proposal>
        }
        if @idea.parts.size > 1 {
          <MergedParts whole={@idea.card} parts={@idea.parts} may_undo={@me.is_staff}/>
        }
        <FollowCard class="when-stacked" id={id} is_followed={@idea.is_followed}/>
        <Activity id={id} events={@events} thread={@thread} on.turn={@page = value}/>
      </div>
      <aside class="stack">
        if @balance.may_vote { <BalanceCard balance={@balance}/> }
        <FollowCard class="when-beside" id={id} is_followed={@idea.is_followed}/>
        if @me.is_staff { <StaffPanel idea={@idea}/> }
      </aside>
    </div>
  </main>
}

view MergedNotice(home: Card, balance: Balance) {
  <ul class="panel">
    <li class="notice">
      <Icon name={icons.git_merge}/>"This idea has been merged. Its votes count toward:"
    </li>
    <IdeaRow card={home}><VoteButtons card={home} balance={balance}/></IdeaRow>
  </ul>
}

view Proposal(idea: IdeaPage, on.reword, children: view()) {
  live card = idea.card

  <article class="card stack">
    <div class="heading">
      if idea.home is none { <VoteTotal card={@card}/> }
      <div>
        <h1><Written text={@card.title}/></h1>
        <Byline card={@card}/>
      </div>
      if idea.may_reword {
        <button class="ghost" on.click={on.reword()}><Icon name={icons.pencil}/>"Edit"</button>
      }
      children()
    </div>
    if not @card.details.is_blank() { <p class="written">{@card.details}</p> }
    if not @card.status.is_active and @card.votes > 0 {
      returned = @card.votes.with_noun("vote", "votes")
      <p class="alert" class.success={@card.status is :finished}>
        "This idea was {@card.status.name}, and its {returned} went back to be spent again."
      </p>
    }
  </article>
}

// This is in the sidebar, unless that has dropped below the discussion, which can be long.
view FollowCard(id: Int, is_followed: Bool, ...div) {
  fn press() {
    if is_followed { await Server.follows.unfollow(id) } else { await Server.follows.follow(id) }
  }

  <div class="card stack" ...>
    <p class="muted">
      if is_followed {
        "You follow this idea, so you'll be told what becomes of it."
      } else {
        "Follow this idea to be told what becomes of it. That takes no votes."
      }
    </p>
    <button on.click={await press()}>
      if is_followed {
        <Icon name={icons.bell_off}/>"Unfollow"
      } else {
        <Icon name={icons.bell}/>"Follow"
      }
    </button>
  </div>
}

view WordingEditor(idea: IdeaPage, on.close) {
  var draft = Draft.of(idea.wording)

  <form
    class="card"
    edits={edit @draft}
    key={idea.card.id}
    on.submit={
      await Server.ideas.reword(idea.card.id, form)
      on.close()
    }
  >
    <Field label="Title" value={edit @draft.title} required autofocus/>
    <ChangedElsewhere field="title"/>
    <div><label>"Details" <textarea value={edit @draft.details}></textarea></label></div>
    <ChangedElsewhere field="details"/>
    <footer>
      <button type="button" on.click={on.close()}>"Cancel"</button>
      <button class="primary">"Save"</button>
    </footer>
  </form>
}
