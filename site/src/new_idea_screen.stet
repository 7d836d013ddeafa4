// Where someone posts an idea.
import calls
import router
import ../../share/wording { Wording }
import ../../src/duplicates
import ../../src/ideas
import ../../src/votes { Balance }
import ./idea_row { IdeaRow }
import ./layout { Field, Shell }
import ./voting { VoteButtons }

view NewIdeaScreen() at "/new" in Shell {
  live balance = await Server.votes.balance()
  live can_vote = @balance.may_vote and @balance.spare > 0
  var wants_vote = true
  var typed_title = ""

  fn post(wording: Wording) -> Int { await Server.ideas.post(wording, @can_vote and @wants_vote) }

  <title>"Post an idea"</title>
  <main class="flow narrow">
    <hgroup>
      <h1>"Post an idea"</h1>
      <p>"Keep to one request, so that people know what they're voting for."</p>
    </hgroup>
    <form
      class="card"
      on.submit={
        id = await post(form)
        form.reset()
        router.replace("/ideas/{id}")
      }
    >
      <Field
        label="Title"
        name="title"
        required
        autofocus
        autocomplete="off"
        on.input={@typed_title = value}
      />
      <SimilarIdeas title={@typed_title} balance={@balance}/>
      <div>
        <label>
          "Details"
          <textarea
            name="details"
            placeholder="What are you trying to do, and what gets in the way?"
          ></textarea>
        </label>
      </div>
      if @can_vote {
        <label>
          <input type="checkbox" checked={edit @wants_vote}/>
          "Put one of my votes on it"
        </label>
      }
      <footer>
        <button type="button" on.click={router.push("/")}>"Cancel"</button>
        <button class="primary">"Post idea"</button>
      </footer>
    </form>
  </main>
}

view SimilarIdeas(title: Str, balance: Balance) {
  live latest = Server.duplicates.similar(title)
  live similar = calls.keep_previous(@latest)

  if @similar.value is some(cards) and not cards.is_empty() {
    <p class="muted">"Has someone asked already? Votes go further on one idea than on two."</p>
    <ul class="panel">
      for card in cards {
        <IdeaRow card={card}><VoteButtons card={card} balance={balance}/></IdeaRow>
      }
    </ul>
  }
}
