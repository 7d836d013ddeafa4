// Where someone posts an idea.
import calls
import router
import ../../share/wording { Wording }
import ../../src/duplicates
import ../../src/ideas
import ../../src/votes { Balance }
import ./idea_row { IdeaRow }
import ./layout { Field, Shell }
import ./voting { VoteButtons }

view NewIdeaScreen() at "/new" in Shell {
  live balance = await Server.votes.balance()
  var typed_title = ""

  <title>"Post an idea"</title>
  <main class="flow">
    <hgroup>
      <h1>"Post an idea"</h1>
      <p>"Keep to one request, so that people know what they're voting for."</p>
    </hgroup>
    <div class="halves">
      <IdeaForm
        can_vote={@balance.may_vote and @balance.spare > 0}
        on.title={@typed_title = value}
      />
      <SimilarIdeas title={@typed_title} balance={@balance}/>
    </div>
  </main>
}

view IdeaForm(can_vote: Bool, on.title: Text) {
  var wants_vote = true

  fn post(wording: Wording) -> Int { await Server.ideas.post(wording, can_vote and @wants_vote) }

  <form
    class="card"
    on.submit={
      id = await post(form)
      form.reset()
      router.replace("/ideas/{id}")
    }
  >
    <Field
      label="Title"
      name="title"
      required
      autofocus
      autocomplete="off"
      on.input={on.title(value)}
    />
    <div>
      <label>
        "Details"
        <textarea
          name="details"
          placeholder="What are you trying to do, and what gets in the way?"
        ></textarea>
      </label>
    </div>
    if can_vote {
      <label><input type="checkbox" checked={edit @wants_vote}/>"Put one of my votes on it"</label>
    }
    <footer>
      <button type="button" on.click={router.push("/")}>"Cancel"</button>
      <button class="primary">"Post idea"</button>
    </footer>
  </form>
}

view SimilarIdeas(title: Str, balance: Balance) {
  live latest = Server.duplicates.similar(title)
  live similar = calls.keep_previous(@latest)

  <div class="stack">
    <hgroup>
      <h2>"Has someone asked already?"</h2>
      <p>"Votes go further on one idea than on two."</p>
    </hgroup>
    if @similar.value is some(cards) and not cards.is_empty() {
      <ul class="panel">
        for card in cards {
          <IdeaRow card={card}><VoteButtons card={card} balance={balance}/></IdeaRow>
        }
      </ul>
    } else if title.is_blank() {
      <p class="empty">"Similar ideas will show here as you type a title."</p>
    } else {
      <p class="empty">"Nothing like that so far."</p>
    }
  </div>
}
