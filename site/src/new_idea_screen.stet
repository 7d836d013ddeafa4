// Where someone posts an idea.
import router
import ../../share/wording { Wording }
import ../../src/ideas
import ../../src/votes
import ./layout { Field, Shell }

view NewIdeaScreen() at "/new" in Shell {
  live balance = await Server.votes.balance()
  live can_vote = @balance.may_vote and @balance.spare > 0
  var wants_vote = true

  fn post(wording: Wording) -> Int { await Server.ideas.post(wording, @can_vote and @wants_vote) }

  <title>"Post an idea"</title>
  <main class="flow narrow">
    <hgroup>
      <h1>"Post an idea"</h1>
      <p>"Keep to one request, so that people know what they're voting for."</p>
    </hgroup>
    <form
      class="card"
      on.submit={
        id = await post(form)
        form.reset()
        router.replace("/ideas/{id}")
      }
    >
      <Field label="Title" name="title" required autofocus autocomplete="off"/>
      <div>
        <label>
          "Details"
          <textarea
            name="details"
            placeholder="What are you trying to do, and what gets in the way?"
          ></textarea>
        </label>
      </div>
      if @can_vote {
        <label>
          <input type="checkbox" checked={edit @wants_vote}/>
          "Put one of my votes on it"
        </label>
      }
      <footer>
        <button type="button" on.click={router.push("/")}>"Cancel"</button>
        <button class="primary">"Post idea"</button>
      </footer>
    </form>
  </main>
}
