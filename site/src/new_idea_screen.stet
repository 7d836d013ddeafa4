// Where someone posts an idea.
import router
import ../../src/ideas
import ./layout { Field, Shell }

view NewIdeaScreen() at "/new" in Shell {
  <title>"Post an idea"</title>
  <main class="flow narrow">
    <h1>"Post an idea"</h1>
    <form
      class="card"
      on.submit={
        _ = await Server.ideas.post(form)
        router.push("/")
      }
    >
      <Field label="Title" name="title" required autofocus autocomplete="off"/>
      <div><label>"Details" <textarea name="details"></textarea></label></div>
      <footer><button class="primary">"Post idea"</button></footer>
    </form>
  </main>
}
