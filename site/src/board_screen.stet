// The first screen, which lists the ideas.
import ../../src/ideas
import ./layout { Shell }

view BoardScreen() at "/" in Shell {
  live titles = await Server.ideas.titles()

  <main class="flow">
    <header>
      <h1>"What should we build next?"</h1>
      <a class="button primary" href="/new">"Post an idea"</a>
    </header>
    <ul class="list">
      for i, title in @titles key i { <li>{title}</li> }
    </ul>
  </main>
}
