// What became of the ideas that someone follows.
import icons { Icon }
import extra/data_table/pagination { Pagination }
import ../../src/history { Link }
import ../../src/updates { News, ShownUpdate }
import ./decision_parts { DecisionIcon, DecisionKind, StaffMessage }
import ./layout { Shell }
import ./time_ago { TimeAgo }
import ./written { Written }

view UpdatesScreen(edit page: Int = 1) at "/updates" in Shell {
  live inbox = await Server.updates.list(@page)

  <title>"Updates"</title>
  <main class="flow medium">
    <header>
      <hgroup>
        <h1>"Updates"</h1>
        <p>"What became of the ideas you follow. Only you can see this."</p>
      </hgroup>
      if @inbox.newest_unread is some(newest) {
        <button on.click={await Server.updates.mark_all_read(newest)}>
          <Icon name={icons.check_check}/>"Mark all as read"
        </button>
      }
    </header>
    if @inbox.updates.is_empty() {
      <p class="empty">
        "Nothing yet. Post, back or follow an idea to be told what becomes of it."
      </p>
    } else {
      <ul class="panel">
        for update in @inbox.updates { <UpdateRow update={update}/> }
      </ul>
    }
    if @inbox.page_count > 1 {
      <Pagination page={@inbox.page} page_count={@inbox.page_count} on.change={@page = value}/>
    }
  </main>
}

view UpdateRow(update: ShownUpdate) {
  <li class="line update" class.unread={not update.is_read}>
    <DecisionIcon kind={kind_of(update.news)} is_unread={not update.is_read}/>
    <div>
      <p class="sentence">
        <IdeaLink idea={update.idea} update={update}/>
        match update.news {
          :marked(status, _, votes_back) => {
            " was marked as {status.name}."
            if votes_back > 0 { " You got {votes_back.with_noun("vote", "votes")} back." }
          }
          :merged(into, status) => {
            " now belongs to " <IdeaLink idea={into} update={update}/> ", which is {status.name}."
          }
          :separated(status) => " is a separate idea again, and is {status.name}."
        }
      </p>
      <small>
        <TimeAgo at={update.at}/>
        if not update.is_read { " " <span class="badge primary">"Unread"</span> }
      </small>
      if update.news is :marked(_, message, _) { <StaffMessage text={message}/> }
    </div>
  </li>
}

fn kind_of(news: News) -> DecisionKind {
  match news {
    :marked(status, _, _) => :marked(status)
    :merged(_, _) => :merged
    :separated(_) => :separated
  }
}

// A middle click opens the link in another tab, which is opening it too.
view IdeaLink(idea: Link, update: ShownUpdate) {
  fn mark_read() {
    if not update.is_read { Server.updates.mark_read(update.id) }
  }

  <a
    href="/ideas/{idea.id}"
    on.click={mark_read()}
    on.auxclick={if event.button == 1 { mark_read() }}
  >
    <Written text={idea.title}/>
  </a>
}
