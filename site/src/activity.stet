// An idea's comments and history, in one list.
import avatar { Avatar }
import icons { Icon }
import extra/data_table/pagination { Pagination }
import widgets/dialog
import widgets/relative_time { RelativeTime }
import ../../src/comments { ShownComment, Thread }
import ../../src/history { Event }
import ./event_row { EventRow }
import ./written { Written }

type Entry = said(ShownComment) | decided(Event)

// The server's ids sort in the order that they were made.
fn Entry.id(self) -> Text {
  match self {
    :said(comment) => comment.id
    :decided(decision) => decision.id
  }
}

// Every page of comments has all the history. `on.turn` is given a page, or none for the last.
pub view Activity(id: Int, events: List<Event>, thread: Thread, on.turn: Int?) {
  live entries = (
    events.map(it => Entry.decided(it)) + thread.comments.map(it => Entry.said(it))
  ).sorted_by(it => it.id())

  <div class="stack group">
    <h2>"Discussion"</h2>
    if thread.page_count > 1 {
      <Pagination page={thread.page} page_count={thread.page_count} on.change={on.turn(value)}/>
    }
    <ul class="panel">
      for entry in @entries key entry.id() {
        match entry {
          :said(comment) => <CommentRow comment={comment} current={id}/>
          :decided(decision) => <EventRow entry={decision} current={id}/>
        }
      }
      <li class="composer"><CommentForm id={id} on.add={on.turn(none)}/></li>
    </ul>
  </div>
}

view CommentRow(comment: ShownComment, current: Int) {
  fn remove() {
    if await dialog.confirm("Remove this comment?", accept: "Remove", is_destructive: true) {
      await Server.comments.remove(comment.id)
    }
  }

  <li class="line comment">
    <Avatar name={comment.author}/>
    <div>
      <p class="author">
        <b><Written text={comment.author}/></b>
        if comment.is_from_staff { <span class="badge primary">"Staff"</span> }
        <small>
          <RelativeTime at={comment.at} is_past={true}/>
          if comment.idea.id != current { ", on “" <Written text={comment.idea.title}/> "”" }
        </small>
      </p>
      <p class="written">{comment.text}</p>
    </div>
    if comment.may_remove {
      <button
        class="ghost icon small"
        aria-label="Remove {comment.author}'s comment"
        data-tip="Remove"
        on.click={await remove()}
      >
        <Icon name={icons.trash_2}/>
      </button>
    }
  </li>
}

view CommentForm(id: Int, on.add) {
  <form
    on.submit={
      await Server.comments.add(id, form)
      form.reset()
      on.add()
    }
  >
    <div>
      <textarea
        name="text"
        aria-label="Your comment"
        placeholder="Add a comment that everyone can read"
        required
      ></textarea>
    </div>
    <footer><button>"Comment"</button></footer>
  </form>
}
