// The ideas that make up a combined one, and the button that takes one out again.
import calls
import icons { Icon }
import widgets/dialog
import widgets/toasts
import ../../share/direction { isolated }
import ../../src/cards { Card }
import ../../src/ideas { Part }
import ../../src/merges
import ./written { Written }

// The first part is the idea itself.
pub view MergedParts(whole: Card, parts: List<Part>, may_undo: Bool) {
  <div class="stack group">
    <h2>"{parts.size} requests, counted as one"</h2>
    <ul class="panel">
      for piece in parts key piece.card.id {
        <li class="line part">
          <div>
            <a class="title" href="/ideas/{piece.card.id}"><Written text={piece.card.title}/></a>
            <small>
              "Posted by " <Written text={piece.card.author}/>
              if piece.by_way_of is some(title) {
                ", and merged by way of “" <Written text={title}/> "”"
              }
            </small>
          </div>
          if may_undo and piece.card.id != whole.id { <UndoButton card={piece.card}/> }
          if whole.status.is_active { <Share votes={piece.own_votes} total={whole.votes}/> }
        </li>
      }
    </ul>
  </div>
}

view Share(votes: Int, total: Int) {
  <span class="share">
    {votes.with_noun("vote", "votes")}
    <progress aria-label="Share of the votes" value={votes} max={max(1, total)}></progress>
  </span>
}

pub view UndoButton(card: Card) {
  live decision = calls.deciding_on(card.version)

  fn undo() {
    question = "Make “{isolated(card.title)}” a separate idea again?"
    if await dialog.confirm(question, detail: consequence(card), accept: "Separate it") {
      await Server.merges.undo(@decision.seen)
      toasts.show("The merge has been undone.", kind: :success)
    }
  }

  <button class="small" aria-label="Undo merge of {card.title}" on.click={await undo()}>
    <Icon name={icons.undo_2}/>"Undo merge"
  </button>
}

fn consequence(card: Card) -> Text {
  if not card.status.is_active {
    return "It will have no votes, since they were given back when the combined idea was {card.status.name}."
  }

  votes = card.votes.with_noun("vote", "votes")
  if card.merged_count == 0 { return "It will leave with {votes}." }
  "It will leave with {votes}, and the {card.merged_count.with_noun("idea", "ideas")} merged into it."
}
