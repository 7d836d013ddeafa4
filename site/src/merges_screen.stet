// The staff's desk for duplicates: pairs to look at, and recent merges to undo.
import calls
import icons { Icon }
import widgets/dialog
import ../../src/cards { Card }
import ../../src/duplicates { Pair }
import ../../src/merges
import ./event_row { EventRow }
import ./layout { Shell }
import ./merge_dialog { MergePreview }
import ./merged_parts { UndoButton }
import ./written { Written }

view MergesScreen() at "/merges" in Shell {
  live pairs = await Server.duplicates.pairs()
  live recent = await Server.merges.recent()

  <title>"Merges"</title>
  <main class="flow medium">
    <hgroup>
      <h1>"Merges"</h1>
      <p>"Put duplicates together so that their votes add up. Any merge can be undone."</p>
    </hgroup>
    <div class="stack group">
      <h2>"Possible duplicates"</h2>
      if @pairs.is_empty() {
        <p class="empty">
          "No titles look alike. You can merge any two ideas from either one's page."
        </p>
      } else {
        <ul class="panel">
          for pair in @pairs key (pair.older.id, pair.newer.id) { <PairRow pair={pair}/> }
        </ul>
      }
    </div>
    <div class="stack group">
      <h2>"Recent merges"</h2>
      if @recent.is_empty() {
        <p class="empty">"Nothing has been merged yet."</p>
      } else {
        <ul class="panel">
          for logged in @recent key logged.event.id {
            <EventRow entry={logged.event}>
              if logged.undoable is some(card) { <UndoButton card={card}/> }
            </EventRow>
          }
        </ul>
      }
    </div>
  </main>
}

view PairRow(pair: Pair) {
  live decision = calls.deciding_on(pair.newer.version)
  var is_merging = false

  <li class="line pair">
    <div>
      <Suspect card={pair.older}/>
      <Suspect card={pair.newer}/>
    </div>
    <div class="row">
      <button
        class="ghost"
        aria-label="Keep {pair.newer.title} apart"
        on.click={await Server.duplicates.keep_apart(pair.older.id, pair.newer.id)}
      >
        "Keep apart"
      </button>
      <button aria-label="Merge {pair.newer.title}" on.click={@is_merging = true}>
        <Icon name={icons.git_merge}/>"Merge"
      </button>
    </div>
    if @is_merging {
      <dialog.Dialog aria-label="Merge duplicates" on.close={@is_merging = false}>
        <div class="stack">
          <h2>"Merge these ideas?"</h2>
          <MergePreview
            key={(pair.older.id, pair.newer.id)}
            card={pair.newer}
            seen={@decision.seen}
            other={pair.older}
            on.merge={}
            on.close={@is_merging = false}
          />
        </div>
      </dialog.Dialog>
    }
  </li>
}

view Suspect(card: Card) {
  <span>
    <a class="title" href="/ideas/{card.id}"><Written text={card.title}/></a>
    <small>" · {card.votes.with_noun("vote", "votes")}"</small>
  </span>
}
