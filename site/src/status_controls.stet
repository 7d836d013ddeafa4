// The staff's buttons for changing an idea's status.
import calls { Seen }
import widgets/dialog
import ../../share/status { Status }
import ../../src/cards { Card, Version }
import ../../src/triage
import ./audience { Audience }
import ./status_badge { StatusIcon }
import ./written { Written }

pub view StatusControls(card: Card) {
  live decision = calls.deciding_on(card.version)
  var proposed: Status? = none

  <div class="statuses" role="group" aria-label="Status">
    for status in Status.all key status {
      <button
        aria-pressed={status == card.status}
        on.click={if status != card.status { @proposed = status }}
      >
        <StatusIcon status={status}/>
        {status.label}
      </button>
    }
  </div>
  if @proposed is some(status) {
    <StatusDialog card={card} seen={@decision.seen} status={status} on.close={@proposed = none}/>
  }
}

view StatusDialog(card: Card, seen: Seen<Version>, status: Status, on.close) {
  <dialog.Dialog aria-label="Change the status" on.close={on.close()}>
    <form
      on.submit={
        await Server.triage.set_status(seen, status, form)
        form.reset()
        on.close()
      }
    >
      <h2>"Mark “" <Written text={card.title}/> "” as {status.name}?"</h2>
      <p>{consequence(card, status)}</p>
      <Audience id={card.id} status={status}/>
      <div>
        <label>"Message to customers (optional)" <textarea name="reason"></textarea></label>
      </div>
      <footer>
        <button type="button" on.click={on.close()}>"Cancel"</button>
        <button class="primary">"Mark as {status.name}"</button>
      </footer>
    </form>
  </dialog.Dialog>
}

fn consequence(card: Card, status: Status) -> Text {
  votes = card.votes.with_noun("vote", "votes")
  match (card.status.is_active, status.is_active) {
    (true, true) => "It keeps its {votes}, and can get more."
    (true, false) if card.votes == 0 => "It will stop taking votes."
    (true, false) => "Its {votes} will be given back. Reopening it later won't restore them."
    (false, true) => "It will return to the board with no votes, since those were given back."
    (false, false) => "Its votes have already been given back."
  }
}
