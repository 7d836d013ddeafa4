// Where staff pick an idea's duplicate, see what the merge would make, and confirm it.
import calls { Seen }
import icons { Icon }
import router
import widgets/combobox
import widgets/dialog
import widgets/toasts
import ../../src/cards { Card, Version }
import ../../src/duplicates
import ../../src/ideas
import ../../src/merges
import ./audience { Audience }
import ./status_badge { StatusBadge }
import ./written { Written }

pub view MergeDialog(card: Card, seen: Seen<Version>, on.close) {
  var other_id: Int? = none

  <dialog.Dialog aria-label="Merge ideas" on.close={on.close()}>
    <div class="stack">
      <h2>"Merge “" <Written text={card.title}/> "” with a duplicate"</h2>
      if @other_id is some(id) {
        <PickedMerge card={card} seen={seen} other_id={id} on.close={on.close()}/>
      } else {
        <Picker id={card.id} on.pick={@other_id = value} on.close={on.close()}/>
        <div class="row"><button class="end" on.click={on.close()}>"Cancel"</button></div>
      }
    </div>
  </dialog.Dialog>
}

// Stet warns of unsaved text in any field but a search, and Combobox's field can't be made one.
view Picker(id: Int, on.pick: Int, on.close) {
  var typed = ""
  live latest = Server.duplicates.candidates(id, @typed)
  live candidates = calls.keep_previous(@latest)
  live list =
    combobox.choices(@candidates.value else [], mode: :always_open, on.pick: on.pick(value.id))

  <input
    type="search"
    role="combobox"
    aria-label="Find the other idea"
    aria-autocomplete="list"
    aria-expanded={@list.is_showing}
    aria-controls={@list.id}
    aria-activedescendant={@list.active_id}
    autocomplete="off"
    placeholder="Search open and planned ideas"
    value={edit @typed}
    on.input={@list.start_over()}
    on.keydown={_ = @list.press(event)}
    on.keydown.escape={on.close()}
    autofocus
  />
  <combobox.Listbox list={@list} no_options={if @typed.is_empty() { "" } else { "No matches" }}>
    view row(candidate) {
      <span>
        <Written text={candidate.title}/> " · {candidate.votes.with_noun("vote", "votes")}"
      </span>
    }
  </combobox.Listbox>
}

// This asks for the other idea again, so that the preview follows any change to it.
view PickedMerge(card: Card, seen: Seen<Version>, other_id: Int, on.close) {
  live other = Server.ideas.one(other_id)

  if @other is some(page) {
    <MergePreview
      key={(card.id, other_id)}
      card={card}
      seen={seen}
      other={page.card}
      on.close={on.close()}
      on.merge={router.push("/ideas/{value}")}
    />
  }
}

// `on.merge` is given the combined idea's id. The one with more votes is kept, unless they swap.
pub view MergePreview(card: Card, seen: Seen<Version>, other: Card, on.merge: Int, on.close) {
  var keeps_other = other.votes >= card.votes
  live other_decision = calls.deciding_on(other.version)
  live kept = if @keeps_other { other } else { card }
  live duplicate = if @keeps_other { card } else { other }

  fn merge() {
    kept_id = @kept.id
    if @keeps_other {
      await Server.merges.merge(seen, @other_decision.seen)
    } else {
      await Server.merges.merge(@other_decision.seen, seen)
    }

    toasts.show("Merged. Their votes now count together.", kind: :success)
    await on.merge(kept_id)
    await on.close()
  }

  <form on.submit={await merge()}>
    <ul class="panel">
      <Side label="The duplicate" card={@duplicate}/>
      <Side label="Becomes part of" card={@kept}/>
    </ul>
    <p>
      "The combined idea will have {(card.votes + other.votes).with_noun("vote", "votes")}, and will be {@kept.status.name}. You can undo this later."
    </p>
    <Audience id={@duplicate.id}/>
    <footer>
      <button type="button" class="ghost" on.click={@keeps_other = not @keeps_other}>
        <Icon name={icons.arrow_up_down}/>"Swap"
      </button>
      <button type="button" on.click={on.close()}>"Cancel"</button>
      <button class="primary">"Merge ideas"</button>
    </footer>
  </form>
}

view Side(label: Str, card: Card) {
  <li class="line">
    <div><small>{label}</small><b><Written text={card.title}/></b></div>
    <StatusBadge status={card.status}/>
    <span>{card.votes.with_noun("vote", "votes")}</span>
  </li>
}
