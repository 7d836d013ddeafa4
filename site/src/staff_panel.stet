// What staff can do to an idea.
import calls
import icons { Icon }
import ../../src/ideas { IdeaPage }
import ./merge_dialog { MergeDialog }
import ./merged_parts { UndoButton }
import ./status_controls { StatusControls }
import ./team_panel { Backers, TeamNotes }

pub view StaffPanel(idea: IdeaPage) {
  live decision = calls.deciding_on(idea.card.version)
  var is_merging = false

  <div class="card stack">
    <h2>"Manage"</h2>
    if idea.home is not none {
      <UndoButton card={idea.card}/>
    } else {
      <StatusControls card={idea.card}/>
      if idea.card.status.is_active {
        <button on.click={@is_merging = true}>
          <Icon name={icons.git_merge}/>"Merge with a duplicate"
        </button>
      }
    }
  </div>
  <Backers id={idea.card.id}/>
  <TeamNotes id={idea.card.id}/>
  if @is_merging {
    <MergeDialog card={idea.card} seen={@decision.seen} on.close={@is_merging = false}/>
  }
}
