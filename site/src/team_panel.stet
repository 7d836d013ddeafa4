// The part of an idea's page that only staff can see.
import icons { Icon }
import widgets/dialog
import widgets/relative_time { RelativeTime }
import ../../src/team { ShownNote }
import ./written { Written }

pub view Backers(id: Int) {
  live backers = Server.team.backers(id)

  <div class="card stack">
    <PrivateHeading text="Backers"/>
    if @backers is some(everyone) {
      if everyone.is_empty() {
        <p class="muted">"Nobody has votes on this."</p>
      } else {
        <ul class="backers">
          for backer in everyone {
            <li><span><Written text={backer.name}/></span><b>"{backer.votes}"</b></li>
          }
        </ul>
      }
    }
  </div>
}

pub view TeamNotes(id: Int) {
  live notes = Server.team.notes(id)

  <div class="card stack">
    <PrivateHeading text="Team notes"/>
    for note in @notes else [] { <NoteRow note={note}/> }
    <form
      on.submit={
        await Server.team.add_note(id, form)
        form.reset()
      }
    >
      <div>
        <textarea
          name="text"
          aria-label="Your note"
          placeholder="Customers can't read these"
          required
        ></textarea>
      </div>
      <button>"Add note"</button>
    </form>
  </div>
}

view NoteRow(note: ShownNote) {
  fn remove() {
    if await dialog.confirm("Remove this note?", accept: "Remove", is_destructive: true) {
      await Server.team.remove_note(note.idea_id, note.id)
    }
  }

  <div class="note">
    <p class="written">{note.text}</p>
    <small class="muted">
      <Written text={note.author}/> " · " <RelativeTime at={note.at} is_past={true}/>
    </small>
    <button
      class="ghost icon small"
      aria-label="Remove {note.author}'s note"
      data-tip="Remove"
      on.click={await remove()}
    >
      <Icon name={icons.trash_2}/>
    </button>
  </div>
}

view PrivateHeading(text: Str) {
  <div class="row">
    <h2>{text}</h2>
    <span class="badge end"><Icon name={icons.lock}/>"Staff only"</span>
  </div>
}
