// What only staff can see about an idea: who has backed it, and the team's own notes.
import server/backend { Staff, Tx }
import server/private_rows { Private }
import ../share/wording { Message }
import ./rows { Note }
import ./state { State }

pub data Backer { key id: Text, name: Text, votes: Int }

// Whose votes make up an idea's figure, so that staff can see who is behind it. For an idea that
// has been closed, these are the votes that it gave back.
export query backers(staff: Staff, db: State, id: Int) -> List<Backer> {
  is_active = db.status_of(id).is_active
  var by_customer = Map<Text, Int>()
  for backing in db.backings_for_staff(staff, id) {
    votes = if is_active { backing.votes } else { backing.returned() }
    if votes > 0 { by_customer.get_or_insert(backing.customer_id, 0) += votes }
  }

  by_customer
    .map((customer_id, votes) => Backer { id: customer_id, name: db.name_of(customer_id), votes })
    .sorted_by(backer => (-backer.votes, backer.name[..]))
}

pub data ShownNote { key id: Text, idea_id: Int, author: Text, at: Moment, text: Text }

// The notes on an idea and its parts, oldest first.
export query notes(staff: Staff, db: State, id: Int) -> List<ShownNote> {
  var shown = List<ShownNote>()
  for idea_id in db.family_of(id) {
    for ((_, note_id), stored) in db.notes.all().under(idea_id).to_list() {
      note = state.read_note(staff, stored) else panic("every note belongs to the team")
      author = db.name_of(note.author_id)
      shown.push(ShownNote { id: note_id, idea_id, author, at: note.at, text: note.text })
    }
  }

  shown.sorted_by(note => note.id[..])
}

export mutation add_note(_: Staff, edit db: State, edit tx: Tx, id: Int, text: Message) {
  db.check_idea_exists(id)
  note = Note { author_id: tx.user_id, at: tx.now, text }
  db.notes.insert((id, tx.new_id()), Private(state.the_team, note))
}

export mutation remove_note(_: Staff, edit db: State, id: Int, note_id: Text) {
  db.notes.remove((id, note_id))
}
