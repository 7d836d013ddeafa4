// Telling people about a decision. What it says is saved once, in the history, and each person who
// is told gets a small row that points there.
part of state

// Who is due an update about a decision that's about to be made on this idea.
fn State.audience(
  self,
  id: Int,
  closes: Bool,
  decider_id: Str,
  accounts: members.Members,
) -> Set<Text> {
  var people = Set<Text>()
  for member in @family_of(id) {
    for user_id in @followers_of(member) { people.add(user_id) }
    for backing in @backings_of_idea(member) {
      if closes and backing.votes > 0 { people.add(backing.customer_id) }
    }
  }

  people.filter(user_id => user_id != decider_id and accounts.get(user_id)?.disabled != true)
}

// Adds a decision that has just been carried out to the history, and gives out its updates.
// `earlier` is the State from just before it.
fn State.record(edit self, edit tx: Tx, earlier: State, idea_id: Int, ruling: Ruling) {
  home = @saved_idea(if ruling is :merged(into) { into } else { idea_id })
  snapshot = Snapshot {
    title: @saved_idea(idea_id).wording.title,
    home_title: home.wording.title,
    status: home.status,
  }

  id = tx.new_id()
  @decisions.insert(id, Decision { idea_id, staff_id: tx.user_id, at: tx.now, ruling, snapshot })

  closes = earlier.saved_idea(idea_id).status.is_active and not home.status.is_active
  for reader_id in earlier.audience(idea_id, closes, tx.user_id, tx.members) {
    votes_back = @wallet_of(reader_id).spare - earlier.wallet_of(reader_id).spare
    @updates.insert((reader_id, id), Update { votes_back })
    @hold_for_mail(reader_id, id, tx.now)
  }
}

fn State.saved_idea(self, id: Int) -> Idea {
  @ideas.get(id) else panic("a decision is only about ideas that exist")
}

// ## Reading

pub fn State.mark_read(edit self, tx: Tx, id: Str) {
  update = @updates.get((tx.user_id, id)) else fail calls.not_found("There's no such update.")
  @updates.put((tx.user_id, id), Update { ..update, is_read: true })
  @outbox.remove((tx.user_id, id))
}

// Decisions' ids sort in the order that they were saved, so this leaves any later update unread.
pub fn State.mark_read_through(edit self, tx: Tx, newest_id: Str) {
  for (_, id) in @updates.all_with_key(it => it.unread, tx.user_id).keys() {
    if id <= newest_id { @mark_read(tx, id) }
  }
}
