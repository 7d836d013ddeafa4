// Telling people about a decision. What it says is saved once, in the history, and each person who
// is told gets a small row that points there.
//
// A change of status, a merge and an undo all take the same path, within one change:
// 1. The export, in triage.stet or merges.stet, refuses it if the person saw an older version.
// 2. `set_status`, `merge` or `undo_merge` keeps a copy of the State, and then carries it out.
// 3. `record` adds it to the history, and asks that copy for its `audience`, since a closing has
//    just removed the votes that show who was backing it.
// 4. `give_updates` saves an update for each of them, and `hold_for_mail` puts it in the outbox.
part of state

// Whether someone is due an update about a decision that's about to be made on this idea.
spec fn State.is_due(
  self,
  user_id: Str,
  id: Int,
  closes: Bool,
  decider_id: Str,
  accounts: members.Members,
) -> Bool {
  user_id != decider_id and accounts.get(user_id)?.disabled != true and any member: Int {
    is_part_of(@ideas, member, id) and @cares(user_id, member, closes)
  }
}

// They follow this very idea, or have votes on it that are about to come back.
spec fn State.cares(self, user_id: Str, idea_id: Int, closes: Bool) -> Bool {
  opaque

  @is_follower(user_id, idea_id) or (closes and @has_votes_on(user_id, idea_id))
}

spec fn State.has_votes_on(self, user_id: Str, idea_id: Int) -> Bool {
  any key: Text {
    @backings.row(key) is some(held)
      and held.customer_id == user_id
      and held.idea_id == idea_id
      and held.votes > 0
  }
}

// Since `earlier`, one decision has been saved, with an unread update for each person who was due
// one. No other update has been added or changed.
spec fn State.has_told(
  self,
  earlier: State,
  id: Int,
  closes: Bool,
  decider_id: Str,
  accounts: members.Members,
) -> Bool {
  any decision_id: Text {
    earlier.decisions.row(decision_id) is none
      and @decisions.row(decision_id)?.idea_id == id
      and @decisions.differs_only_at(earlier.decisions, decision_id)
      and every key: (Text, Text) {
        if key.1 == decision_id and earlier.is_due(key.0, id, closes, decider_id, accounts) {
          earlier.updates.row(key) is none and @updates.row(key)?.is_read == false
        } else {
          @updates.row(key) == earlier.updates.row(key)
        }
      }
  }
}

fn State.audience(
  self,
  id: Int,
  closes: Bool,
  decider_id: Str,
  accounts: members.Members,
) -> Set<Text> {
  claim every user_id: Text {
    result.has(user_id) == @is_due(user_id, id, closes, decider_id, accounts)
  }

  people = Set.of(@family_of(id).flat_map(member => @those_who_care(member, closes)))
  people.filter(user_id => user_id != decider_id and accounts.get(user_id)?.disabled != true)
}

fn State.those_who_care(self, idea_id: Int, closes: Bool) -> List<Text> {
  claim every user_id: Text { result.has(user_id) == @cares(user_id, idea_id, closes) }

  if closes {
    @followers_of(idea_id) + @current_backers_of(idea_id)
  } else {
    @followers_of(idea_id)
  }
}

fn State.current_backers_of(self, idea_id: Int) -> List<Text> {
  claim every user_id: Text { result.has(user_id) == @has_votes_on(user_id, idea_id) }

  rows = @backings.all_with_key(it => it.idea, idea_id).to_list()
  prove every (key, held) in rows { @backings.row(key) == held and held.idea_id == idea_id }
  rows.filter(((_, held)) => held.votes > 0).map(((_, held)) => held.customer_id)
}

// Adds a decision that has just been carried out to the history, and gives out its updates.
// `earlier` is the State from just before it, and `closes` is whether it gave votes back.
fn State.record(
  edit self,
  edit tx: Tx,
  earlier: State,
  idea_id: Int,
  ruling: Ruling,
  closes: Bool = false,
) {
  proved require identical(@updates, earlier.updates) and identical(@decisions, earlier.decisions)
  claim @has_told(earlier, idea_id, closes, tx.user_id, tx.members)

  idea = @saved_idea(idea_id)
  home = @saved_idea(if ruling is :merged(into) { into } else { idea_id })
  snapshot = Snapshot {
    title: idea.wording.title,
    home_title: home.wording.title,
    status: home.status,
  }

  id = tx.new_id()
  @decisions.insert(id, Decision { idea_id, staff_id: tx.user_id, at: tx.now, ruling, snapshot })

  @give_updates(earlier, id, earlier.audience(idea_id, closes, tx.user_id, tx.members), tx.now)
}

fn State.give_updates(edit self, earlier: State, id: Str, readers: Set<Text>, now: Moment) {
  for reader_id in readers {
    invariant every key: (Text, Text) {
      if key.1 == id and readers.has(key.0) and not _rest.has(key.0) {
        (old @updates).row(key) is none
          and @updates.row(key) is some(update)
          and not update.is_read
          and update.votes_back == @wallet_of(key.0).spare - earlier.wallet_of(key.0).spare
      } else {
        @updates.row(key) == (old @updates).row(key)
      }
    }

    invariant every user_id: Text {
      @mail_waits.row(user_id) == (old @mail_waits).row(user_id)
        or ((old @mail_waits).row(user_id) is none and @mail_waits.row(user_id) == now + mail_wait)
    }

    // A decision changes no allowance, so the spare votes that they've gained are just those that
    // it gave back, from however many parts. Their refunds can't say, as some may be from earlier.
    votes_back = @wallet_of(reader_id).spare - earlier.wallet_of(reader_id).spare
    @updates.insert((reader_id, id), Update { votes_back })
    @hold_for_mail(reader_id, id, now)
  }
}

fn State.saved_idea(self, id: Int) -> Idea {
  @ideas.get(id) else panic("a decision is only about ideas that exist")
}

// ## Reading

pub fn State.mark_read(edit self, tx: Tx, id: Str) {
  update = @updates.get((tx.user_id, id)) else fail calls.not_found("There's no such update.")
  @updates.put((tx.user_id, id), Update { ..update, is_read: true })
  @outbox.remove((tx.user_id, id))
}

// Decisions' ids sort in the order that they were saved, so this leaves any later update unread.
pub fn State.mark_read_through(edit self, tx: Tx, newest_id: Str) {
  claim every key: (Text, Text) {
    if key.0 != tx.user_id or key.1 > newest_id { @updates.row(key) == (old @updates).row(key) }
  }

  for (_, id) in @updates.all_with_key(it => it.unread, tx.user_id).keys() {
    invariant every key: (Text, Text) {
      (@updates.row(key) is none) == ((old @updates).row(key) is none)
    }

    if id <= newest_id { @mark_read(tx, id) }
  }
}
