// What the server saves. Its parts say who may see it, how votes and merges change it, who follows
// what and is told of it, how much a customer may post, and which rules every change has to follow.
part access
part following
part ledger
part merging
part outbox
part posting
part rules
part telling

import calls
import server/backend { Staff, User }
import server/members
import server/private_rows { Private }
import server/saved_state { Tx }
import server/store
import ../share/allowance { Allowance }
import ../share/direction { isolated }
import ../share/status { Status }
import ../share/wording { Details, Wording }
import ./legibility { is_readable }
import ./nesting {
  Ideas, are_parts_of, has_no_circle, is_home_of, is_on_board, is_part_of, parent, takes_votes,
}
import ./roles { Role }
import ./rows {
  Backing, BackingIndexes, Comment, CommentIndexes, Decision, DecisionIndexes, Idea, IdeaIndexes,
  InviterIndexes, MailStage, Merge, Note, Refund, Ruling, Snapshot, Update, UpdateIndexes, UserName,
  WaitIndexes, Wallet,
}

pub type State {
  // By user id. Show these to others, and not email addresses.
  pub names: store.Table<Text, UserName> = store.Table(),

  // By user id, the id of whoever last invited them. Older data doesn't say.
  pub inviters: store.Table<Text, Text, store.InMemory, InviterIndexes> = store.Table(),
  pub readonly ideas: store.Table<Int, Idea, store.InMemory, IdeaIndexes> = store.Table(),
  pub readonly decisions: store.Table<Text, Decision, store.InMemory, DecisionIndexes> =
    store.Table(),
  pub comments: store.Table<Text, Comment, store.InMemory, CommentIndexes> = store.Table(),
  pub notes: store.Table<(Int, Text), Private<Note>> = store.Table(),  // by idea, and then by id

  // A removed comment still counts toward its author's limit. The key is its author, when it was
  // written and its id, and the row is its idea.
  pub removed_comments: store.Table<(Text, Moment, Text), Int> = store.Table(),

  // Pairs that staff have said aren't duplicates, with the older idea first, and when they said so.
  pub readonly kept_apart: store.Table<(Int, Int), Moment> = store.Table(),

  // What staff last set everyone's allowance to. Whoever has no saved wallet has this many spare.
  pub readonly starting_allowance: Allowance = 10,

  // Who backed what is private, so other modules can only get these rows from access.stet.
  backings: store.Table<Text, Backing, store.InMemory, BackingIndexes> = store.Table(),
  wallets: store.Table<Text, Wallet> = store.Table(),  // by user id
  totals: store.Table<Int, Size> = store.Table(),      // the votes placed on each idea

  // What someone follows is private too. By idea and user id, this says whether they last pressed
  // Follow or Unfollow, if they haven't voted for that idea since.
  follow_choices: store.Table<(Int, Text), Bool> = store.Table(),

  // By reader, and then by decision. These are private as well.
  updates: store.Table<(Text, Text), Update, store.InMemory, UpdateIndexes> = store.Table(),
  outbox: store.Table<(Text, Text), MailStage> = store.Table(),  // by the update's key

  // When each running wait for a mail ends, by user id.
  mail_waits: store.Table<Text, Moment, store.InMemory, WaitIndexes> = store.Table(),
  mail_off: store.Table<Text, Moment> = store.Table(),  // who has turned these mails off, and when
}

pub State is store.Tables

pub const database = saved_state.Database<State>.new()

// Users sign in with an email address that they've shown is theirs. Their session is in a cookie.
pub const store_options: saved_state.Options = saved_state.Options {
  members: members.Options {
    token_transport: :cookie,
    names: :confirmed_emails,
    top_role: Role.admin.rank(),  // This lets one admin remove another who has left.
  },
}

// ## Changing ideas

// Returns the new idea's number.
pub fn State.post(edit self, tx: Tx, wording: Wording) -> Int {
  claim if succeeds and (old self).is_valid() { @is_valid() }

  id = @ideas.size() + 1
  @ideas.insert(id, Idea { wording, author_id: tx.user_id, posted_at: tx.now })
  proof nesting.editing(old @ideas, @ideas, id)
  id
}

pub fn State.reword(edit self, id: Int, wording: Wording, by_staff: Bool) {
  claim if succeeds and (old self).is_valid() { @is_valid() }

  // Saving the same words is no change, and other words put a decision out of date.
  claim if succeeds and (old @ideas).row(id) is some(was) {
    if was.wording == wording {
      identical(self, old self)
    } else {
      @ideas.row(id) is some(now) and now.wording == wording and now.revision > was.revision
    }
  }

  var idea = @idea(id)
  if wording == idea.wording { return }
  if by_staff { idea.is_reworded_by_staff = true } else { idea.customer_rewordings += 1 }
  @ideas.put(id, Idea { ..idea, wording, revision: idea.revision + 1 })
  proof nesting.editing(old @ideas, @ideas, id)
}

// Whether this change of status closes an idea, and so gives its votes back. Going from finished to
// declined doesn't, since it's closed already.
fn is_closing(from: Status, to: Status) -> Bool { from.is_active and not to.is_active }

pub fn State.set_status(edit self, edit tx: Tx, id: Int, status: Status, reason: Details = "") {
  spec closes = is_on_board(old @ideas, id) and status is :finished | :declined
  claim succeeds
    == ((old @ideas).row(id) is some(was) and was.merge is none and was.status != status)
  claim if succeeds {
    @ideas.row(id) is some(now) and now.merge is none and now.status == status
  }

  claim @ideas.differs_only_at(old @ideas, id)
  claim if succeeds and (old self).is_valid() { @is_valid() }
  claim if closes {
    every other: Int {
      if is_part_of(old @ideas, other, id) { not takes_votes(@ideas, other) }
    }
  }

  claim if succeeds { @has_told(old self, id, closes, tx.user_id, tx.members) }

  // Closing an idea gives back every vote on each of its parts. No other vote is touched.
  claim if has_no_circle(old @ideas) {
    every key: Text {
      if closes
          and (old @backings).row(key) is some(held)
          and is_part_of(old @ideas, held.idea_id, id) {
        is_refunded((old @backings).row(key), @backings.row(key))
      } else {
        @backings.row(key) == (old @backings).row(key)
      }
    }
  }

  idea = @idea(id)
  if idea.status == status { fail calls.invalid("This idea is already {status.name}.") }
  if idea.merge is not none {
    fail calls.invalid("This idea is merged, so set the status of the combined idea instead.")
  }

  earlier = copy self
  gives_back = is_closing(idea.status, status)
  if gives_back {
    family = @family_of(id)
    for done, member in family {
      invariant if has_no_circle(old @ideas) {
        every key: Text {
          if (old @backings).row(key) is some(held) and family[..done].has(held.idea_id) {
            is_refunded((old @backings).row(key), @backings.row(key))
          } else {
            @backings.row(key) == (old @backings).row(key)
          }
        }
      }

      @give_back_votes(member, status, tx.now)
    }
  }

  @ideas.put(id, Idea { ..idea, status, decided_at: tx.now, revision: idea.revision + 1 })
  @record(edit tx, earlier, id, :marked(status, reason), closes: gives_back)
  proof if closes { nesting.closing(old @ideas, @ideas, id) }
  proof nesting.editing(old @ideas, @ideas, id)
}
