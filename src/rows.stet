// The rows that the server saves. None of these is sent to the page as it is.
import server/store
import ../share/allowance { Allowance }
import ../share/status { Status }
import ../share/wording { Details, Message, Wording }

pub type UserName = Text
  where not it.is_blank() and it.char_count() <= 100,
    "Enter a name of up to 100 characters, with at least one letter or digit."

pub data InviterIndexes { inviter: store.Index<Text> }

pub InviterIndexes is store.Indexes<Text, Text> {
  fn add_keys(edit self, _invitee_id: Text, inviter_id: Text) { @inviter.add(inviter_id) }
}

pub data Idea {
  wording: Wording,
  author_id: Text,
  posted_at: Moment,
  status: Status = :open,  // While it's merged, this waits unused for an undo.
  merge: Merge? = none,
  decided_at: Moment? = none,  // when staff last set its status
  revision: Int = 1,  // This goes up with each change that staff should see before they decide.
  is_reworded_by_staff: Bool = false,
  customer_rewordings: Size = 0,  // This leaves out any in older data.
} where merge is none or status.is_active

pub Idea is store.Row { removed = ["final_votes"] }

pub data Merge { into: Int, at: Moment }

pub data IdeaIndexes {
  merged_into: store.Index<Int>,
  status: store.Index<Text>,            // This leaves out the ideas that are merged.
  posted: store.Index<(Text, Moment)>,  // by whom, and when
}

pub IdeaIndexes is store.Indexes<Int, Idea> {
  fn add_keys(edit self, _id: Int, idea: Idea) {
    @posted.add((idea.author_id, idea.posted_at))
    if idea.merge is some(merge) {
      @merged_into.add(merge.into)
    } else {
      @status.add(idea.status.name)
    }
  }
}

// One customer's votes on one idea. The row stays when its votes have gone, so that their page can
// say what became of everything that they backed.
pub data Backing {
  customer_id: Text,
  idea_id: Int,
  votes: Size,
  backed_at: Moment,
  refund: Refund? = none,  // This is cleared if they vote for the idea again.
}

// Votes that were given back, because their idea was closed or their owner's account was disabled.
pub data Refund {
  votes: Size,
  at: Moment,
  status: Status?,              // what the idea was closed as, or none if the account was disabled
  is_superseded: Bool = false,  // Its idea has since been back on the board, and closed again.
}

// The votes that this gave back the last time that its idea was closed. Both an idea's count of
// returned votes and its list of backers come from here.
pub fn Backing.returned(self) -> Size {
  refund = @refund else return 0
  if refund.status is none or refund.is_superseded { 0 } else { refund.votes }
}

pub data BackingIndexes {
  customer: store.Index<Text>,
  idea: store.Index<Int>,
  pair: store.Index<(Text, Int)>,
  returned: store.Index<Int>,  // This adds up what each idea gave back.
}

pub BackingIndexes is store.Indexes<Text, Backing> {
  fn add_keys(edit self, _id: Text, backing: Backing) {
    @customer.add(backing.customer_id)
    @idea.add(backing.idea_id)
    @pair.add_unique((backing.customer_id, backing.idea_id))
    @returned.add_amount(backing.idea_id, backing.returned())
  }
}

pub data Wallet { allowance: Allowance, spare: Size } where spare <= allowance

pub fn Wallet.placed(self) -> Int { @allowance - @spare }

// A line of the history.
pub data Decision {
  idea_id: Int,
  staff_id: Text,
  at: Moment,
  ruling: Ruling,
  snapshot: Snapshot? = none,  // Decisions from before there were updates have none.
}

// How things stood just after a decision: the idea's title, and the title and status of the
// combined idea that it then belonged to, which is itself unless it was merged.
pub data Snapshot { title: Text, home_title: Text, status: Status }

pub type Ruling = marked(status: Status, reason: Details) | merged(into: Int) | separated(from: Int)

pub data DecisionIndexes { idea: store.Index<Int> }

pub DecisionIndexes is store.Indexes<Text, Decision> {
  fn add_keys(edit self, _id: Text, decision: Decision) {
    @idea.add(decision.idea_id)
    if decision.ruling is :merged(other) | :separated(other) { @idea.add(other) }
  }
}

// One person's word of a decision. `votes_back` is how many of their votes that gave back.
pub data Update { votes_back: Size, is_read: Bool = false }

pub data UpdateIndexes { unread: store.Index<Text> }  // by reader

pub UpdateIndexes is store.Indexes<(Text, Text), Update> {
  fn add_keys(edit self, key: (Text, Text), update: Update) {
    if not update.is_read { @unread.add(key.0) }
  }
}

// An update that's still to be mailed is due once its reader's wait has ended.
pub type MailStage = waiting | due

pub data WaitIndexes { ends: store.Due }

pub WaitIndexes is store.Indexes<Text, Moment> {
  fn add_keys(edit self, _reader_id: Text, ends_at: Moment) { @ends.add(ends_at) }
}

pub data Comment { idea_id: Int, author_id: Text, is_from_staff: Bool, at: Moment, text: Message }

pub data CommentIndexes { idea: store.Index<Int>, posted: store.Index<(Text, Moment)> }

pub CommentIndexes is store.Indexes<Text, Comment> {
  fn add_keys(edit self, _id: Text, comment: Comment) {
    @idea.add(comment.idea_id)
    @posted.add((comment.author_id, comment.at))
  }
}

pub data Note { author_id: Text, at: Moment, text: Message }
