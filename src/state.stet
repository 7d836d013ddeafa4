// What the server saves, and the rules that every change has to follow.
part access
part ledger
part merging

import calls
import server/backend { Staff, User }
import server/members
import server/private_rows { Private }
import server/saved_state { Tx }
import server/store
import ../share/allowance { Allowance }
import ../share/status { Status }
import ../share/wording { Details, Wording }
import ./roles { Role }
import ./rows {
  Backing, BackingIndexes, Comment, CommentIndexes, Decision, DecisionIndexes, Idea, IdeaIndexes,
  Merge, Note, Refund, Ruling, UserName, Wallet,
}

pub type State {
  // By user id. Show these to others, and not email addresses.
  pub names: store.Table<Text, UserName> = store.Table(),
  pub readonly ideas: store.Table<Int, Idea, store.InMemory, IdeaIndexes> = store.Table(),
  pub readonly decisions: store.Table<Text, Decision, store.InMemory, DecisionIndexes> =
    store.Table(),
  pub comments: store.Table<Text, Comment, store.InMemory, CommentIndexes> = store.Table(),
  pub notes: store.Table<(Int, Text), Private<Note>> = store.Table(),  // by idea, and then by id

  // Pairs that staff have said aren't duplicates, with the older idea first, and when they said so.
  pub readonly kept_apart: store.Table<(Int, Int), Moment> = store.Table(),

  // Who backed what is private, so other modules can only get these rows from access.stet.
  backings: store.Table<Text, Backing, store.InMemory, BackingIndexes> = store.Table(),
  wallets: store.Table<Text, Wallet> = store.Table(),  // by user id
  totals: store.Table<Int, Size> = store.Table(),      // the votes placed on each idea
}

pub State is store.Tables

pub const database = saved_state.Database<State>.new()

// Users sign in with an email address that they've shown is theirs. Their session is in a cookie.
pub const store_options: saved_state.Options = saved_state.Options {
  members: members.Options {
    token_transport: :cookie,
    names: :confirmed_emails,
    top_role: Role.admin.rank(),  // This lets one admin remove another who has left.
  },
}

pub State is saved_state.Stored {
  keeps_members = true
  keeps_jobs = true
  staff_role = Role.staff.rank()  // The lowest rank for an export that takes `Staff`.

  // This runs after every change, whichever mutation made it. If a rule is broken, nothing is
  // saved.
  fn rules(before: State, after: State, edit tx: Tx) {
    // A new table won't compile until it's listed here.
    State { names, ideas, decisions, comments, notes, kept_apart, backings, wallets, totals: _ } =
      after
    by_staff = tx.role >= Role.staff.rank()

    only_own_name = names.all_changes(before.names, (id, _, _) => id == tx.user_id)
    tx.guard_rule("only staff can set someone else's name", only_own_name or by_staff)

    are_signed = ideas.all_changes(before.ideas, (_, was, now) => {
      now is some(idea) and idea.author_id == (was?.author_id else tx.user_id)
    })

    tx.guard_rule("an idea stays on the board, in the name of whoever posted it", are_signed)

    are_own_ideas = ideas.all_old_rows(before.ideas, idea => idea.author_id == tx.user_id)
    tx.guard_rule("only its author or the staff can change an idea", are_own_ideas or by_staff)

    are_undecided = ideas.all_changes(before.ideas, (_, was, now) => {
      now?.status == (was?.status else :open) and now?.merge == was?.merge
    }) and kept_apart.all_changes(before.kept_apart, (_, _, _) => false)

    tx.guard_rule("only staff decide about ideas", are_undecided or by_staff)

    history_stays = decisions.all_changes(before.decisions, (_, was, now) => {
      was is none and now?.staff_id == tx.user_id and by_staff
    })

    tx.guard_rule("only staff add to the history, and nobody rewrites it", history_stays)

    are_own_comments = comments.all_changes(before.comments, (_, was, now) => match (was, now) {
      (none, some(added)) => added.author_id == tx.user_id and added.is_from_staff == by_staff
      (some(removed), none) => removed.author_id == tx.user_id or by_staff
      else => false
    })

    tx.guard_rule("a comment is its author's, and only they or staff remove it", are_own_comments)

    tx.guard_rule(
      "only staff write the team's notes",
      notes.all_changes(before.notes, (_, _, _) => by_staff),
    )

    are_remembered = backings.all_changes(before.backings, (_, was, now) => {
      earlier = was else return true
      now?.customer_id == earlier.customer_id and now?.idea_id == earlier.idea_id
    })

    tx.guard_rule("a vote remembers who placed it, and on which idea", are_remembered)

    are_own_votes = backings.all_changes(before.backings, (_, was, now) => {
      is_own = now?.customer_id == tx.user_id
      is_placing = (now?.votes else 0) > (was?.votes else 0)
      if is_placing { is_own and not by_staff } else { is_own or by_staff }
    })

    tx.guard_rule("only customers vote, and nobody else spends their votes", are_own_votes)

    are_refunds = backings.all_old_rows(before.backings, backing => {
      backing.customer_id == tx.user_id or not after.is_active(backing.idea_id)
    })

    tx.guard_rule("votes stay until they're taken back, or their idea is closed", are_refunds)

    allowances_stay = wallets.all_changes(before.wallets, (id, _, _) => {
      after.wallet_of(id).allowance == before.wallet_of(id).allowance
    })

    tx.guard_rule("only staff set an allowance", allowances_stay or by_staff)
  }

  // These run after every change too, and a new release tests them on the rows that it starts with.
  fn invariants(before: State, after: State, edit checks: saved_state.Checks) {
    wallets_add_up = after.backings.totals_match(
      before.backings,
      key: backing => backing.customer_id,
      amount: backing => backing.votes,
      totals: after.wallets,
      totals_before: before.wallets,
      total: wallet => wallet.allowance - wallet.spare,
    )
    checks.guard_rule("placed and spare votes add up to the allowance", wallets_add_up)

    totals_add_up = after.backings.totals_match(
      before.backings,
      key: backing => backing.idea_id,
      amount: backing => backing.votes,
      totals: after.totals,
      totals_before: before.totals,
      total: total => total,
    )
    checks.guard_rule("an idea's total is the votes placed on it", totals_add_up)

    have_homes =
      after.ideas.all_changes(before.ideas, (id, _, _) => after.find_home(id) is not none)
    checks.guard_rule("an idea never ends up inside itself", have_homes)
    if not have_homes { return }  // Adding up a family would never end.

    closed_are_empty = after.totals.all_changes(
      before.totals,
      (id, _, _) => after.may_hold_its_votes(id),
    ) and after.ideas.all_changes(before.ideas, (id, _, _) => after.may_hold_its_votes(id))
    checks.guard_rule("a finished or declined idea holds no votes", closed_are_empty)
  }
}

fn State.may_hold_its_votes(self, id: Int) -> Bool { @is_active(id) or @combined_votes(id) == 0 }

// Returns the new idea's number.
pub fn State.post(edit self, tx: Tx, wording: Wording) -> Int {
  id = @ideas.size() + 1
  @ideas.insert(id, Idea { wording, author_id: tx.user_id, posted_at: tx.now })
  id
}

pub fn State.reword(edit self, id: Int, wording: Wording) {
  idea = @idea(id)
  @ideas.put(id, Idea { ..idea, wording, revision: idea.revision + 1 })
}

pub fn State.set_status(edit self, edit tx: Tx, id: Int, status: Status, reason: Details = "") {
  var idea = @idea(id)
  if idea.status == status { fail calls.invalid("This idea is already {status.name}.") }
  if idea.merge is not none {
    fail calls.invalid("This idea is merged, so set the status of the combined idea instead.")
  }

  if idea.status.is_active and not status.is_active {
    idea.final_votes = @combined_votes(id)
    for member in @family_of(id) { @give_back_votes(member, status, tx.now) }
  }

  @ideas.put(id, Idea { ..idea, status, decided_at: tx.now, revision: idea.revision + 1 })
  @record(edit tx, id, :marked(status, reason))
}

fn State.record(edit self, edit tx: Tx, idea_id: Int, ruling: Ruling) {
  @decisions.insert(tx.new_id(), Decision { idea_id, staff_id: tx.user_id, at: tx.now, ruling })
}
