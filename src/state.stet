// What the server saves, and the rules that every change has to follow.
part access

import server/members
import server/saved_state { Tx }
import server/store
import ../share/wording { Wording }
import ./roles { Role }
import ./rows { Idea, UserName }

pub type State {
  // By user id. Show these to others, and not email addresses.
  pub names: store.Table<Text, UserName> = store.Table(),
  pub readonly ideas: store.Table<Int, Idea> = store.Table(),  // numbered from 1
}

pub State is store.Tables

pub const database = saved_state.Database<State>.new()

// Users sign in with an email address that they've shown is theirs. Their session is in a cookie.
pub const store_options: saved_state.Options = saved_state.Options {
  members: members.Options {
    token_transport: :cookie,
    names: :confirmed_emails,
    top_role: Role.admin.rank(),  // This lets one admin remove another who has left.
  },
}

pub State is saved_state.Stored {
  keeps_members = true
  keeps_jobs = true
  staff_role = Role.staff.rank()  // The lowest rank for an export that takes `Staff`.

  // This runs after every change, whichever mutation made it. If a rule is broken, nothing is
  // saved.
  fn rules(before: State, after: State, edit tx: Tx) {
    // A new table won't compile until it's listed here.
    State { names, ideas } = after
    is_staff = tx.role >= Role.staff.rank()

    only_own_name = names.all_changes(before.names, (id, _, _) => id == tx.user_id)
    tx.guard_rule("only staff can set someone else's name", only_own_name or is_staff)

    are_signed = ideas.all_changes(before.ideas, (_, was, now) => {
      now is some(idea) and idea.author_id == (was?.author_id else tx.user_id)
    })

    tx.guard_rule("an idea stays on the board, in the name of whoever posted it", are_signed)
  }
}

// Returns the new idea's number.
pub fn State.post(edit self, tx: Tx, wording: Wording) -> Int {
  id = @ideas.size() + 1
  @ideas.insert(id, Idea { wording, author_id: tx.user_id, posted_at: tx.now })
  id
}
