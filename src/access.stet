// Who may see and do what. Queries and mutations ask these functions, or take `Staff`, and don't
// test the user themselves.
part of state

pub fn State.name_of(self, user_id: Str) -> Text { @names.get(user_id) else "" }

// Everyone who is signed in may read every idea.
pub fn State.idea(self, id: Int) -> Idea {
  @ideas.get(id) else fail calls.not_found("There's no such idea.")
}

// ## Votes

pub fn may_vote(user: User) -> Bool { user.role < Role.staff.rank() }

pub fn State.own_wallet(self, user: User) -> Wallet { @wallet_of(user.id) }

pub fn State.own_votes_on(self, user: User, idea_id: Int) -> Int {
  @backings.find(it => it.pair, (user.id, idea_id))?.1.votes else 0
}
