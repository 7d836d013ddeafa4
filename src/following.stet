// Who follows which idea. People follow what they posted or ever backed, unless they've since
// chosen otherwise. So only those choices are saved, and older data needs no converting.
part of state

// Whether they follow this very idea.
fn State.follows(self, user_id: Str, idea_id: Int) -> Bool {
  if @follow_choices.get((idea_id, user_id)) is some(choice) { return choice }
  @ideas.read(idea_id, idea => idea.author_id == user_id) == true
    or @backings.find(it => it.pair, (user_id, idea_id)) is not none
}

// Everyone who follows this very idea. Someone may be listed more than once.
fn State.followers_of(self, idea_id: Int) -> List<Text> {
  var people = @follow_choices.all().under(idea_id).keys().map(((_, user_id)) => user_id)
  people += @backings_of_idea(idea_id).map(backing => backing.customer_id)
  if @ideas.get(idea_id) is some(idea) { people.push(idea.author_id) }
  people.filter(user_id => @follows(user_id, idea_id))
}

// Like a vote, a follow is kept under the idea that was pressed, even if that has been merged.
pub fn State.follow(edit self, tx: Tx, idea_id: Int) {
  _ = @idea(idea_id)
  @follow_choices.put((idea_id, tx.user_id), true)
}

// Ends the caller's follow on every part of the combined idea that this one belongs to.
pub fn State.unfollow(edit self, tx: Tx, idea_id: Int) {
  _ = @idea(idea_id)
  for member in @family_of(@home_of(idea_id)) {
    if @follows(tx.user_id, member) { @follow_choices.put((member, tx.user_id), false) }
  }
}
