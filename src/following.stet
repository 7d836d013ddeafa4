// Who follows which idea. People follow what they posted or ever backed, unless they've since
// chosen otherwise. So only those choices are saved, and older data needs no converting.
part of state

// Whether they follow this very idea.
spec fn State.is_follower(self, user_id: Str, idea_id: Int) -> Bool {
  if @follow_choices.row((idea_id, user_id)) is some(choice) {
    choice
  } else {
    @ideas.row(idea_id)?.author_id == user_id or @has_ever_backed(user_id, idea_id)
  }
}

spec fn State.has_ever_backed(self, user_id: Str, idea_id: Int) -> Bool {
  any key: Text {
    @backings.row(key) is some(held) and held.customer_id == user_id and held.idea_id == idea_id
  }
}

fn State.follows(self, user_id: Str, idea_id: Int) -> Bool {
  claim result == @is_follower(user_id, idea_id)

  if @follow_choices.get((idea_id, user_id)) is some(choice) { return choice }
  @ideas.read(idea_id, idea => idea.author_id == user_id) == true
    or @backings.find(it => it.pair, (user_id, idea_id)) is not none
}

// Everyone who follows this very idea. Someone may be listed more than once.
fn State.followers_of(self, idea_id: Int) -> List<Text> {
  claim every user_id: Text { result.has(user_id) == @is_follower(user_id, idea_id) }

  var people = @choosers_of(idea_id) + @all_time_backers_of(idea_id)
  if @ideas.get(idea_id) is some(idea) { people.push(idea.author_id) }
  people.filter(user_id => @follows(user_id, idea_id))
}

fn State.choosers_of(self, idea_id: Int) -> List<Text> {
  claim every user_id: Text {
    if @follow_choices.row((idea_id, user_id)) is not none { result.has(user_id) }
  }

  @follow_choices.all().under(idea_id).keys().map(key => key.1)
}

// This includes those whose votes have since gone.
fn State.all_time_backers_of(self, idea_id: Int) -> List<Text> {
  claim every user_id: Text { result.has(user_id) == @has_ever_backed(user_id, idea_id) }

  rows = @backings.all_with_key(it => it.idea, idea_id).to_list()
  prove every (key, held) in rows { @backings.row(key) == held and held.idea_id == idea_id }
  rows.map(((_, held)) => held.customer_id)
}

// Like a vote, a follow is kept under the idea that was pressed, even if that has been merged.
pub fn State.follow(edit self, tx: Tx, idea_id: Int) {
  claim succeeds == (@ideas.row(idea_id) is not none)
  claim if succeeds { @is_follower(tx.user_id, idea_id) }
  claim @follow_choices.differs_only_at(old @follow_choices, (idea_id, tx.user_id))

  @check_idea_exists(idea_id)
  @follow_choices.put((idea_id, tx.user_id), true)
}

// Ends the caller's follow on every part of the combined idea that this one belongs to.
pub fn State.unfollow(edit self, tx: Tx, idea_id: Int) {
  claim succeeds == (@ideas.row(idea_id) is not none)
  claim if succeeds {
    every other: Int {
      @is_follower(tx.user_id, other)
        == ((old self).is_follower(tx.user_id, other)
          and not nesting.have_same_home(@ideas, other, idea_id))
    }
  }

  @check_idea_exists(idea_id)
  for member in @family_of(@home_of(idea_id)) {
    if @follows(tx.user_id, member) { @follow_choices.put((member, tx.user_id), false) }
  }
}
