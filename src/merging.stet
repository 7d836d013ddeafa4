// Merging ideas, and undoing that. A merge only points one idea at another, and moves no votes.
// Totals are added up along those pointers when they're read, so an undo has nothing to put back,
// and merges can be undone in any order.
part of state

// The combined idea that this one belongs to, which is itself if it isn't merged.
pub fn State.home_of(self, id: Int) -> Int {
  claim is_home_of(@ideas, id, result)
  claim every other: Int {
    if is_home_of(@ideas, id, other) { other == result }
  }

  home = @find_home(id) else panic("an invariant rules out a circle of merges")
  prove every other: Int {
    if is_home_of(@ideas, id, other) { other == home }
  } by {
    nesting.same_home(@ideas, id, other, home)
  }

  home
}

// Returns none if the merges go round in a circle.
fn State.find_home(self, id: Int) -> Int? {
  claim if result is some(home) { is_home_of(@ideas, id, home) } else { not has_no_circle(@ideas) }

  var current = id
  spec var passed: [Int] = []
  for count in 0..@ideas.size() + 1 {
    // The climb only reaches ideas that this one is part of.
    invariant is_part_of(@ideas, id, current)
    invariant passed.size == count and nesting.is_climb(@ideas, passed, current)

    next = @merged_into(current) else return current
    proof nesting.last_merge(@ideas, id, current)
    spec passed = passed + [current]
    current = next
  }

  proof nesting.climb_is_short(@ideas, passed, current)
  none
}

fn State.merged_into(self, id: Int) -> Int? { try @ideas.read(id, idea => idea.merge?.into) }

// This idea, and then everything that's merged into it, directly or through another.
pub fn State.family_of(self, id: Int) -> List<Int> {
  claim are_parts_of(@ideas, result, id)
  claim if has_no_circle(@ideas) { result.all_distinct(member => member) }

  var family = List<Int>(), waiting: List<Int> = [id]
  proof nesting.walk_starts(@ideas, id, family, waiting)
  loop {
    invariant nesting.is_walk(@ideas, id, family, waiting)

    member = waiting.pop() else break
    merged_in = @merged_straight_into(member)
    proof nesting.walk_goes_on(@ideas, id, family, waiting, member, merged_in)
    family.push(member)
    waiting.append(merged_in)
  }

  proof nesting.walk_ends(@ideas, id, family, waiting)
  family
}

fn State.merged_straight_into(self, id: Int) -> List<Int> {
  claim every other: Int { result.has(other) == (parent(@ideas, other) == id) }
  claim result.all_distinct(member => member)

  @ideas.all_with_key(it => it.merged_into, id).reversed().keys()
}

pub spec fn State.votes_toward(self, id: Int) -> Int { nesting.votes_within(@ideas, @totals, id) }

pub fn State.combined_votes(self, id: Int) -> Size {
  claim if has_no_circle(@ideas) { result == @votes_toward(id) }

  family = @family_of(id)
  proof if has_no_circle(@ideas) { nesting.parts_add_up(@ideas, @totals, family, id) }
  family.sum(member => @votes_on(member))
}

// For an idea that's closed, the votes that were given back from the parts that it has now.
pub fn State.returned_votes(self, id: Int) -> Size {
  @family_of(id).sum(member => @backings.sum_by(it => it.returned, member))
}

// A merged idea goes by the status of the combined one.
pub fn State.status_of(self, id: Int) -> Status { @idea(@home_of(id)).status }

// The ideas that have this status, apart from those that are merged into another.
pub fn State.ideas_that_are(self, status: Status) -> List<Int> {
  claim every id: Int {
    result.has(id)
      == (@ideas.row(id) is some(idea) and idea.merge is none and idea.status == status)
  }

  @ideas.all_with_key(it => it.status, status.name).keys()
}

// The ideas that are on the board, oldest first.
pub fn State.active_ideas(self) -> List<Int> {
  claim every id: Int { result.has(id) == is_on_board(@ideas, id) }

  Status.all.filter(status => status.is_active).flat_map(status => @ideas_that_are(status)).sorted()
}

fn State.is_active(self, id: Int) -> Bool {
  claim if result { takes_votes(@ideas, id) }

  @find_home(id) is some(home) and @ideas.read(home, idea => idea.status.is_active) == true
}

pub fn State.merge(edit self, edit tx: Tx, id: Int, into: Int) {
  claim succeeds == (id != into and is_on_board(old @ideas, id) and is_on_board(old @ideas, into))
  claim if succeeds { @ideas.get(id)?.merge?.into == into }
  claim if succeeds and (old self).is_valid() { @is_valid() }
  claim @ideas.get(id)?.status == old @ideas.get(id)?.status
  claim @ideas.differs_only_at(old @ideas, id)

  claim if succeeds { @has_told(old self, id, false, tx.user_id, tx.members) }

  // The other idea gains all of this one's votes, and no other total changes.
  claim if succeeds {
    every whole: Int {
      @votes_toward(whole)
        == (old self).votes_toward(whole)
          + if whole == into { (old self).votes_toward(id) } else { 0 }
    }
  }

  if id == into { fail calls.invalid("An idea can't be merged into itself.") }
  duplicate = @idea(id)
  check_can_merge(duplicate)
  check_can_merge(@idea(into))
  earlier = copy self
  merge = Merge { into, at: tx.now }
  @ideas.put(id, Idea { ..duplicate, merge, revision: duplicate.revision + 1 })
  @record(edit tx, earlier, id, :merged(into))
  proof nesting.editing(old @ideas, @ideas, id)
  proof nesting.merging(old @ideas, @ideas, @totals, id, into)
}

// Merging into a closed idea would give votes back, and then the merge couldn't be undone.
fn check_can_merge(idea: Idea) {
  title = isolated(idea.wording.title)
  if idea.merge is not none {
    fail calls.invalid("“{title}” is already merged into another idea.")
  }

  if not idea.status.is_active {
    fail calls.invalid(
      "“{title}” is {idea.status.name}. Only open and planned ideas can be merged."
    )
  }
}

pub fn State.undo_merge(edit self, edit tx: Tx, id: Int) {
  // A mistaken merge can always be undone, whatever has happened since.
  claim succeeds == (old @ideas.get(id)?.merge is not none)
  claim @ideas.get(id)?.merge is none
  claim if succeeds and (old self).is_valid() { @is_valid() }
  claim @ideas.get(id)?.status == old @ideas.get(id)?.status
  claim @ideas.differs_only_at(old @ideas, id)

  claim if succeeds { @has_told(old self, id, false, tx.user_id, tx.members) }

  // This idea keeps its votes. Whatever it was inside loses just those, and no other total changes.
  claim if parent(old @ideas, id) is some(into) and has_no_circle(old @ideas) {
    every whole: Int {
      @votes_toward(whole)
        == (old self).votes_toward(whole)
          - if is_part_of(old @ideas, into, whole) { (old self).votes_toward(id) } else { 0 }
    }
  }

  idea = @idea(id)
  merge = idea.merge
    else fail calls.invalid("“{isolated(idea.wording.title)}” isn't merged into anything.")

  earlier = copy self
  @ideas.put(id, Idea { ..idea, merge: none, revision: idea.revision + 1 })
  @record(edit tx, earlier, id, :separated(merge.into))
  @keep_apart(id, merge.into, tx.now)
  proof nesting.editing(old @ideas, @ideas, id)
  proof if has_no_circle(old @ideas) {
    nesting.undoing(old @ideas, @ideas, @totals, id, merge.into)
  }
}

// Stops two ideas from being suggested as duplicates. Staff can still merge them.
pub fn State.keep_apart(edit self, first: Int, second: Int, now: Moment) {
  @kept_apart.put((min(first, second), max(first, second)), now)
}
