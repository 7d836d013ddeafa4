// What it means for one idea to be inside another. The claims about combined ideas are written in
// these terms, which share no code with the walks in merging.stet. None of this runs.
part counting_lemmas
part nesting_lemmas
part validity_lemmas

import server/store
import ./rows { Idea, IdeaIndexes }

pub type Ideas = store.Table<Int, Idea, store.InMemory, IdeaIndexes>

// The idea that this one was merged straight into.
pub spec fn parent(ideas: Ideas, id: Int) -> Int? { ideas.row(id)?.merge?.into }

// Whether following merges from `id` comes to `whole`. Every idea is a part of itself.
pub spec fn is_part_of(ideas: Ideas, id: Int, whole: Int) -> Bool {
  opaque

  any merges: Merges { leads_to(ideas, id, whole, merges.count) }
}

spec data Merges { count: Int }

spec fn leads_to(ideas: Ideas, id: Int, whole: Int, merges: Int) -> Bool {
  decreases max(merges, 0)

  id == whole
    or (merges > 0 and parent(ideas, id) is some(next) and leads_to(ideas, next, whole, merges - 1))
}

// Whether `home` is the combined idea that `id` belongs to.
pub spec fn is_home_of(ideas: Ideas, id: Int, home: Int) -> Bool {
  is_part_of(ideas, id, home) and parent(ideas, home) is none
}

pub spec fn have_same_home(ideas: Ideas, id: Int, other: Int) -> Bool {
  any home: Int {
    is_home_of(ideas, id, home) and is_home_of(ideas, other, home)
  }
}

pub spec fn is_on_board(ideas: Ideas, id: Int) -> Bool {
  ideas.row(id) is some(idea) and idea.merge is none and idea.status is :open | :planned
}

// Whether the combined idea that this one belongs to is open or planned.
pub spec fn takes_votes(ideas: Ideas, id: Int) -> Bool {
  opaque

  any home: Int { is_part_of(ideas, id, home) and is_on_board(ideas, home) }
}

// Whether it's merged into one of its own parts.
pub spec fn is_inside_itself(ideas: Ideas, id: Int) -> Bool {
  parent(ideas, id) is some(next) and is_part_of(ideas, next, id)
}

pub spec fn has_no_circle(ideas: Ideas) -> Bool {
  every id: Int { not is_inside_itself(ideas, id) }
}

pub spec fn are_parts_of(ideas: Ideas, parts: [Int], whole: Int) -> Bool {
  every id: Int { parts.has(id) == is_part_of(ideas, id, whole) }
}

// `joined` has the same merges as `apart`, and one more, of `id` into `into`.
pub spec fn has_one_more_merge(joined: Ideas, apart: Ideas, id: Int, into: Int) -> Bool {
  parent(apart, id) is none
    and parent(joined, id) == into
    and every other: Int { other == id or parent(joined, other) == parent(apart, other) }
}

// The votes that are placed on each idea itself.
pub type Totals = store.Table<Int, Size>

// An idea's combined votes: those on each of its parts, counted once.
pub spec fn votes_within(ideas: Ideas, totals: Totals, whole: Int) -> Int {
  opaque

  totals.entries().sum(((id, votes)) => if is_part_of(ideas, id, whole) { votes } else { 0 })
}
