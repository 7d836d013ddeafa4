// Facts about chains of merges, for the proofs in other files.
part of nesting

// ## One merge at a time

proof fn is_part_of_itself(ideas: Ideas, id: Int) { claim is_part_of(ideas, id, id) }

pub proof fn first_merge(ideas: Ideas, id: Int, whole: Int) {
  claim is_part_of(ideas, id, whole)
    == (id == whole or (parent(ideas, id) is some(next) and is_part_of(ideas, next, whole)))

  is_part_of_itself(ideas, id)
  if parent(ideas, id) is some(next) {
    prove every merges: Merges {
      if leads_to(ideas, next, whole, merges.count) { is_part_of(ideas, id, whole) }
    } by {
      counted(ideas, id, whole, Merges { count: max(merges.count, 0) + 1 })
    }

    prove every merges: Merges {
      if id != whole and leads_to(ideas, id, whole, merges.count) { is_part_of(ideas, next, whole) }
    } by {
      counted(ideas, next, whole, Merges { count: merges.count - 1 })
    }
  }
}

pub proof fn first_merges(ideas: Ideas, whole: Int) {
  claim is_part_of(ideas, whole, whole)
  claim every id: Int {
    match parent(ideas, id) {
      some(next) => is_part_of(ideas, id, whole) == (id == whole or is_part_of(ideas, next, whole))
      none => is_part_of(ideas, id, whole) == (id == whole)
    }
  } by {
    first_merge(ideas, id, whole)
  }
}

proof fn counted(ideas: Ideas, id: Int, whole: Int, merges: Merges) {
  require leads_to(ideas, id, whole, merges.count)
  claim is_part_of(ideas, id, whole)
}

// Induction: what's true of an idea, and passes to whatever is merged in, is true of all its parts.
pub proof fn passes_down(ideas: Ideas, whole: Int, holds: fn(Int) -> Bool) {
  require holds(whole)
  require every id: Int {
    if parent(ideas, id) is some(next) and holds(next) { holds(id) }
  }

  claim every id: Int {
    if is_part_of(ideas, id, whole) { holds(id) }
  }

  prove every id: Int {
    if is_part_of(ideas, id, whole) { holds(id) }
  } by {
    prove every merges: Merges {
      if leads_to(ideas, id, whole, merges.count) { holds(id) }
    } by {
      passes_down_to(ideas, id, whole, merges.count, holds)
    }
  }
}

proof fn passes_down_to(ideas: Ideas, id: Int, whole: Int, merges: Int, holds: fn(Int) -> Bool) {
  require holds(whole) and leads_to(ideas, id, whole, merges)
  require every other: Int {
    if parent(ideas, other) is some(next) and holds(next) { holds(other) }
  }

  claim holds(id)
  decreases max(merges, 0)

  if id != whole and parent(ideas, id) is some(next) {
    passes_down_to(ideas, next, whole, merges - 1, holds)
  }
}

// ## Parts of parts

pub proof fn parts_of_parts(ideas: Ideas, inner: Int, middle: Int, outer: Int) {
  require is_part_of(ideas, inner, middle) and is_part_of(ideas, middle, outer)
  claim is_part_of(ideas, inner, outer)

  prove every id: Int {
    if parent(ideas, id) is some(next) and is_part_of(ideas, next, outer) {
      is_part_of(ideas, id, outer)
    }
  } by {
    first_merge(ideas, id, outer)
  }

  passes_down(ideas, middle, id => is_part_of(ideas, id, outer))
}

pub proof fn last_merge(ideas: Ideas, id: Int, middle: Int) {
  require is_part_of(ideas, id, middle)
  claim if parent(ideas, middle) is some(outer) { is_part_of(ideas, id, outer) }

  if parent(ideas, middle) is some(outer) {
    first_merge(ideas, middle, outer)
    parts_of_parts(ideas, id, middle, outer)
  }
}

// Whatever an idea is part of belongs to the same combined idea. So it has only one of those.
pub proof fn same_home(ideas: Ideas, id: Int, whole: Int, home: Int) {
  require is_home_of(ideas, id, home) and is_part_of(ideas, id, whole)
  claim is_part_of(ideas, whole, home)
  claim if parent(ideas, whole) is none { whole == home }

  passes_down(
    ideas,
    whole,
    inner => is_part_of(ideas, whole, home) or not is_part_of(ideas, inner, home),
  )
}

// ## Adding a merge, or taking one away

pub proof fn parts_stay(fewer: Ideas, more: Ideas, whole: Int) {
  require every id: Int {
    parent(fewer, id) is none or parent(more, id) == parent(fewer, id)
  }

  claim every id: Int {
    if is_part_of(fewer, id, whole) { is_part_of(more, id, whole) }
  }

  first_merges(more, whole)
  passes_down(fewer, whole, id => is_part_of(more, id, whole))
}

// A merge adds all of the merged idea's parts to the other idea, and to whatever that's part of.
pub proof fn parts_after_merge(joined: Ideas, apart: Ideas, id: Int, into: Int, whole: Int) {
  require has_one_more_merge(joined, apart, id, into)
  claim every inner: Int {
    is_part_of(joined, inner, whole)
      == (is_part_of(apart, inner, whole)
        or (is_part_of(apart, inner, id) and is_part_of(apart, into, whole)))
  }

  prove every inner: Int {
    if is_part_of(joined, inner, whole) {
      is_part_of(apart, inner, whole)
        or (is_part_of(apart, inner, id) and is_part_of(apart, into, whole))
    }
  } by {
    passes_down(
      joined,
      whole,
      other => is_part_of(apart, other, whole)
        or (is_part_of(apart, other, id) and is_part_of(apart, into, whole)),
    )
  }

  parts_stay(apart, joined, whole)
  parts_stay(apart, joined, id)
  first_merge(joined, id, whole)
  prove every inner: Int {
    if is_part_of(apart, inner, id) and is_part_of(apart, into, whole) {
      is_part_of(joined, inner, whole)
    }
  } by {
    parts_of_parts(joined, inner, id, whole)
  }
}

// ## The climb in State.find_home

// Without a circle, the climb passes no idea twice, so it ends before it runs out of them.
pub spec fn is_climb(ideas: Ideas, passed: [Int], current: Int) -> Bool {
  (every id in passed {
    parent(ideas, id) is some(next) and is_part_of(ideas, next, current)
  }) and (if has_no_circle(ideas) { passed.all_distinct(id => id) })
}

pub proof fn climb_is_short(ideas: Ideas, passed: [Int], current: Int) {
  require is_climb(ideas, passed, current)
  claim if has_no_circle(ideas) { passed.size <= ideas.count_in(:all) }

  if has_no_circle(ideas) {
    pigeonhole(passed, id => id, ideas.entries().map(row => row.0))
  }
}

// ## The walk in State.family_of

// `found` has the parts that the walk has looked into, and `waiting` those that it has yet to.
pub spec fn is_walk(ideas: Ideas, whole: Int, found: [Int], waiting: [Int]) -> Bool {
  opaque

  (every id: Int {
    (found.has(id) or waiting.has(id))
      == (id == whole or (parent(ideas, id) is some(next) and found.has(next)))
  })
    and (every id: Int {
      if found.has(id) or waiting.has(id) { is_part_of(ideas, id, whole) }
    })
    and (if has_no_circle(ideas) { (found + waiting).all_distinct(id => id) })
}

pub proof fn walk_starts(ideas: Ideas, whole: Int, found: [Int], waiting: [Int]) {
  require found.is_empty() and waiting == [whole]
  claim is_walk(ideas, whole, found, waiting)
}

pub proof fn walk_goes_on(
  ideas: Ideas,
  whole: Int,
  found: [Int],
  waiting: [Int],
  member: Int,
  merged_in: [Int],
) {
  require is_walk(ideas, whole, found, waiting + [member])
  require every id: Int { merged_in.has(id) == (parent(ideas, id) == member) }
  require merged_in.all_distinct(id => id)
  claim is_walk(ideas, whole, found + [member], waiting + merged_in)

  prove every id in merged_in { is_part_of(ideas, id, whole) } by { first_merge(ideas, id, whole) }

  if has_no_circle(ideas) {
    prove (found + [member] + (waiting + merged_in)).all_distinct(id => id)
  }
}

pub proof fn walk_ends(ideas: Ideas, whole: Int, found: [Int], waiting: [Int]) {
  require is_walk(ideas, whole, found, waiting) and waiting.is_empty()
  claim are_parts_of(ideas, found, whole)

  passes_down(ideas, whole, id => found.has(id))
}
