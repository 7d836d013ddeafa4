// Facts about combined votes, for the proofs in other files.
part of nesting

pub proof fn parts_add_up(ideas: Ideas, totals: Totals, parts: [Int], whole: Int) {
  require are_parts_of(ideas, parts, whole) and parts.all_distinct(id => id)
  claim parts.sum(id => totals.row(id) else 0) == votes_within(ideas, totals, whole)

  rows_add_up(totals, parts)
}

proof fn rows_add_up(totals: Totals, ids: [Int]) {
  require ids.all_distinct(id => id)
  claim ids.sum(id => totals.row(id) else 0)
    == totals.entries().sum(((id, votes)) => if ids.has(id) { votes } else { 0 })

  if ids.last() is some(last) {
    spec others = ids[..ids.size - 1]
    rows_add_up(totals, others)
  }
}

// Votes on a part count toward everything that it's part of, and toward nothing else.
pub proof fn voting(ideas: Ideas, before: Totals, after: Totals, id: Int, added: Int) {
  require after.differs_only_at(before, id)
  require (after.row(id) else 0) == (before.row(id) else 0) + added
  claim every whole: Int {
    votes_within(ideas, after, whole)
      == votes_within(ideas, before, whole) + if is_part_of(ideas, id, whole) { added } else { 0 }
  }
}

// A merge adds the merged idea's votes to the other idea, and to whatever that's part of.
pub proof fn votes_after_merge(
  joined: Ideas,
  apart: Ideas,
  totals: Totals,
  id: Int,
  into: Int,
  whole: Int,
) {
  require has_one_more_merge(joined, apart, id, into) and not is_part_of(apart, into, id)
  claim votes_within(joined, totals, whole)
    == votes_within(apart, totals, whole)
      + if is_part_of(apart, into, whole) { votes_within(apart, totals, id) } else { 0 }
  claim is_part_of(joined, into, whole) == is_part_of(apart, into, whole)

  parts_after_merge(joined, apart, id, into, whole)
  if is_part_of(apart, into, whole) {
    prove every inner: Int {
      if is_part_of(apart, inner, id) { not is_part_of(apart, inner, whole) }
    } by {
      if is_part_of(apart, inner, whole) {
        same_home(apart, inner, whole, id)
        parts_of_parts(apart, into, whole, id)
      }
    }
  }
}

pub proof fn merging(before: Ideas, after: Ideas, totals: Totals, id: Int, into: Int) {
  require has_one_more_merge(after, before, id, into)
    and id != into
    and parent(before, into) is none
  claim every whole: Int {
    votes_within(after, totals, whole)
      == votes_within(before, totals, whole)
        + if whole == into { votes_within(before, totals, id) } else { 0 }
  } by {
    first_merge(before, into, id)
    votes_after_merge(after, before, totals, id, into, whole)
  }
}

pub proof fn undoing(before: Ideas, after: Ideas, totals: Totals, id: Int, into: Int) {
  require has_one_more_merge(before, after, id, into) and has_no_circle(before)
  claim every whole: Int {
    votes_within(after, totals, whole)
      == votes_within(before, totals, whole)
        - if is_part_of(before, into, whole) { votes_within(before, totals, id) } else { 0 }
  } by {
    parts_stay(after, before, id)
    votes_after_merge(before, after, totals, id, into, id)
    votes_after_merge(before, after, totals, id, into, whole)
  }
}
