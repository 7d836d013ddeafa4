// Facts about circles, and about which ideas take votes, for the proofs in other files.
part of nesting

pub proof fn home_rules_out_circle(ideas: Ideas, id: Int, home: Int) {
  require is_home_of(ideas, id, home)
  claim not is_inside_itself(ideas, id)

  prove every inner: Int {
    if parent(ideas, inner) is some(next) and is_inside_itself(ideas, inner) {
      is_inside_itself(ideas, next)
    }
  } by {
    if parent(ideas, inner) is some(outer) {
      if outer != inner and parent(ideas, outer) is some(beyond) {
        last_merge(ideas, beyond, inner)
      }
    }
  }

  passes_down(ideas, home, inner => not is_inside_itself(ideas, inner))
}

// A merge into an idea that isn't merged can't close a circle.
proof fn no_new_circle(before: Ideas, after: Ideas) {
  require has_no_circle(before)
  require every id: Int {
    if parent(after, id) is some(next) { parent(before, id) == next or parent(after, next) is none }
  }

  claim has_no_circle(after)

  prove every id: Int { not is_inside_itself(after, id) } by {
    if parent(after, id) is not none {
      first_merges(before, id)
      passes_down(
        after,
        id,
        inner => parent(after, inner) is not none and is_part_of(before, inner, id),
      )
    }
  }
}

proof fn takes_votes_through(ideas: Ideas, id: Int) {
  claim takes_votes(ideas, id)
    == if parent(ideas, id) is some(next) {
      takes_votes(ideas, next)
    } else {
      is_on_board(ideas, id)
    }

  prove every home: Int {
    is_part_of(ideas, id, home)
      == (id == home or (parent(ideas, id) is some(next) and is_part_of(ideas, next, home)))
  } by {
    first_merge(ideas, id, home)
  }
}

// After an edit, this idea is on the board, is merged into one that is, or stands where it did.
pub spec fn still_stands(before: Ideas, after: Ideas, id: Int) -> Bool {
  is_on_board(after, id)
    or (parent(after, id) is some(next) and is_on_board(after, next))
    or (parent(after, id) == parent(before, id) and not is_on_board(before, id))
}

// Each function that saves an idea uses this, to show that the State stays valid.
pub proof fn editing(before: Ideas, after: Ideas, id: Int) {
  require after.differs_only_at(before, id)
  require if parent(after, id) is some(next) {
    parent(before, id) == next or parent(after, next) is none
  }

  claim if has_no_circle(before) { has_no_circle(after) }
  claim every other: Int {
    if takes_votes(before, other)
        and (still_stands(before, after, id) or not is_part_of(before, other, id)) {
      takes_votes(after, other)
    }
  } by {
    prove every home: Int {
      if is_part_of(before, other, home) and is_on_board(before, home) { takes_votes(after, other) }
    } by {
      parts_still_take_votes(before, after, id, home)
    }
  }

  if has_no_circle(before) { no_new_circle(before, after) }
}

proof fn parts_still_take_votes(before: Ideas, after: Ideas, id: Int, home: Int) {
  require after.differs_only_at(before, id) and is_on_board(before, home)
  claim every other: Int {
    if is_part_of(before, other, home)
        and (still_stands(before, after, id) or not is_part_of(before, other, id)) {
      takes_votes(after, other)
    }
  }

  spec stands = still_stands(before, after, id)
  prove if stands and (id == home or parent(after, id) != parent(before, id)) {
    takes_votes(after, id)
  } by {
    takes_votes_through(after, id)
  }

  prove every other: Int {
    if parent(before, other) is some(next)
        and (takes_votes(after, next) or (not stands and is_part_of(before, next, id))) {
      takes_votes(after, other) or (not stands and is_part_of(before, other, id))
    }
  } by {
    first_merge(before, other, id)
  }

  passes_down(
    before,
    home,
    other => takes_votes(after, other) or (not stands and is_part_of(before, other, id)),
  )
}

pub proof fn closing(before: Ideas, after: Ideas, id: Int) {
  require after.differs_only_at(before, id) and not is_on_board(after, id)
  require parent(before, id) is none and parent(after, id) is none
  claim every other: Int {
    if is_part_of(before, other, id) { not takes_votes(after, other) }
  } by {
    prove every home: Int {
      if is_home_of(after, other, home) { home == id }
    } by {
      same_home(after, other, home, id)
    }
  }
}
