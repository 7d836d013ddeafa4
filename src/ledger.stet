// Every change to votes. A vote is always in one of two places: among a wallet's spare votes, or in
// a backing. access.stet says who may ask for each change.
part of state

fn State.wallet_of(self, customer_id: Str) -> Wallet {
  @wallets.get(customer_id)
    else Wallet { allowance: @starting_allowance, spare: @starting_allowance }
}

fn State.backings_of_idea(self, idea_id: Int) -> List<Backing> {
  @backings.all_with_key(it => it.idea, idea_id).values()
}

// The votes that are placed on this very idea.
pub fn State.votes_on(self, idea_id: Int) -> Size { @totals.get(idea_id) else 0 }

// One customer's votes on this idea, and on everything that's merged into it.
fn State.votes_by(self, customer_id: Str, idea_id: Int) -> Int {
  @family_of(idea_id).sum(id => @backings.find(it => it.pair, (customer_id, id))?.1.votes else 0)
}

// Puts one of the caller's spare votes on an idea. If that has been merged, the vote is still kept
// under it, and so counts toward the combined idea for as long as the merge lasts.
pub fn State.place_vote(edit self, edit tx: Tx, idea_id: Int) {
  claim succeeds == (old @wallet_of(tx.user_id).spare > 0 and takes_votes(old @ideas, idea_id))
  claim if succeeds {
    @votes_on(idea_id) == old @votes_on(idea_id) + 1
      and @wallet_of(tx.user_id).spare == old @wallet_of(tx.user_id).spare - 1
  }

  claim if succeeds { @has_gained(old self, idea_id, 1) }
  claim if succeeds { @is_follower(tx.user_id, idea_id) }

  idea = @idea(@home_of(idea_id))
  if not idea.status.is_active {
    title = isolated(idea.wording.title)
    fail calls.invalid("“{title}” has been {idea.status.name}, so you keep your vote.")
  }

  wallet = @wallet_of(tx.user_id)
  if wallet.allowance == 0 {
    fail calls.invalid("Your allowance is 0, so you have no votes to place.")
  }

  if wallet.spare == 0 {
    if @votes_by(tx.user_id, @home_of(idea_id)) == wallet.allowance {
      fail calls.invalid("All your votes are already on this idea.")
    }

    fail calls.invalid("You have no spare votes. Take one back from another idea first.")
  }

  fresh = Backing { customer_id: tx.user_id, idea_id, votes: 1, backed_at: tx.now }
  match @backings.find(it => it.pair, (tx.user_id, idea_id)) {
    some((id, earlier)) => @backings.put(id, Backing { ..fresh, votes: earlier.votes + 1 })
    none => @backings.insert(tx.new_id(), fresh)
  }

  @wallets.put(tx.user_id, Wallet { ..wallet, spare: wallet.spare - 1 })
  @totals.put(idea_id, @votes_on(idea_id) + 1)
  @follow_choices.remove((idea_id, tx.user_id))  // so that they follow it, as a backer
  proof nesting.voting(@ideas, old @totals, @totals, idea_id, 1)
}

// This idea and all that it's part of have that many more votes, and no other total has changed.
spec fn State.has_gained(self, earlier: State, idea_id: Int, votes: Int) -> Bool {
  every whole: Int {
    @votes_toward(whole)
      == earlier.votes_toward(whole) + if is_part_of(@ideas, idea_id, whole) { votes } else { 0 }
  }
}

// Makes one of the caller's votes on a combined idea spare again. It's one that they placed on this
// very idea, or else one from the part that they backed most recently.
pub fn State.take_back_vote(edit self, tx: Tx, idea_id: Int) {
  claim if succeeds {
    @wallet_of(tx.user_id).spare == old @wallet_of(tx.user_id).spare + 1
  }

  claim succeeds == (old self).has_vote_to_take(tx.user_id, idea_id)

  // That backing loses one vote, and no other is touched.
  claim if succeeds {
    any id: Text {
      (old @backings).row(id) is some(source)
        and (old self).is_first_to_take(tx.user_id, idea_id, source)
        and @backings.row(id)?.votes == source.votes - 1
        and @backings.differs_only_at(old @backings, id)
        and @has_gained(old self, source.idea_id, -1)
    }
  }

  (backing_id, chosen) = @backing_to_take_from(tx.user_id, idea_id)
    else fail calls.invalid("You have no votes on this idea any more.")
  @backings.put(backing_id, Backing { ..chosen, votes: chosen.votes - 1 })
  @make_spare(chosen, 1)
  proof nesting.voting(@ideas, old @totals, @totals, chosen.idea_id, -1)
}

fn State.backing_to_take_from(self, customer_id: Str, idea_id: Int) -> (Text, Backing)? {
  claim if result is some((id, chosen)) {
    @backings.row(id) == chosen and @is_first_to_take(customer_id, idea_id, chosen)
  } else {
    not @has_vote_to_take(customer_id, idea_id)
  }

  home = @home_of(idea_id)
  own = @backings.all_with_key(it => it.customer, customer_id).to_list()
  held = own.filter(((_, backing)) => backing.votes > 0 and @home_of(backing.idea_id) == home)
  prove every (id, backing) in held {
    @backings.row(id) == backing and @may_take(customer_id, idea_id, backing)
  }

  prove every id: Text {
    if @backings.row(id) is some(backing) and backing.customer_id == customer_id {
      any row in own { row.0 == id }
    }
  }

  prove every id: Text {
    if @backings.row(id) is some(backing) and @may_take(customer_id, idea_id, backing) {
      any row in held { row.0 == id }
    }
  }

  held.max_by(((_, backing)) => (backing.idea_id == idea_id, backing.backed_at))
}

spec fn State.may_take(self, customer_id: Str, idea_id: Int, backing: Backing) -> Bool {
  backing.customer_id == customer_id
    and backing.votes > 0
    and nesting.have_same_home(@ideas, backing.idea_id, idea_id)
}

spec fn State.has_vote_to_take(self, customer_id: Str, idea_id: Int) -> Bool {
  any id: Text {
    @backings.row(id) is some(backing) and @may_take(customer_id, idea_id, backing)
  }
}

spec fn State.is_first_to_take(self, customer_id: Str, idea_id: Int, chosen: Backing) -> Bool {
  @may_take(customer_id, idea_id, chosen) and every id: Text {
    if @backings.row(id) is some(other) and @may_take(customer_id, idea_id, other) {
      chosen.idea_id == idea_id
        or (other.idea_id != idea_id and other.backed_at <= chosen.backed_at)
    }
  }
}

// Makes every vote on an idea spare again, because it's being given this status.
fn State.give_back_votes(edit self, idea_id: Int, status: Status, now: Moment) {
  claim every id: Text {
    if (old @backings).row(id)?.idea_id == idea_id {
      is_refunded((old @backings).row(id), @backings.row(id))
    } else {
      @backings.row(id) == (old @backings).row(id)
    }
  }

  backing_ids = @backings.all_with_key(it => it.idea, idea_id).keys()
  for done, backing_id in backing_ids {
    invariant every id: Text {
      if backing_ids[..done].has(id) {
        is_refunded((old @backings).row(id), @backings.row(id))
      } else {
        @backings.row(id) == (old @backings).row(id)
      }
    }

    backing = @backings.get(backing_id) else panic("the index has just listed it")
    if backing.votes > 0 {
      @give_back(backing_id, backing, status, now)
    } else if backing.refund is some(earlier) {
      refund = Refund { ..earlier, is_superseded: true }
      @backings.put(backing_id, Backing { ..backing, refund })
    }
  }
}

// The backing has no votes left, and records just as many as it had as returned.
spec fn is_refunded(before: Backing?, after: Backing?) -> Bool {
  before is some(was)
    and after is some(now)
    and now.idea_id == was.idea_id
    and now.votes == 0
    and now.returned() == was.votes
}

// Makes all of someone's placed votes spare again, because their account has been disabled.
pub fn State.release_votes(edit self, tx: Tx, owner_id: Str) {
  require tx.members.get(owner_id)?.disabled == true
  claim every id: Text {
    if (old @backings).row(id)?.customer_id == owner_id {
      is_released((old @backings).row(id), @backings.row(id))
    } else {
      @backings.row(id) == (old @backings).row(id)
    }
  }

  claim @wallets.differs_only_at(old @wallets, owner_id)
  claim @wallet_of(owner_id).allowance == old @wallet_of(owner_id).allowance

  backing_ids = @backings.all_with_key(it => it.customer, owner_id).keys()
  for done, backing_id in backing_ids {
    invariant every id: Text {
      if backing_ids[..done].has(id) {
        is_released((old @backings).row(id), @backings.row(id))
      } else {
        @backings.row(id) == (old @backings).row(id)
      }
    }

    backing = @backings.get(backing_id) else panic("the index has just listed it")
    if backing.votes > 0 { @give_back(backing_id, backing, none, tx.now) }
  }
}

// The backing has no votes left. It records any that it had, but not as returned by a closing.
spec fn is_released(before: Backing?, after: Backing?) -> Bool {
  before is some(was)
    and after is some(now)
    and if was.votes == 0 {
      now == was
    } else {
      now.votes == 0 and now.refund?.votes == was.votes and now.returned() == 0
    }
}

fn State.give_back(edit self, id: Str, backing: Backing, status: Status?, now: Moment) {
  refund = Refund { votes: backing.votes, at: now, status }
  @backings.put(id, Backing { ..backing, votes: 0, refund })
  @make_spare(backing, backing.votes)
}

// Accounts for votes that have just left a backing.
fn State.make_spare(edit self, backing: Backing, votes: Size) {
  wallet = @wallet_of(backing.customer_id)
  @wallets.put(backing.customer_id, Wallet { ..wallet, spare: wallet.spare + votes })
  @totals.put(backing.idea_id, @votes_on(backing.idea_id) - votes)
}

pub fn State.set_allowance(edit self, customer_id: Str, allowance: Allowance) {
  spec was = (old self).wallet_of(customer_id)
  claim succeeds == (allowance >= was.allowance - was.spare)
  claim if succeeds {
    @wallet_of(customer_id).allowance == allowance
      and @wallet_of(customer_id).spare == was.spare + allowance - was.allowance
  }

  claim @wallets.differs_only_at(old @wallets, customer_id)
  claim identical(@backings, old @backings)
  claim @starting_allowance == old @starting_allowance

  placed = @wallet_of(customer_id).placed()
  if allowance < placed {
    fail calls.invalid("They've already placed {placed}, so their allowance can't be {allowance}.")
  }

  @wallets.put(customer_id, Wallet { allowance, spare: allowance - placed })
}

// This covers every account, whatever its role, and those that are made later. Staff can't take
// votes off an open idea, so anyone who has placed more gets an allowance of just what's placed.
pub fn State.set_everyones_allowance(edit self, allowance: Allowance) {
  claim @starting_allowance == allowance
  claim every id: Text {
    @wallet_of(id).allowance == max(allowance, (old self).wallet_of(id).placed())
  }

  // Nobody loses a placed vote, or has more to spend than staff chose. Nobody is told.
  claim every id: Text {
    @wallet_of(id).placed() == (old self).wallet_of(id).placed()
      and @wallet_of(id).spare <= allowance
  }

  claim identical(self, State { ..old self, starting_allowance: allowance, wallets: @wallets })

  for id in @wallets.all().keys() {
    placed = @wallet_of(id).placed()
    spare = max(allowance - placed, 0)
    @wallets.put(id, Wallet { allowance: placed + spare, spare })
  }

  @starting_allowance = allowance
}
