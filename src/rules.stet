// The rules that every change has to follow, whichever mutation makes it. A change that breaks one
// saves nothing. Those with a `proved require` are also proved, so no mutation can break them.
part of state

pub State is saved_state.Stored {
  keeps_members = true
  keeps_jobs = true
  staff_role = Role.staff.rank()  // The lowest rank for an export that takes `Staff`.

  fn rules(before: State, after: State, edit tx: Tx) {
    (me, by_staff) = (copy tx.user_id, tx.role >= Role.staff.rank())

    kept_names = tx.keeps_rule(
      "only staff can set someone else's name",
      by_staff or sets_own_name(before, after, me),
    )
    proved require kept_names

    kept_inviters = tx.keeps_rule(
      "an invitation belongs to whoever on the staff sent it last",
      invitations_are_signed(before, after, me, by_staff),
    )
    proved require kept_inviters

    tx.guard_rule(
      "an invitation's sender is known for as long as its account lasts",
      inviters_stay(before, after, tx.members),
    )

    kept_ideas =
      tx.keeps_rule("an idea stays, in its author's name", ideas_are_signed(before, after, me))
    proved require kept_ideas

    kept_edits = tx.keeps_rule(
      "only its author or the staff can change an idea",
      by_staff or edits_own_ideas(before, after, me),
    )
    proved require kept_edits

    kept_wordings =
      tx.keeps_rule("the staff's rewording stands", rewordings_stand(before, after, by_staff))
    proved require kept_wordings

    kept_revisions = tx.keeps_rule(
      "only new words from a customer put a decision out of date",
      by_staff or revisions_are_rewordings(before, after),
    )
    proved require kept_revisions

    kept_counts = tx.keeps_rule(
      "a customer changes an idea's words at most five times",
      rewordings_are_counted(before, after, by_staff),
    )
    proved require kept_counts

    kept_legible =
      tx.keeps_rule("a new or changed title or name can be read", are_readable(before, after))
    proved require kept_legible

    kept_decisions =
      tx.keeps_rule("only staff decide about ideas", by_staff or decides_nothing(before, after))
    proved require kept_decisions

    kept_allowances =
      tx.keeps_rule("only staff set an allowance", by_staff or allowances_stay(before, after))
    proved require kept_allowances

    kept_budgets = tx.keeps_rule(
      "moving votes changes no allowance",
      votes_stay(before, after) or allowances_stay(before, after),
    )
    proved require kept_budgets

    kept_notes =
      tx.keeps_rule("only staff write the team's notes", by_staff or notes_stay(before, after))
    proved require kept_notes

    kept_history = tx.keeps_rule(
      "the history is signed, and never rewritten",
      history_only_grows(before, after, me),
    )
    proved require kept_history

    kept_comments = tx.keeps_rule(
      "a comment is its author's, and only they or staff remove it",
      comments_are_own(before, after, me, by_staff),
    )
    proved require kept_comments

    kept_removals = tx.keeps_rule(
      "a removed comment still counts as posted",
      removals_are_recorded(before, after),
    )
    proved require kept_removals

    tx.guard_rule(
      "a customer keeps to the limits on posting",
      by_staff or posts_are_limited(before, after, me, tx.now),
    )

    kept_origins = tx.keeps_rule(
      "a vote remembers who placed it, and on which idea",
      votes_remember(before, after),
    )
    proved require kept_origins

    kept_voters = tx.keeps_rule(
      "only customers vote, and nobody else spends their votes",
      votes_are_own(before, after, me, by_staff),
    )
    proved require kept_voters

    kept_merges = tx.keeps_rule(
      "a merge joins two separate ideas that are open or planned",
      merges_are_sound(before, after),
    )
    proved require kept_merges

    kept_votes = tx.keeps_rule(
      "merging and undoing move no votes",
      merges_stay(before, after) or votes_stay(before, after),
    )
    proved require kept_votes

    kept_follows =
      tx.keeps_rule("only you choose what you follow", follows_are_own(before, after, me))
    proved require kept_follows

    kept_updates = tx.keeps_rule(
      "an update comes with its decision, and says what that gave back",
      updates_are_true(before, after, me, tx.members),
    )
    proved require kept_updates

    kept_inboxes = tx.keeps_rule(
      "an update stays as it is, until its reader marks it as read",
      updates_stay(before, after, me),
    )
    proved require kept_inboxes

    kept_outbox = tx.keeps_rule(
      "only a new update joins the outbox, and a read one leaves it",
      outbox_is_unread(before, after),
    )
    proved require kept_outbox

    kept_switches = tx.keeps_rule(
      "only you turn your mail off or on, and none joins the outbox while it's off",
      switches_are_obeyed(before, after, me),
    )
    proved require kept_switches

    kept_waits = tx.keeps_rule(
      "a wait for mail is ten minutes, and is never put off",
      waits_are_fixed(before, after, tx.now),
    )
    proved require kept_waits

    are_due = refunds_are_due(before, after, me, tx.members)
    tx.guard_rule("votes only leave by a take-back, a closing or a disabled account", are_due)

    // No mutation relies on a guard to keep that rule, or to keep the State valid.
    if not tx.skips_proof {
      proved require if before.is_valid() { are_due }
      proved require if before.is_valid() { after.is_valid() }
    }
  }

  // A new release also tests these on all the rows that it starts with.
  fn invariants(before: State, after: State, edit checks: saved_state.Checks) {
    kept_wallets = checks.keeps_rule(
      "placed and spare votes add up to the allowance",
      wallets_add_up(before, after),
    )
    proved require kept_wallets

    kept_totals =
      checks.keeps_rule("an idea's total is the votes placed on it", totals_add_up(before, after))
    proved require kept_totals

    have_homes = ideas_have_homes(before, after)
    checks.guard_rule("an idea never ends up inside itself", have_homes)
    if not have_homes { return }  // Adding up a family would never end.

    checks.guard_rule("a finished or declined idea holds no votes", closed_are_empty(before, after))

    // `before` is empty at a start. A proof can't see that the guards above then cover every row.
    starts_valid = before.ideas.size() > 0 or after.has_valid_rows()
    checks.guard_rule("a server starts on valid rows", starts_valid)
    if not starts_valid { return }
    proved require if before.is_valid() and checks.have_passed() { after.is_valid() }
  }
}

// No idea is inside itself, and every vote is on a part of an idea that's open or planned. This is
// true of the rows that a server starts with, and after every change.
pub spec fn State.is_valid(self) -> Bool {
  has_no_circle(@ideas) and every id: Text {
    if @backings.row(id) is some(backing) and backing.votes > 0 {
      takes_votes(@ideas, backing.idea_id)
    }
  }
}

fn State.has_valid_rows(self) -> Bool {
  claim if result { @is_valid() }

  @ideas.all().keys().all(id => @has_home(id))
    and @backings.all().values().all(backing => backing.votes == 0 or @is_active(backing.idea_id))
}

pub proof fn new_state_is_valid() { claim State {}.is_valid() }

// ## Who may change what

fn sets_own_name(before: State, after: State, me: Str) -> Bool {
  after.names.all_changes(before.names, (id, _, _) => id == me)
}

fn invitations_are_signed(before: State, after: State, me: Str, by_staff: Bool) -> Bool {
  after.inviters.all_new_values(before.inviters, id => id, id => by_staff and id == me)
}

fn inviters_stay(before: State, after: State, accounts: members.Members) -> Bool {
  after.inviters.all_changes(before.inviters, (id, _, now) => {
    now is not none or accounts.get(id) is none
  })
}

fn ideas_are_signed(before: State, after: State, me: Str) -> Bool {
  after.ideas.all_changes(before.ideas, (_, was, now) => {
    now is some(idea) and idea.author_id == (was?.author_id else me)
  })
}

fn edits_own_ideas(before: State, after: State, me: Str) -> Bool {
  after.ideas.all_old_rows(before.ideas, idea => idea.author_id == me)
}

// An idea is locked just when staff change its words, and then for good.
fn rewordings_stand(before: State, after: State, by_staff: Bool) -> Bool {
  after.ideas.all_changes(before.ideas, (_, was, now) => {
    earlier = was else return true
    (was_locked, is_locked) = (earlier.is_reworded_by_staff, now?.is_reworded_by_staff == true)
    if now?.wording == earlier.wording { return is_locked == was_locked }
    if by_staff { is_locked } else { not was_locked and not is_locked }
  })
}

fn revisions_are_rewordings(before: State, after: State) -> Bool {
  after.ideas.all_changes(before.ideas, (_, was, now) => {
    earlier = was else return true
    (now?.revision == earlier.revision) == (now?.wording == earlier.wording)
  })
}

fn rewordings_are_counted(before: State, after: State, by_staff: Bool) -> Bool {
  after.ideas.all_changes(before.ideas, (_, was, now) => {
    (used, count) = (was?.customer_rewordings else 0, now?.customer_rewordings else 0)
    is_counted = not by_staff and was is some(earlier) and now?.wording != earlier.wording
    if is_counted { used < 5 and count == used + 1 } else { count == used }
  })
}

fn decides_nothing(before: State, after: State) -> Bool {
  after.ideas.all_changes(before.ideas, (_, was, now) => now?.status == (was?.status else :open))
    and merges_stay(before, after)
    and after.decisions.all_changes(before.decisions, (_, _, _) => false)
    and after.kept_apart.all_changes(before.kept_apart, (_, _, _) => false)
}

fn notes_stay(before: State, after: State) -> Bool {
  after.notes.all_changes(before.notes, (_, _, _) => false)
}

fn history_only_grows(before: State, after: State, me: Str) -> Bool {
  after.decisions.all_changes(
    before.decisions,
    (_, was, now) => was is none and now?.staff_id == me,
  )
}

fn comments_are_own(before: State, after: State, me: Str, by_staff: Bool) -> Bool {
  after.comments.all_changes(before.comments, (_, was, now) => match (was, now) {
    (none, some(added)) => added.author_id == me and added.is_from_staff == by_staff
    (some(removed), none) => removed.author_id == me or by_staff
    else => false
  })
}

// ## Posting

fn are_readable(before: State, after: State) -> Bool {
  after.ideas.all_new_values(before.ideas, idea => idea.wording.title, title => is_readable(title))
    and after.names.all_new_values(before.names, name => name, name => is_readable(name))
}

fn removals_are_recorded(before: State, after: State) -> Bool {
  after.removed_comments.all_old_rows(before.removed_comments, _ => false)
    and after.comments.all_changes(before.comments, (id, was, now) => {
      removed = was else return true
      now is not none or after.removed_comments.has((removed.author_id, removed.at, id))
    })
}

fn posts_are_limited(before: State, after: State, me: Str, now: Moment) -> Bool {
  ideas_fit = after.ideas.all_new_values(
    before.ideas,
    idea => idea.posted_at,
    at => at == now and after.recent_ideas(me, now) <= max_recent_ideas,
  )
  comments_fit = after.comments.all_new_values(
    before.comments,
    comment => comment.at,
    at => at == now and after.recent_comments(me, now) <= max_recent_comments,
  )
  ideas_fit and comments_fit
}

// ## Votes

fn allowances_stay(before: State, after: State) -> Bool {
  after.starting_allowance == before.starting_allowance
    and after.wallets.all_changes(before.wallets, (id, _, _) => {
      after.wallet_of(id).allowance == before.wallet_of(id).allowance
    })
}

fn votes_stay(before: State, after: State) -> Bool {
  after.backings.all_changes(before.backings, (_, _, _) => false)
}

fn votes_remember(before: State, after: State) -> Bool {
  after.backings.all_changes(before.backings, (_, was, now) => {
    earlier = was else return true
    now?.customer_id == earlier.customer_id and now?.idea_id == earlier.idea_id
  })
}

fn votes_are_own(before: State, after: State, me: Str, by_staff: Bool) -> Bool {
  after.backings.all_changes(before.backings, (_, was, now) => {
    is_own = now?.customer_id == me
    is_placing = (now?.votes else 0) > (was?.votes else 0)
    if is_placing { is_own and not by_staff } else { is_own or by_staff }
  })
}

fn refunds_are_due(before: State, after: State, me: Str, accounts: members.Members) -> Bool {
  after.backings.all_old_rows(before.backings, backing => {
    backing.customer_id == me
      or not after.is_active(backing.idea_id)
      or accounts.get(backing.customer_id)?.disabled == true
  })
}

fn wallets_add_up(before: State, after: State) -> Bool {
  after.backings.totals_match(
    before.backings,
    key: backing => backing.customer_id,
    amount: backing => backing.votes,
    totals: after.wallets,
    totals_before: before.wallets,
    total: wallet => wallet.allowance - wallet.spare,
  )
}

fn totals_add_up(before: State, after: State) -> Bool {
  after.backings.totals_match(
    before.backings,
    key: backing => backing.idea_id,
    amount: backing => backing.votes,
    totals: after.totals,
    totals_before: before.totals,
    total: total => total,
  )
}

fn closed_are_empty(before: State, after: State) -> Bool {
  after.totals.all_changes(before.totals, (id, _, _) => after.may_hold_its_votes(id))
    and after.ideas.all_changes(before.ideas, (id, _, _) => after.may_hold_its_votes(id))
}

fn State.may_hold_its_votes(self, id: Int) -> Bool { @is_active(id) or @combined_votes(id) == 0 }

// ## Merges

fn merges_stay(before: State, after: State) -> Bool {
  after.ideas.all_changes(before.ideas, (_, was, now) => now?.merge == was?.merge)
}

// Each new merge points at an idea that isn't merged, so it can't close a circle.
fn merges_are_sound(before: State, after: State) -> Bool {
  after.ideas.all_new_values(
    before.ideas,
    idea => idea.merge?.into,
    into => {
      id = into else return true
      after.ideas.get(id) is some(target) and target.merge is none and target.status.is_active
    },
  )
}

fn ideas_have_homes(before: State, after: State) -> Bool {
  after.ideas.all_changes(before.ideas, (id, _, _) => after.has_home(id))
}

fn State.has_home(self, id: Int) -> Bool {
  claim if result { not nesting.is_inside_itself(@ideas, id) }

  home = @find_home(id) else return false
  proof nesting.home_rules_out_circle(@ideas, id, home)
  true
}

// ## Following and updates

fn follows_are_own(before: State, after: State, me: Str) -> Bool {
  after.follow_choices.all_changes(before.follow_choices, (key, _, _) => key.1 == me)
}

// A new update is about a new decision, and isn't for whoever made that or for a disabled account.
fn updates_are_true(before: State, after: State, me: Str, accounts: members.Members) -> Bool {
  after.updates.all_changes(before.updates, (key, was, now) => {
    (reader_id, decision_id) = key
    if was is not none { return true }
    after.decisions.has(decision_id)
      and not before.decisions.has(decision_id)
      and reader_id != me
      and accounts.get(reader_id)?.disabled != true
      and now?.votes_back == after.wallet_of(reader_id).spare - before.wallet_of(reader_id).spare
  })
}

fn updates_stay(before: State, after: State, me: Str) -> Bool {
  after.updates.all_changes(before.updates, (key, was, now) => {
    earlier = was else return true
    key.0 == me and now == Update { ..earlier, is_read: true }
  })
}

// ## Mail

fn outbox_is_unread(before: State, after: State) -> Bool {
  only_new_join = after.outbox.all_changes(before.outbox, (key, was, _) => {
    was is not none or (after.updates.has(key) and not before.updates.has(key))
  })

  read_leave = after.updates.all_changes(before.updates, (key, _, now) => {
    now?.is_read == false or not after.outbox.has(key)
  })

  only_new_join and read_leave
}

fn switches_are_obeyed(before: State, after: State, me: Str) -> Bool {
  after.mail_off.all_changes(before.mail_off, (id, _, _) => id == me)
    and after.outbox.all_changes(before.outbox, (key, was, _) => {
      was is not none or not after.mail_off.has(key.0)
    })
}

fn waits_are_fixed(before: State, after: State, now: Moment) -> Bool {
  after.mail_waits.all_changes(before.mail_waits, (_, was, ends_at) => {
    ends_at is none or (was is none and ends_at == now + 10m)
  })
}
