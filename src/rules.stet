// The rules that every change has to follow, whichever mutation makes it. A change that breaks one
// saves nothing. Those with a `proved require` are also proved, so no mutation can break them.
//
// Each rule is one function, which has its check and the sentence that's logged if it's broken.
// That sentence is also the title of its test in rules.tests, which has the same sections.
part of state

pub State is saved_state.Stored {
  keeps_members = true
  keeps_jobs = true
  staff_role = Role.staff.rank()  // The lowest rank for an export that takes `Staff`.

  // If a change breaks several, the first is the one that's reported.
  fn rules(before: State, after: State, edit tx: Tx) {
    // Names and invitations
    only_staff_name_others(before, after, edit tx)
    invitations_are_signed(before, after, edit tx)
    inviters_stay_known(before, after, edit tx)

    // Ideas and their words
    ideas_stay_signed(before, after, edit tx)
    only_author_or_staff_edit(before, after, edit tx)
    staff_rewordings_stand(before, after, edit tx)
    only_new_words_outdate(before, after, edit tx)
    customers_reword_five_times(before, after, edit tx)
    titles_and_names_are_readable(before, after, edit tx)

    // Decisions and merges
    only_staff_decide(before, after, edit tx)
    history_only_grows(before, after, edit tx)
    merges_join_active_ideas(before, after, edit tx)
    merges_move_no_votes(before, after, edit tx)

    // Allowances and votes
    only_staff_set_allowances(before, after, edit tx)
    votes_change_no_allowance(before, after, edit tx)
    votes_remember_owner_and_idea(before, after, edit tx)
    customers_spend_own_votes(before, after, edit tx)
    votes_only_leave_for_cause(before, after, edit tx)

    // Comments, notes and the limits on posting
    comments_are_their_authors(before, after, edit tx)
    removed_comments_still_count(before, after, edit tx)
    customers_keep_posting_limits(before, after, edit tx)
    only_staff_write_notes(before, after, edit tx)

    // Following and updates
    only_you_choose_follows(before, after, edit tx)
    updates_come_with_decisions(before, after, edit tx)
    updates_stay_until_read(before, after, edit tx)

    // Mail
    outbox_has_only_unread_updates(before, after, edit tx)
    mail_switches_are_obeyed(before, after, edit tx)
    mail_waits_ten_minutes(before, after, edit tx)

    // No mutation relies on a guard to keep the State valid.
    if not tx.skips_proof {
      proved require if before.is_valid() { after.is_valid() }
    }
  }

  // A new release also tests these on all the rows that it starts with.
  fn invariants(before: State, after: State, edit checks: saved_state.Checks) {
    wallets_are_right = checks.keeps_rule(
      "placed and spare votes add up to the allowance",
      wallets_add_up(before, after),
    )
    proved require wallets_are_right

    totals_are_right =
      checks.keeps_rule("an idea's total is the votes placed on it", totals_add_up(before, after))
    proved require totals_are_right

    have_homes = ideas_have_homes(before, after)
    checks.guard_rule("an idea never ends up inside itself", have_homes)
    if not have_homes { return }  // Adding up a family would never end.

    checks.guard_rule("a finished or declined idea holds no votes", closed_are_empty(before, after))

    // `before` is empty at a start. A proof can't see that the guards above then cover every row.
    starts_valid = before.ideas.size() > 0 or after.has_valid_rows()
    checks.guard_rule("a server starts on valid rows", starts_valid)
    if not starts_valid { return }
    proved require if before.is_valid() and checks.have_passed() { after.is_valid() }
  }
}

// The rules don't use `is_staff`, so that they would catch a slip in it.
fn is_by_staff(tx: Tx) -> Bool { tx.role >= Role.staff.rank() }

// ## Names and invitations

fn only_staff_name_others(before: State, after: State, edit tx: Tx) {
  holds = is_by_staff(tx) or after.names.all_changes(before.names, (id, _, _) => id == tx.user_id)

  kept = tx.keeps_rule("only staff can set someone else's name", holds)
  proved require kept
}

fn invitations_are_signed(before: State, after: State, edit tx: Tx) {
  holds = after.inviters.all_new_values(
    before.inviters,
    id => id,
    id => is_by_staff(tx) and id == tx.user_id,
  )

  kept = tx.keeps_rule("an invitation belongs to whoever on the staff sent it last", holds)
  proved require kept
}

fn inviters_stay_known(before: State, after: State, edit tx: Tx) {
  holds = after.inviters.all_changes(before.inviters, (id, _, now) => {
    now is not none or tx.members.get(id) is none
  })

  tx.guard_rule("an invitation's sender is known for as long as its account lasts", holds)
}

// ## Ideas and their words

fn ideas_stay_signed(before: State, after: State, edit tx: Tx) {
  holds = after.ideas.all_changes(before.ideas, (_, was, now) => {
    now is some(idea) and idea.author_id == (was?.author_id else tx.user_id)
  })

  kept = tx.keeps_rule("an idea stays, in its author's name", holds)
  proved require kept
}

fn only_author_or_staff_edit(before: State, after: State, edit tx: Tx) {
  holds =
    is_by_staff(tx) or after.ideas.all_old_rows(before.ideas, idea => idea.author_id == tx.user_id)

  kept = tx.keeps_rule("only its author or the staff can change an idea", holds)
  proved require kept
}

// An idea is locked just when staff change its words, and then for good.
fn staff_rewordings_stand(before: State, after: State, edit tx: Tx) {
  holds = after.ideas.all_changes(before.ideas, (_, was, now) => {
    earlier = was else return true
    (was_locked, is_locked) = (earlier.is_reworded_by_staff, now?.is_reworded_by_staff == true)
    if now?.wording == earlier.wording { return is_locked == was_locked }
    if is_by_staff(tx) { is_locked } else { not was_locked and not is_locked }
  })

  kept = tx.keeps_rule("the staff's rewording stands", holds)
  proved require kept
}

fn only_new_words_outdate(before: State, after: State, edit tx: Tx) {
  holds = is_by_staff(tx) or after.ideas.all_changes(before.ideas, (_, was, now) => {
    earlier = was else return true
    (now?.revision == earlier.revision) == (now?.wording == earlier.wording)
  })

  kept = tx.keeps_rule("only new words from a customer put a decision out of date", holds)
  proved require kept
}

// The 5 is written out on purpose. With `max_customer_rewordings` here, a slip in that constant
// would change the code and its check together, and nothing would object.
fn customers_reword_five_times(before: State, after: State, edit tx: Tx) {
  holds = after.ideas.all_changes(before.ideas, (_, was, now) => {
    (used, count) = (was?.customer_rewordings else 0, now?.customer_rewordings else 0)
    is_counted = not is_by_staff(tx) and was is some(earlier) and now?.wording != earlier.wording
    if is_counted { used < 5 and count == used + 1 } else { count == used }
  })

  kept = tx.keeps_rule("a customer changes an idea's words at most five times", holds)
  proved require kept
}

fn titles_and_names_are_readable(before: State, after: State, edit tx: Tx) {
  holds = after.ideas.all_new_values(
    before.ideas,
    idea => idea.wording.title,
    title => is_readable(title),
  ) and after.names.all_new_values(before.names, name => name, name => is_readable(name))

  kept = tx.keeps_rule("a new or changed title or name can be read", holds)
  proved require kept
}

// ## Decisions and merges

fn only_staff_decide(before: State, after: State, edit tx: Tx) {
  holds = is_by_staff(tx) or decides_nothing(before, after)

  kept = tx.keeps_rule("only staff decide about ideas", holds)
  proved require kept
}

fn decides_nothing(before: State, after: State) -> Bool {
  after.ideas.all_changes(before.ideas, (_, was, now) => now?.status == (was?.status else :open))
    and merges_stay(before, after)
    and after.decisions.all_changes(before.decisions, (_, _, _) => false)
    and after.kept_apart.all_changes(before.kept_apart, (_, _, _) => false)
}

fn history_only_grows(before: State, after: State, edit tx: Tx) {
  holds = after.decisions.all_changes(before.decisions, (_, was, now) => {
    was is none and now?.staff_id == tx.user_id
  })

  kept = tx.keeps_rule("the history is signed, and never rewritten", holds)
  proved require kept
}

// Each new merge points at an idea that isn't merged, so it can't close a circle.
fn merges_join_active_ideas(before: State, after: State, edit tx: Tx) {
  holds = after.ideas.all_new_values(
    before.ideas,
    idea => idea.merge?.into,
    into => {
      id = into else return true
      after.ideas.get(id) is some(target) and target.merge is none and target.status.is_active
    },
  )

  kept = tx.keeps_rule("a merge joins two separate ideas that are open or planned", holds)
  proved require kept
}

fn merges_move_no_votes(before: State, after: State, edit tx: Tx) {
  holds = merges_stay(before, after) or votes_stay(before, after)

  kept = tx.keeps_rule("merging and undoing move no votes", holds)
  proved require kept
}

fn merges_stay(before: State, after: State) -> Bool {
  after.ideas.all_changes(before.ideas, (_, was, now) => now?.merge == was?.merge)
}

// ## Allowances and votes

fn only_staff_set_allowances(before: State, after: State, edit tx: Tx) {
  holds = is_by_staff(tx) or allowances_stay(before, after)

  kept = tx.keeps_rule("only staff set an allowance", holds)
  proved require kept
}

fn votes_change_no_allowance(before: State, after: State, edit tx: Tx) {
  holds = votes_stay(before, after) or allowances_stay(before, after)

  kept = tx.keeps_rule("moving votes changes no allowance", holds)
  proved require kept
}

fn allowances_stay(before: State, after: State) -> Bool {
  after.starting_allowance == before.starting_allowance
    and after.wallets.all_changes(before.wallets, (id, _, _) => {
      after.wallet_of(id).allowance == before.wallet_of(id).allowance
    })
}

fn votes_stay(before: State, after: State) -> Bool {
  after.backings.all_changes(before.backings, (_, _, _) => false)
}

fn votes_remember_owner_and_idea(before: State, after: State, edit tx: Tx) {
  holds = after.backings.all_changes(before.backings, (_, was, now) => {
    earlier = was else return true
    now?.customer_id == earlier.customer_id and now?.idea_id == earlier.idea_id
  })

  kept = tx.keeps_rule("a vote remembers who placed it, and on which idea", holds)
  proved require kept
}

fn customers_spend_own_votes(before: State, after: State, edit tx: Tx) {
  holds = after.backings.all_changes(before.backings, (_, was, now) => {
    is_own = now?.customer_id == tx.user_id
    is_placing = (now?.votes else 0) > (was?.votes else 0)
    if is_placing { is_own and not is_by_staff(tx) } else { is_own or is_by_staff(tx) }
  })

  kept = tx.keeps_rule("only customers vote, and nobody else spends their votes", holds)
  proved require kept
}

// This one is proved too, but only of a change that starts from a valid State.
fn votes_only_leave_for_cause(before: State, after: State, edit tx: Tx) {
  holds = after.backings.all_old_rows(before.backings, backing => {
    backing.customer_id == tx.user_id
      or not after.is_active(backing.idea_id)
      or tx.members.get(backing.customer_id)?.disabled == true
  })

  tx.guard_rule("votes only leave by a take-back, a closing or a disabled account", holds)
  if not tx.skips_proof {
    proved require if before.is_valid() { holds }
  }
}

// ## Comments, notes and the limits on posting

fn comments_are_their_authors(before: State, after: State, edit tx: Tx) {
  holds = after.comments.all_changes(before.comments, (_, was, now) => match (was, now) {
    (none, some(added)) => added.author_id == tx.user_id and added.is_from_staff == is_by_staff(tx)
    (some(removed), none) => removed.author_id == tx.user_id or is_by_staff(tx)
    else => false
  })

  kept = tx.keeps_rule("a comment is its author's, and only they or staff remove it", holds)
  proved require kept
}

fn removed_comments_still_count(before: State, after: State, edit tx: Tx) {
  holds = after.removed_comments.all_old_rows(before.removed_comments, _ => false)
    and after.comments.all_changes(before.comments, (id, was, now) => {
      removed = was else return true
      now is not none or after.removed_comments.has((removed.author_id, removed.at, id))
    })

  kept = tx.keeps_rule("a removed comment still counts as posted", holds)
  proved require kept
}

fn customers_keep_posting_limits(before: State, after: State, edit tx: Tx) {
  holds = is_by_staff(tx) or posts_are_limited(before, after, tx.user_id, tx.now)

  tx.guard_rule("a customer keeps to the limits on posting", holds)
}

fn posts_are_limited(before: State, after: State, me: Str, now: Moment) -> Bool {
  ideas_fit = after.ideas.all_new_values(
    before.ideas,
    idea => idea.posted_at,
    at => at == now and after.recent_ideas(me, now) <= max_recent_ideas,
  )
  comments_fit = after.comments.all_new_values(
    before.comments,
    comment => comment.at,
    at => at == now and after.recent_comments(me, now) <= max_recent_comments,
  )
  ideas_fit and comments_fit
}

fn only_staff_write_notes(before: State, after: State, edit tx: Tx) {
  holds = is_by_staff(tx) or after.notes.all_changes(before.notes, (_, _, _) => false)

  kept = tx.keeps_rule("only staff write the team's notes", holds)
  proved require kept
}

// ## Following and updates

fn only_you_choose_follows(before: State, after: State, edit tx: Tx) {
  holds =
    after.follow_choices.all_changes(before.follow_choices, (key, _, _) => key.1 == tx.user_id)

  kept = tx.keeps_rule("only you choose what you follow", holds)
  proved require kept
}

// A new update is about a new decision, and isn't for whoever made that or for a disabled account.
fn updates_come_with_decisions(before: State, after: State, edit tx: Tx) {
  holds = after.updates.all_changes(before.updates, (key, was, now) => {
    (reader_id, decision_id) = key
    if was is not none { return true }
    after.decisions.has(decision_id)
      and not before.decisions.has(decision_id)
      and reader_id != tx.user_id
      and tx.members.get(reader_id)?.disabled != true
      and now?.votes_back == after.wallet_of(reader_id).spare - before.wallet_of(reader_id).spare
  })

  kept = tx.keeps_rule("an update comes with its decision, and says what that gave back", holds)
  proved require kept
}

fn updates_stay_until_read(before: State, after: State, edit tx: Tx) {
  holds = after.updates.all_changes(before.updates, (key, was, now) => {
    earlier = was else return true
    key.0 == tx.user_id and now == Update { ..earlier, is_read: true }
  })

  kept = tx.keeps_rule("an update stays as it is, until its reader marks it as read", holds)
  proved require kept
}

// ## Mail

fn outbox_has_only_unread_updates(before: State, after: State, edit tx: Tx) {
  only_new_join = after.outbox.all_changes(before.outbox, (key, was, _) => {
    was is not none or (after.updates.has(key) and not before.updates.has(key))
  })

  read_leave = after.updates.all_changes(before.updates, (key, _, now) => {
    now?.is_read == false or not after.outbox.has(key)
  })

  holds = only_new_join and read_leave

  kept = tx.keeps_rule("only a new update joins the outbox, and a read one leaves it", holds)
  proved require kept
}

fn mail_switches_are_obeyed(before: State, after: State, edit tx: Tx) {
  holds = after.mail_off.all_changes(before.mail_off, (id, _, _) => id == tx.user_id)
    and after.outbox.all_changes(before.outbox, (key, was, _) => {
      was is not none or not after.mail_off.has(key.0)
    })

  kept = tx.keeps_rule(
    "only you turn your mail off or on, and none joins the outbox while it's off",
    holds,
  )
  proved require kept
}

// The 10m is written out on purpose. With `mail_wait` here, a slip in that constant would change
// the code and its check together, and nothing would object.
fn mail_waits_ten_minutes(before: State, after: State, edit tx: Tx) {
  holds = after.mail_waits.all_changes(before.mail_waits, (_, was, ends_at) => {
    ends_at is none or (was is none and ends_at == tx.now + 10m)
  })

  kept = tx.keeps_rule("a wait for mail is ten minutes, and is never put off", holds)
  proved require kept
}

// ## Invariants

fn wallets_add_up(before: State, after: State) -> Bool {
  after.backings.totals_match(
    before.backings,
    key: backing => backing.customer_id,
    amount: backing => backing.votes,
    totals: after.wallets,
    totals_before: before.wallets,
    total: wallet => wallet.allowance - wallet.spare,
  )
}

fn totals_add_up(before: State, after: State) -> Bool {
  after.backings.totals_match(
    before.backings,
    key: backing => backing.idea_id,
    amount: backing => backing.votes,
    totals: after.totals,
    totals_before: before.totals,
    total: total => total,
  )
}

fn ideas_have_homes(before: State, after: State) -> Bool {
  after.ideas.all_changes(before.ideas, (id, _, _) => after.has_home(id))
}

fn State.has_home(self, id: Int) -> Bool {
  claim if result { not nesting.is_inside_itself(@ideas, id) }

  home = @find_home(id) else return false
  proof nesting.home_rules_out_circle(@ideas, id, home)
  true
}

fn closed_are_empty(before: State, after: State) -> Bool {
  after.totals.all_changes(before.totals, (id, _, _) => after.may_hold_its_votes(id))
    and after.ideas.all_changes(before.ideas, (id, _, _) => after.may_hold_its_votes(id))
}

fn State.may_hold_its_votes(self, id: Int) -> Bool { @is_active(id) or @combined_votes(id) == 0 }

// No idea is inside itself, and every vote is on a part of an idea that's open or planned. This is
// true of the rows that a server starts with, and after every change.
pub spec fn State.is_valid(self) -> Bool {
  has_no_circle(@ideas) and every id: Text {
    if @backings.row(id) is some(backing) and backing.votes > 0 {
      takes_votes(@ideas, backing.idea_id)
    }
  }
}

fn State.has_valid_rows(self) -> Bool {
  claim if result { @is_valid() }

  @ideas.all().keys().all(id => @has_home(id))
    and @backings.all().values().all(backing => backing.votes == 0 or @is_active(backing.idea_id))
}

pub proof fn new_state_is_valid() { claim State {}.is_valid() }
