// These tests break each rule on purpose. The mutations never do, so nothing else would notice if a
// rule were weakened or removed. Each names the rule that has to object, since a bad change often
// breaks several.
//
// A rule's test has the rule's sentence as its title, and they're in the order of rules.stet.
import calls { Edit }
import server/backend { fake_user }
import ../share/wording { Title }
import ./ideas

// Sam is on the staff, and everyone else is a customer.
fn tx_of(user_id: Str) -> Tx {
  saved_state.fake_tx(user_id, Moment.epoch(), if user_id == "sam" { Role.staff.rank() } else { 0 })
}

// Ann has posted ideas 1 to 3.
fn three_ideas() -> State {
  var db = State {}
  for _ in 1..=3 { _ = db.post(tx_of("ann"), Wording { title: "Dark mode" }) }
  db
}

fn broken_by(before: State, user_id: Str, change: fn(edit State)) -> Text? {
  var after = copy before, tx = tx_of(user_id)
  change(edit after)
  saved_state.run_rules(before, after, edit tx)
  tx.broken_rule.map(broken => Text(broken.text()))
}

fn allows(before: State, user_id: Str, change: fn(edit State)) -> Bool {
  broken_by(before, user_id, change) is none
}

fn breaks(rule: Str, before: State, user_id: Str, change: fn(edit State)) -> Bool {
  broken_by(before, user_id, change) == rule
}

fn edit_breaks(rule: Str, before: State, user_id: Str, id: Int, change: fn(edit Idea)) -> Bool {
  breaks(rule, before, user_id, db => { _ = db.ideas.update(id, idea => change(edit idea)) })
}

fn allows_edit(before: State, user_id: Str, id: Int, change: fn(edit Idea)) -> Bool {
  allows(before, user_id, db => { _ = db.ideas.update(id, idea => change(edit idea)) })
}

fn reword(edit db: State, user_id: Str, title: Title) {
  db.reword(1, Wording { title }, user_id == "sam") catch e { panic("{e}") }
}

fn place(edit db: State, customer_id: Str, id: Int) {
  var tx = tx_of(customer_id)
  db.place_vote(edit tx, id) catch e { panic("{e}") }
}

fn take_back(edit db: State, customer_id: Str, id: Int) {
  db.take_back_vote(tx_of(customer_id), id) catch e { panic("{e}") }
}

fn finish(edit db: State, id: Int) {
  var tx = tx_of("sam")
  db.set_status(edit tx, id, :finished) catch e { panic("{e}") }
}

fn force_merge(edit db: State, id: Int, into: Int) {
  _ = db.ideas.update(id, idea => { idea.merge = Merge { into, at: Moment.epoch() } })
}

// Bo has two votes on idea 1.
fn backed_by_bo() -> State {
  var db = three_ideas()
  for _ in 0..2 { place(edit db, "bo", 1) }
  db
}

// ## Names and invitations

test "only staff can set someone else's name" {
  rule = "only staff can set someone else's name"
  expect allows(State {}, each("ann", "sam"), db => db.names.put("ann", "Ann"))
  expect breaks(rule, State {}, "bo", db => db.names.put("ann", "Ann"))
}

test "an invitation belongs to whoever on the staff sent it last" {
  rule = "an invitation belongs to whoever on the staff sent it last"
  expect allows(State {}, "sam", db => db.inviters.put("cy", "sam"))
  expect breaks(rule, State {}, each("ann", "sam"), db => db.inviters.put("cy", "ann"))
}

test "an invitation's sender is known for as long as its account lasts" {
  var tx = tx_of("sam"), before = State {}
  cy = members.add_account(edit tx, "cy@example.com", members.no_password(), database)
  before.inviters.put(cy.id, "sam")
  saved_state.run_rules(before, State {}, edit tx)
  expect tx.broken_rule?.text()
    == "an invitation's sender is known for as long as its account lasts"
}

// ## Ideas and their words

test "an idea stays, in its author's name" {
  rule = "an idea stays, in its author's name"
  wording = Wording { title: "Export" }
  expect allows(State {}, "bo", db => { _ = db.post(tx_of("bo"), wording) })
  expect breaks(rule, State {}, "bo", db => { _ = db.post(tx_of("ann"), wording) })
  expect breaks(rule, three_ideas(), each("ann", "sam"), db => db.ideas.remove(3))
  expect edit_breaks(rule, three_ideas(), "sam", 1, idea => { idea.author_id = "sam" })
}

test "only its author or the staff can change an idea" {
  rule = "only its author or the staff can change an idea"
  wording = Wording { title: "Export" }
  editor = each("ann", "sam")
  expect allows(three_ideas(), editor, db => reword(edit db, editor, "Export"))
  expect edit_breaks(rule, three_ideas(), "bo", 1, idea => { idea.wording = wording })
}

test "the staff's rewording stands" {
  rule = "the staff's rewording stands"
  expect edit_breaks(rule, three_ideas(), "sam", 1, idea => { idea.wording.details = "Unlocked" })
  expect edit_breaks(rule, three_ideas(), "sam", 1, idea => { idea.is_reworded_by_staff = true })

  var locked = three_ideas()
  reword(edit locked, "sam", "Removed advert")
  expect allows(locked, "sam", db => reword(edit db, "sam", "Removed"))
  expect breaks(rule, locked, "ann", db => reword(edit db, "ann", "Buy cheap watches"))
  expect edit_breaks(rule, locked, "ann", 1, idea => { idea.is_reworded_by_staff = false })
}

test "only new words from a customer put a decision out of date" {
  rule = "only new words from a customer put a decision out of date"
  expect edit_breaks(rule, three_ideas(), "ann", 1, idea => { idea.revision += 1 })
  expect edit_breaks(rule, three_ideas(), "ann", 1, idea => { idea.wording.details = "Unseen" })
}

test "a customer changes an idea's words at most five times" {
  rule = "a customer changes an idea's words at most five times"
  var before = three_ideas()
  _ = before.ideas.update(1, idea => { idea.revision = 9 })  // Older rewordings don't count.
  for number in 1..=4 { reword(edit before, "ann", "Try {number}") }
  expect allows(before, "ann", db => reword(edit db, "ann", "Try 5"))
  expect edit_breaks(rule, before, "ann", 1, idea => {
    idea.wording.details = "Uncounted"
    idea.revision += 1
  })

  reword(edit before, "ann", "Try 5")
  expect breaks(rule, before, "ann", db => reword(edit db, "ann", "Try 6"))
  expect allows(before, "sam", db => reword(edit db, "sam", "Try 6"))
  expect edit_breaks(rule, before, each("ann", "sam"), 1, idea => { idea.customer_rewordings = 0 })
}

test "a new or changed title or name can be read" {
  rule = "a new or changed title or name can be read"
  user_id = each("ann", "sam")
  expect breaks(rule, State {}, user_id, db => {
    _ = db.post(tx_of(user_id), Wording { title: "???" })
  })

  expect breaks(rule, three_ideas(), user_id, db => reword(edit db, user_id, "???"))
  expect breaks(rule, State {}, user_id, db => db.names.put("ann", "???"))
}

test "an idea whose saved title can't be read can still be merged, reworded and closed" {
  saved = Wording { title: each("\u{200b}", "a\nb") }
  var before = three_ideas()
  reword(edit before, "ann", saved.title)
  before.names.put("ann", "\u{3164}")
  expect allows(before, "sam", db => force_merge(edit db, 1, 2))
  expect allows(before, "sam", db => finish(edit db, 1))
  expect allows(before, "sam", db => reword(edit db, "sam", "Export"))

  change = Edit.of(saved, Wording { ..saved, details: "Only these change." })
  var after = copy before, tx = tx_of("ann")
  expect ideas.reword(fake_user("ann"), edit after, 1, change) succeeds
  saved_state.run_rules(before, after, edit tx)
  expect tx.broken_rule is none
}

// ## Decisions and merges

test "only staff decide about ideas" {
  rule = "only staff decide about ideas"
  expect allows_edit(three_ideas(), "sam", 1, idea => { idea.status = :planned })
  expect edit_breaks(rule, three_ideas(), "ann", 1, idea => { idea.status = :planned })
  expect allows(three_ideas(), "sam", db => force_merge(edit db, 1, 2))
  expect breaks(rule, three_ideas(), "ann", db => force_merge(edit db, 1, 2))
  expect breaks(rule, three_ideas(), "ann", db => db.keep_apart(1, 2, Moment.epoch()))
}

test "the history is signed, and never rewritten" {
  rule = "the history is signed, and never rewritten"
  forged = Decision { idea_id: 1, staff_id: "ann", at: Moment.epoch(), ruling: :merged(2) }
  expect breaks(rule, three_ideas(), "sam", db => db.decisions.put("1", forged))
  expect broken_by(three_ideas(), "ann", db => db.decisions.put("1", forged))
    == "only staff decide about ideas"

  var finished = three_ideas()
  finish(edit finished, 1)
  expect breaks(
    rule,
    finished,
    "sam",
    db => db.decisions.remove(finished.decisions.all().keys()[0]),
  )
}

const merge_rule = "a merge joins two separate ideas that are open or planned"

test "a merge joins two separate ideas that are open or planned" {
  rule = merge_rule
  var before = three_ideas()
  force_merge(edit before, 2, 3)
  expect breaks(rule, before, "sam", db => force_merge(edit db, 1, each(2, 99)))
  finish(edit before, 3)
  expect breaks(rule, before, "sam", db => force_merge(edit db, 1, 3))
}

test "merging and undoing move no votes" {
  rule = "merging and undoing move no votes"
  expect breaks(rule, backed_by_bo(), "sam", db => {
    force_merge(edit db, 2, 3)
    finish(edit db, 1)
  })
}

// ## Allowances and votes

test "only staff set an allowance" {
  rule = "only staff set an allowance"
  bigger = Wallet { allowance: 20, spare: 20 }
  expect allows(State {}, "sam", db => db.wallets.put("bo", bigger))
  expect breaks(rule, State {}, "bo", db => db.wallets.put("bo", bigger))

  before = each(State {}, backed_by_bo())
  expect allows(before, "sam", db => db.set_everyones_allowance(20))
  expect breaks(rule, before, each("bo", ""), db => db.set_everyones_allowance(20))
}

test "moving votes changes no allowance" {
  rule = "moving votes changes no allowance"

  // Bo's wallet still adds up, but his two votes were lost, or came back twice.
  votes = each(8, 12)
  expect breaks(rule, backed_by_bo(), "sam", db => {
    finish(edit db, 1)
    db.wallets.put("bo", Wallet { allowance: votes, spare: votes })
  })

  expect breaks(rule, backed_by_bo(), "sam", db => {
    finish(edit db, 1)
    db.starting_allowance = votes
  })
}

fn edit_backings(edit db: State, change: fn(edit Backing)) {
  for id in db.backings.all().keys() { _ = db.backings.update(id, backing => change(edit backing)) }
}

test "a vote remembers who placed it, and on which idea" {
  rule = "a vote remembers who placed it, and on which idea"
  expect breaks(rule, backed_by_bo(), "bo", db => {
    edit_backings(edit db, backing => { backing.idea_id = 2 })
    db.totals.put(1, 0)
    db.totals.put(2, 2)
  })

  var emptied = backed_by_bo()
  finish(edit emptied, 1)
  expect breaks(rule, emptied, "sam", db => db.backings.clear())
  expect breaks(rule, emptied, "sam", db => {
    edit_backings(edit db, backing => { backing.customer_id = "ann" })
  })
}

test "only customers vote, and nobody else spends their votes" {
  rule = "only customers vote, and nobody else spends their votes"
  expect allows(three_ideas(), "bo", db => place(edit db, "bo", 1))
  expect breaks(rule, three_ideas(), each("ann", "sam"), db => place(edit db, "bo", 1))
  expect breaks(rule, three_ideas(), "sam", db => place(edit db, "sam", 1))
  expect breaks(rule, backed_by_bo(), "ann", db => take_back(edit db, "bo", 1))
}

test "votes only leave by a take-back, a closing or a disabled account" {
  rule = "votes only leave by a take-back, a closing or a disabled account"
  expect allows(backed_by_bo(), "bo", db => take_back(edit db, "bo", 1))
  expect breaks(rule, backed_by_bo(), "sam", db => take_back(edit db, "bo", 1))
}

test "staff can only release the votes of the very account that's disabled" {
  var tx = tx_of("sam")
  bo = members.add_account(edit tx, "bo@example.com", members.no_password(), database)
  cy = members.add_account(edit tx, "cy@example.com", members.no_password(), database)
  members.disable(edit tx, bo.id, members.allowed_by_app(), database)

  owner_id = each(copy bo.id, copy cy.id)
  var before = three_ideas()
  place(edit before, owner_id, 1)
  var after = copy before
  take_back(edit after, owner_id, 1)
  saved_state.run_rules(before, after, edit tx)
  expect (tx.broken_rule is none) == (owner_id == bo.id)
}

// ## Comments, notes and the limits on posting

fn add_comment(edit db: State, id: Str, at: Moment = Moment.epoch()) {
  db.comments.put(id, Comment {
    idea_id: 1,
    author_id: "bo",
    is_from_staff: false,
    at,
    text: "Yes",
  })
}

fn remove_comment(edit db: State, id: Str) {
  comment = db.comments.get(id) else panic("no such comment")
  db.comments.remove(id)
  db.removed_comments.put((comment.author_id, comment.at, id), comment.idea_id)
}

test "a comment is its author's, and only they or staff remove it" {
  rule = "a comment is its author's, and only they or staff remove it"
  comment = Comment {
    idea_id: 1,
    author_id: "bo",
    is_from_staff: false,
    at: Moment.epoch(),
    text: "Yes",
  }

  expect allows(three_ideas(), "bo", db => db.comments.put("1", comment))
  expect breaks(rule, three_ideas(), "ann", db => db.comments.put("1", comment))
  expect breaks(rule, three_ideas(), "bo", db => db.comments.put("1", Comment {
    ..comment,
    is_from_staff: true,
  }))

  var discussed = three_ideas()
  discussed.comments.put("1", comment)
  expect allows(discussed, each("bo", "sam"), db => remove_comment(edit db, "1"))
  expect breaks(rule, discussed, "ann", db => remove_comment(edit db, "1"))
  expect breaks(rule, discussed, "sam", db => db.comments.put("1", Comment {
    ..comment,
    text: "No",
  }))
}

test "a removed comment still counts as posted" {
  rule = "a removed comment still counts as posted"
  var before = three_ideas()
  add_comment(edit before, "1")
  expect breaks(rule, before, each("bo", "sam"), db => db.comments.remove("1"))
  remove_comment(edit before, "1")
  expect breaks(rule, before, "sam", db => db.removed_comments.remove(("bo", Moment.epoch(), "1")))
}

test "a customer keeps to the limits on posting" {
  rule = "a customer keeps to the limits on posting"
  wording = Wording { title: "Export" }
  var before = State {}
  for _ in 0..20 { _ = before.post(tx_of("bo"), wording) }
  expect breaks(rule, before, "bo", db => { _ = db.post(tx_of("bo"), wording) })
  expect edit_breaks(rule, before, "bo", 1, idea => { idea.posted_at -= 24h })
  expect breaks(rule, before, "bo", db => add_comment(edit db, "backdated", Moment.epoch() - 24h))

  for number in 1..=100 { add_comment(edit before, "{number}") }
  remove_comment(edit before, "1")
  expect breaks(rule, before, "bo", db => add_comment(edit db, "101"))
}

test "only staff write the team's notes" {
  rule = "only staff write the team's notes"
  note = Private(the_team, Note { author_id: "sam", at: Moment.epoch(), text: "Hard" })
  expect allows(three_ideas(), "sam", db => db.notes.put((1, "1"), note))
  expect breaks(rule, three_ideas(), "ann", db => db.notes.put((1, "1"), note))
}

// ## Following and updates

test "only you choose what you follow" {
  rule = "only you choose what you follow"
  expect allows(three_ideas(), "bo", db => db.follow_choices.put((1, "bo"), true))
  other = each("ann", "sam")
  expect breaks(rule, three_ideas(), other, db => db.follow_choices.put((1, "bo"), true))
}

fn last_decision(db: State) -> Text { db.decisions.all().keys().last() else panic("there's none") }

test "an update comes with its decision, and says what that gave back" {
  rule = "an update comes with its decision, and says what that gave back"
  (reader_id, votes_back) = each(("bo", 1), ("bo", 3), ("ann", 2), ("sam", 0))
  expect breaks(rule, backed_by_bo(), "sam", db => {
    finish(edit db, 1)
    db.updates.put((reader_id, last_decision(db)), Update { votes_back })
  })

  var finished = backed_by_bo()
  finish(edit finished, 1)
  id = each(last_decision(finished), "no decision")
  expect breaks(rule, finished, "sam", db => db.updates.put(("cy", id), Update { votes_back: 0 }))
}

// Bo has been told that idea 1 is finished, and his mail is waiting.
fn told_bo() -> (State, (Text, Text)) {
  var db = backed_by_bo()
  finish(edit db, 1)
  key = ("bo", last_decision(db))
  (db, key)
}

test "an update stays as it is, until its reader marks it as read" {
  rule = "an update stays as it is, until its reader marks it as read"
  var (before, key) = told_bo()
  before.mark_mailed("bo", [key.1])
  opened = Update { votes_back: 2, is_read: true }
  expect allows(before, "bo", db => db.updates.put(key, opened))
  expect breaks(rule, before, each("ann", "sam", ""), db => db.updates.put(key, opened))
  expect breaks(rule, before, "bo", db => db.updates.put(key, Update { ..opened, votes_back: 3 }))
  expect breaks(rule, before, "bo", db => db.updates.remove(key))
}

// ## Mail

test "only a new update joins the outbox, and a read one leaves it" {
  rule = "only a new update joins the outbox, and a read one leaves it"
  var (before, key) = told_bo()
  expect breaks(rule, before, "bo", db => db.updates.put(key, Update {
    votes_back: 2,
    is_read: true,
  }))

  before.mark_mailed("bo", [key.1])
  expect breaks(rule, before, each("bo", ""), db => db.outbox.put(key, :due))
}

test "only you turn your mail off or on, and none joins the outbox while it's off" {
  rule = "only you turn your mail off or on, and none joins the outbox while it's off"
  var before = backed_by_bo()
  expect allows(before, "bo", db => db.set_mail(tx_of("bo"), false))
  expect breaks(rule, before, each("ann", "sam"), db => db.set_mail(tx_of("bo"), false))
  before.set_mail(tx_of("bo"), false)
  expect breaks(rule, before, "sam", db => {
    finish(edit db, 1)
    db.outbox.put(("bo", last_decision(db)), :waiting)
  })
}

test "a wait for mail is ten minutes, and is never put off" {
  rule = "a wait for mail is ten minutes, and is never put off"
  (before, _) = told_bo()
  expect allows(before, "", db => db.end_mail_wait("bo"))
  ends_at = Moment.epoch() + 11m
  expect breaks(rule, before, "sam", db => db.mail_waits.put(each("bo", "cy"), ends_at))
}

// ## Invariants

test "placed and spare votes add up to the allowance" {
  rule = "placed and spare votes add up to the allowance"
  wallet = Wallet { allowance: 10, spare: each(7, 9) }
  expect breaks(rule, backed_by_bo(), each("bo", "sam"), db => db.wallets.put("bo", wallet))
}

test "an idea's total is the votes placed on it" {
  rule = "an idea's total is the votes placed on it"
  expect breaks(rule, backed_by_bo(), each("bo", "sam"), db => db.totals.put(1, 3))
}

test "an idea never ends up inside itself" {
  rule = "an idea never ends up inside itself"
  expect breaks(merge_rule, three_ideas(), "sam", db => force_merge(edit db, 1, 1))
  expect breaks(merge_rule, three_ideas(), "sam", db => {
    for id in 1..=3 { force_merge(edit db, id, id % 3 + 1) }
  })

  // No change can make a circle, so the invariant is for rows that came from somewhere else.
  var circular = three_ideas()
  for id in 1..=3 { force_merge(edit circular, id, id % 3 + 1) }
  expect edit_breaks(rule, circular, "sam", 1, idea => { idea.revision += 1 })
}

test "a finished or declined idea holds no votes" {
  rule = "a finished or declined idea holds no votes"
  closed = each(Status.finished, Status.declined)
  expect allows(backed_by_bo(), "sam", db => finish(edit db, 1))
  expect edit_breaks(rule, backed_by_bo(), "sam", 1, idea => { idea.status = closed })
  expect breaks(merge_rule, backed_by_bo(), "sam", db => {
    finish(edit db, 2)
    force_merge(edit db, 1, 2)
  })

  var merged = backed_by_bo()
  force_merge(edit merged, 1, 2)
  expect edit_breaks(rule, merged, "sam", 2, idea => { idea.status = closed })

  // This vote gets onto a part of a closed idea by way of a moment in which that's open.
  finish(edit merged, 2)
  expect breaks(rule, merged, "bo", db => {
    _ = db.ideas.update(2, idea => { idea.status = :open })
    place(edit db, "bo", 1)
    _ = db.ideas.update(2, idea => { idea.status = :finished })
  })
}

test "a server starts on valid rows" {
  expect backed_by_bo().has_valid_rows()

  var circular = three_ideas(), stranded = backed_by_bo()
  force_merge(edit circular, 3, 3)
  force_merge(edit stranded, 1, 2)
  _ = stranded.ideas.update(2, idea => { idea.status = :finished })
  expect not circular.has_valid_rows() and not stranded.has_valid_rows()
}
