// These tests break each rule on purpose. The mutations never do, so nothing else would notice if a
// rule were weakened or removed.

// Sam is on the staff, and everyone else is a customer.
fn tx_of(user_id: Str) -> Tx {
  saved_state.fake_tx(user_id, Moment.epoch(), if user_id == "sam" { Role.staff.rank() } else { 0 })
}

// Ann has posted ideas 1 to 3.
fn three_ideas() -> State {
  var db = State {}
  for _ in 1..=3 { _ = db.post(tx_of("ann"), Wording { title: "Dark mode" }) }
  db
}

fn allows(before: State, user_id: Str, change: fn(edit State)) -> Bool {
  var after = copy before, tx = tx_of(user_id)
  change(edit after)
  saved_state.run_rules(before, after, edit tx)
  tx.broken_rule is none
}

fn allows_edit(before: State, user_id: Str, id: Int, change: fn(edit Idea)) -> Bool {
  allows(before, user_id, db => { _ = db.ideas.update(id, idea => change(edit idea)) })
}

test "only staff can set someone else's name" {
  expect allows(State {}, each("ann", "sam"), db => db.names.put("ann", "Ann"))
  expect not allows(State {}, "bo", db => db.names.put("ann", "Ann"))
}

test "an idea stays on the board, in the name of whoever posted it" {
  wording = Wording { title: "Export" }
  expect allows(State {}, "bo", db => { _ = db.post(tx_of("bo"), wording) })
  expect not allows(State {}, "bo", db => { _ = db.post(tx_of("ann"), wording) })
  expect not allows(three_ideas(), each("ann", "sam"), db => db.ideas.remove(3))
  expect not allows_edit(three_ideas(), "sam", 1, idea => { idea.author_id = "sam" })
}

test "only its author or the staff can change an idea" {
  wording = Wording { title: "Export" }
  expect allows_edit(three_ideas(), each("ann", "sam"), 1, idea => { idea.wording = wording })
  expect not allows_edit(three_ideas(), "bo", 1, idea => { idea.wording = wording })
}

fn place(edit db: State, customer_id: Str, id: Int) {
  var tx = tx_of(customer_id)
  db.place_vote(edit tx, id) catch e { panic("{e}") }
}

// Bo has two votes on idea 1.
fn backed_by_bo() -> State {
  var db = three_ideas()
  for _ in 0..2 { place(edit db, "bo", 1) }
  db
}

fn edit_backings(edit db: State, change: fn(edit Backing)) {
  for id in db.backings.all().keys() { _ = db.backings.update(id, backing => change(edit backing)) }
}

test "a vote remembers who placed it, and on which idea" {
  expect not allows(backed_by_bo(), "bo", db => {
    edit_backings(edit db, backing => { backing.idea_id = 2 })
    db.totals.put(1, 0)
    db.totals.put(2, 2)
  })
}

test "only customers vote, and nobody else spends their votes" {
  expect allows(three_ideas(), "bo", db => place(edit db, "bo", 1))
  expect not allows(three_ideas(), each("ann", "sam"), db => place(edit db, "bo", 1))
  expect not allows(three_ideas(), "sam", db => place(edit db, "sam", 1))
  expect not allows(backed_by_bo(), each("ann", "sam"), db => {
    db.take_back_vote(tx_of("bo"), 1) catch e { panic("{e}") }
  })
}

test "placed and spare votes add up to the allowance" {
  wallet = Wallet { spare: each(7, 9) }
  expect not allows(backed_by_bo(), each("bo", "sam"), db => db.wallets.put("bo", wallet))
}

test "an idea's total is the votes placed on it" {
  expect not allows(backed_by_bo(), each("bo", "sam"), db => db.totals.put(1, 3))
}

test "only staff decide about ideas" {
  expect allows_edit(three_ideas(), "sam", 1, idea => { idea.status = :planned })
  expect not allows_edit(three_ideas(), "ann", 1, idea => { idea.status = :planned })
  expect allows(three_ideas(), "sam", db => force_merge(edit db, 1, 2))
  expect not allows(three_ideas(), "ann", db => force_merge(edit db, 1, 2))
}

fn finish(edit db: State, id: Int) {
  var tx = tx_of("sam")
  db.set_status(edit tx, id, :finished) catch e { panic("{e}") }
}

test "a finished or declined idea holds no votes" {
  closed = each(Status.finished, Status.declined)
  expect allows(backed_by_bo(), "sam", db => finish(edit db, 1))
  expect not allows_edit(backed_by_bo(), "sam", 1, idea => { idea.status = closed })
  expect not allows(backed_by_bo(), "sam", db => {
    finish(edit db, 2)
    force_merge(edit db, 1, 2)
  })

  var merged = backed_by_bo()
  force_merge(edit merged, 1, 2)
  expect not allows_edit(merged, "sam", 2, idea => { idea.status = closed })
}

fn force_merge(edit db: State, id: Int, into: Int) {
  _ = db.ideas.update(id, idea => { idea.merge = Merge { into, at: Moment.epoch() } })
}

test "an idea never ends up inside itself" {
  expect not allows(three_ideas(), "sam", db => force_merge(edit db, 1, 1))
  expect not allows(three_ideas(), "sam", db => {
    for id in 1..=3 { force_merge(edit db, id, id % 3 + 1) }
  })
}

test "only staff set an allowance" {
  bigger = Wallet { allowance: 20, spare: 20 }
  expect allows(State {}, "sam", db => db.wallets.put("bo", bigger))
  expect not allows(State {}, "bo", db => db.wallets.put("bo", bigger))
}

test "only staff add to the history, and nobody rewrites it" {
  forged = Decision { idea_id: 1, staff_id: "ann", at: Moment.epoch(), ruling: :merged(2) }
  expect not allows(three_ideas(), each("ann", "sam"), db => db.decisions.put("1", forged))

  var finished = three_ideas()
  finish(edit finished, 1)
  expect not allows(finished, "sam", db => db.decisions.remove(finished.decisions.all().keys()[0]))
}

test "a comment is its author's, and only they or staff remove it" {
  comment = Comment {
    idea_id: 1,
    author_id: "bo",
    is_from_staff: false,
    at: Moment.epoch(),
    text: "Yes",
  }

  expect allows(three_ideas(), "bo", db => db.comments.put("1", comment))
  expect not allows(three_ideas(), "ann", db => db.comments.put("1", comment))
  expect not allows(three_ideas(), "bo", db => db.comments.put("1", Comment {
    ..comment,
    is_from_staff: true,
  }))

  var discussed = three_ideas()
  discussed.comments.put("1", comment)
  expect allows(discussed, each("bo", "sam"), db => db.comments.remove("1"))
  expect not allows(discussed, "ann", db => db.comments.remove("1"))
  expect not allows(discussed, "sam", db => db.comments.put("1", Comment { ..comment, text: "No" }))
}

test "only staff write the team's notes" {
  note = Private(the_team, Note { author_id: "sam", at: Moment.epoch(), text: "Hard" })
  expect allows(three_ideas(), "sam", db => db.notes.put((1, "1"), note))
  expect not allows(three_ideas(), "ann", db => db.notes.put((1, "1"), note))
}

test "a merge joins two separate ideas that are open or planned" {
  var before = three_ideas()
  force_merge(edit before, 2, 3)
  expect not allows(before, "sam", db => force_merge(edit db, 1, each(2, 99)))
  finish(edit before, 3)
  expect not allows(before, "sam", db => force_merge(edit db, 1, 3))
}

test "merging and undoing move no votes" {
  expect not allows(backed_by_bo(), "sam", db => {
    force_merge(edit db, 2, 3)
    finish(edit db, 1)
  })
}
