// These tests break each rule on purpose. The mutations never do, so nothing else would notice if a
// rule were weakened or removed.

// Sam is on the staff, and everyone else is a customer.
fn tx_of(user_id: Str) -> Tx {
  saved_state.fake_tx(user_id, Moment.epoch(), if user_id == "sam" { Role.staff.rank() } else { 0 })
}

// Ann has posted ideas 1 to 3.
fn three_ideas() -> State {
  var db = State {}
  for _ in 1..=3 { _ = db.post(tx_of("ann"), Wording { title: "Dark mode" }) }
  db
}

fn allows(before: State, user_id: Str, change: fn(edit State)) -> Bool {
  var after = copy before, tx = tx_of(user_id)
  change(edit after)
  saved_state.run_rules(before, after, edit tx)
  tx.broken_rule is none
}

fn allows_edit(before: State, user_id: Str, id: Int, change: fn(edit Idea)) -> Bool {
  allows(before, user_id, db => { _ = db.ideas.update(id, idea => change(edit idea)) })
}

test "only staff can set someone else's name" {
  expect allows(State {}, each("ann", "sam"), db => db.names.put("ann", "Ann"))
  expect not allows(State {}, "bo", db => db.names.put("ann", "Ann"))
}

test "an idea stays on the board, in the name of whoever posted it" {
  wording = Wording { title: "Export" }
  expect allows(State {}, "bo", db => { _ = db.post(tx_of("bo"), wording) })
  expect not allows(State {}, "bo", db => { _ = db.post(tx_of("ann"), wording) })
  expect not allows(three_ideas(), each("ann", "sam"), db => db.ideas.remove(3))
  expect not allows_edit(three_ideas(), "sam", 1, idea => { idea.author_id = "sam" })
}
