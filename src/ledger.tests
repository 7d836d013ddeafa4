// Compares the State, and what each screen is sent, with the model, over generated histories.
import server/backend { fake_user }
import ../share/shelf { Shelf }
import ./backed
import ./board
import ./duplicates
import ./ideas
import ./model { Customer, Model, Opening, Step, every_idea }
import ./votes

fn actor(step: Step) -> Text {
  if step is :place(customer, _) | :take_back(customer, _) { customer.name } else { "sam" }
}

fn take_step(edit db: State, edit tx: Tx, step: Step) -> Bool {
  {
    match step {
      :place(_, id) => db.place_vote(edit tx, id)
      :take_back(_, id) => db.take_back_vote(tx, id)
      :merge(id, into) => db.merge(edit tx, id, into)
      :undo(id) => db.undo_merge(edit tx, id)
      :mark(id, status) => db.set_status(edit tx, id, status)
      :allow(customer, allowance) => db.set_allowance(customer.name, allowance)
    }
  } catch _ {
    return false
  }

  true
}

fn expect_same(db: State, model: Model) {
  for customer in Customer.all {
    expect db.wallet_of(customer.name).spare == model.spare(customer)
    user = fake_user(customer.name)
    model.expect_balance(customer, votes.balance(user, db))
    model.expect_outcomes(customer, backed.outcomes(user, db))
  }

  model.expect_pairs(duplicates.likely_pairs(db))

  ann = fake_user("ann")
  for shelf in Shelf.all {
    model.expect_listing(:ann, shelf, board.list(ann, db, shelf))
  }

  for id in every_idea {
    model.expect_page(:ann, id, ideas.one(ann, db, id))
    expect db.home_of(id) == model.outermost(id) and db.status_of(id) == model.status(id)
    expect db.votes_on(id) == model.votes.count(it => it.idea == id)
    expect db.combined_votes(id) == model.votes.count(it => model.inside[it.idea].has(id))
  }
}

test "any history agrees with the model, and breaks no rule" (opening: Opening, steps: [Step; 60]) {
  var db = State {}, model = Model {}, now = Moment.epoch()
  for _ in every_idea {
    _ = db.post(saved_state.fake_tx("ann", now), Wording { title: "An idea" })
  }

  for step in opening.steps() + steps {
    now += 1s
    rank = if actor(step) == "sam" { Role.staff.rank() } else { 0 }
    var after = copy db, tx = saved_state.fake_tx(actor(step), now, rank)
    is_accepted = take_step(edit after, edit tx, step)
    expect is_accepted == model.follow(step)
    if not is_accepted { continue }

    saved_state.run_rules(db, after, edit tx)
    expect tx.broken_rule is none
    db = after
    expect_same(db, model)
  }
}
