// Compares the State, and what each screen is sent, with the model, over generated histories.
import server/backend { fake_user }
import server/members { Members }
import ../share/shelf { Shelf }
import ./backed
import ./board
import ./duplicates
import ./ideas
import ./model { Customer, Model, Opening, Step, every_idea, in_model_terms }
import ./updates
import ./votes

// Each customer has an account. Sam, who is on the staff, doesn't need one here.
fn new_accounts() -> Members {
  var tx = saved_state.fake_tx("sam", Moment.epoch())
  for customer in Customer.all {
    _ = members.add_account(edit tx, "{customer.name}@example.com", members.no_password(), database)
  }

  tx.members
}

fn account_id(accounts: Members, customer: Customer) -> Text {
  accounts.by_name("{customer.name}@example.com")?.id else panic("no such account")
}

fn tx_for(step: Step, accounts: Members, now: Moment) -> Tx {
  var tx = if step.customer() is some(customer) {
    saved_state.fake_tx(account_id(accounts, customer), now)
  } else {
    saved_state.fake_tx("sam", now, Role.staff.rank())
  }

  tx.members = copy accounts
  tx
}

fn take_step(edit db: State, edit tx: Tx, step: Step) -> Bool {
  if tx.members.get(tx.user_id)?.disabled == true { return false }  // They can't sign in.
  {
    match step {
      :place(_, id) => db.place_vote(edit tx, id)
      :take_back(_, id) => db.take_back_vote(tx, id)
      :follow(_, id) => db.follow(tx, id)
      :unfollow(_, id) => db.unfollow(tx, id)
      :merge(id, into) => db.merge(edit tx, id, into)
      :undo(id) => db.undo_merge(edit tx, id)
      :mark(id, status) => db.set_status(edit tx, id, status)
      :allow(customer, allowance) => db.set_allowance(account_id(tx.members, customer), allowance)
      :allow_everyone(allowance) => db.set_everyones_allowance(allowance)
      :disable(customer) => {
        id = account_id(tx.members, customer)
        members.disable(edit tx, id, members.allowed_by_app(), database)
        db.release_votes(tx, id)
      }
      :enable(customer) => {
        id = account_id(tx.members, customer)
        members.enable(edit tx, id, members.allowed_by_app(), database)
      }
    }
  } catch _ {
    return false
  }

  true
}

fn expect_same(db: State, accounts: Members, model: Model) {
  for customer in Customer.all {
    user = fake_user(account_id(accounts, customer))
    expect db.wallet_of(user.id).spare == model.spare(customer)
    model.expect_balance(customer, votes.balance(user, db))
    model.expect_outcomes(customer, backed.outcomes(user, db))
    pages = List.filled_by(updates.list(user, db).page_count, i => updates.list(user, db, i + 1))
    expect in_model_terms(customer, pages.flat_map(page => page.updates))
      == model.updates_for(customer)
    for id in every_idea {
      advice = model.advice(customer, id) else continue
      var tried = copy db, tx = tx_for(:place(customer, id), accounts, Moment.epoch())
      expect tried.place_vote(edit tx, id) fails e and e.message == advice
    }
  }

  newcomer = votes.balance(fake_user("newcomer"), db)
  expect (newcomer.placed, newcomer.spare) == (0, model.starting_allowance)
  model.expect_pairs(duplicates.likely_pairs(db))

  ann = fake_user(account_id(accounts, :ann))
  for shelf in Shelf.all {
    model.expect_listing(:ann, shelf, board.list(ann, db, shelf))
  }

  for id in every_idea {
    model.expect_page(:ann, id, ideas.one(ann, db, id))
    expect db.home_of(id) == model.outermost(id) and db.status_of(id) == model.status(id)
    expect db.votes_on(id) == model.votes.count(it => it.idea == id)
    expect db.combined_votes(id) == model.votes.count(it => model.inside[it.idea].has(id))
  }
}

test "in older data, people follow what they posted or ever backed, and have no updates" {
  var db = State {}, accounts = new_accounts(), now = Moment.epoch()
  _ = db.post(saved_state.fake_tx(account_id(accounts, :ann), now), Wording { title: "Dark mode" })
  for step in [Step.place(:bo, 1), :take_back(:bo, 1), :place(:cy, 1), :place(:cy, 1)] {
    now += 1s
    var tx = tx_for(step, accounts, now)
    expect take_step(edit db, edit tx, step)
  }

  // Before there were updates, no follow or update was saved, and a decision had no snapshot.
  db = State { ideas: db.ideas, backings: db.backings, wallets: db.wallets, totals: db.totals }
  _ = db.ideas.update(1, idea => { idea.status = :planned })
  planned = Decision { idea_id: 1, staff_id: "sam", at: now, ruling: :marked(:planned, "") }
  db.decisions.insert("0", planned)

  var tx = tx_for(:mark(1, :finished), accounts, now)
  db.set_status(edit tx, 1, :finished)
  for (customer, votes_back) in [(Customer.ann, 0), (:bo, 0), (:cy, 2)] {
    inbox = updates.list(fake_user(account_id(accounts, customer)), db)
    expect inbox.updates.map(it => it.news) == [updates.News.marked(:finished, "", votes_back)]
  }
}

test "in older data, allowances stay as they were, and new customers start with 10" {
  // Before staff could set everyone's allowance, no starting allowance was saved.
  var db = State {}
  db.wallets.put("ann", Wallet { allowance: 10, spare: 6 })
  db.wallets.put("bo", Wallet { allowance: 25, spare: 25 })
  expect ["ann", "bo", "cy"].map(id => votes.balance(fake_user(id), db).spare) == [6, 25, 10]
}

test "any history agrees with the model, and breaks no rule" (opening: Opening, steps: [Step; 99]) {
  var db = State {}, accounts = new_accounts(), model = Model {}, now = Moment.epoch()
  for id in every_idea {
    author = Customer.all[id % 3]
    _ = db.post(saved_state.fake_tx(account_id(accounts, author), now), Wording {
      title: "An idea",
    })

    model.follows.push((author, id))
  }

  for step in opening.steps() + steps {
    now += 1s
    var after = copy db, tx = tx_for(step, accounts, now)
    is_accepted = take_step(edit after, edit tx, step)
    expect is_accepted == model.take_step(step)
    if not is_accepted { continue }

    saved_state.run_rules(db, after, edit tx)
    expect tx.broken_rule is none
    db = after
    accounts = copy tx.members
    expect_same(db, accounts, model)
  }
}
