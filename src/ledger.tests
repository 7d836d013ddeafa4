// Compares the State with a plain model, over generated histories of a small board. The model keeps
// a list of single votes, and for each idea, every idea that it's inside.

type Customer = ann | bo
type Number = Int where 1 <= it <= 4
type Few = Int where 0 <= it <= 6

type Step =
  | place(Customer, Number)
  | take_back(Customer, Number)
  | merge(Number, Number)
  | undo(Number)
  | mark(Number, Status)
  | allow(Customer, Few)

data Vote { customer: Customer, idea: Int }

type Model {
  votes: List<Vote> = [],
  ever_placed: List<Vote> = [],
  inside: List<List<Int>> = [[0], [1], [2], [3], [4]],  // from the idea itself to the outermost
  statuses: List<Status> = [:open, :open, :open, :open, :open],
  allowances: List<Int> = [10, 10],
}

fn Model.outermost(self, id: Int) -> Int { @inside[id].last() else never }
fn Model.status(self, id: Int) -> Status { @statuses[@outermost(id)] }
fn Model.takes_votes(self, id: Int) -> Bool { @status(id) is :open | :planned }
fn Model.placed(self, customer: Customer) -> Int { @votes.count(it => it.customer == customer) }
fn Model.spare(self, customer: Customer) -> Int { @allowances[Int(customer)] - @placed(customer) }

// Returns whether the step is accepted.
fn Model.follow(edit self, step: Step) -> Bool {
  match step {
    :place(customer, idea) => {
      if not @takes_votes(idea) or @spare(customer) == 0 { return false }
      @votes.push(Vote { customer, idea })
      @ever_placed.push(Vote { customer, idea })
    }
    :take_back(customer, idea) => {
      preferred = @ever_placed + [Vote { customer, idea }]
      chosen = preferred.last_where(it => {
        it.customer == customer and @votes.has(it) and @outermost(it.idea) == @outermost(idea)
      })

      _ = @votes.remove(@votes.find(chosen else return false) else never)
    }
    :merge(id, into) => {
      if id == into or [id, into].any(it => @outermost(it) != it or not @takes_votes(it)) {
        return false
      }

      for edit chain in @inside {
        if chain.has(id) { chain.push(into) }
      }
    }
    :undo(id) => {
      if @outermost(id) == id { return false }
      for edit chain in @inside {
        if chain.find(id) is some(position) { chain.truncate(position + 1) }
      }
    }
    :mark(id, status) => {
      if @outermost(id) != id or @statuses[id] == status { return false }
      @statuses[id] = status
      @votes = @votes.filter(it => @takes_votes(it.idea))
    }
    :allow(customer, allowance) => {
      if allowance < @placed(customer) { return false }
      @allowances[Int(customer)] = allowance
    }
  }

  true
}

fn actor(step: Step) -> Text {
  if step is :place(customer, _) | :take_back(customer, _) { customer.name } else { "sam" }
}

fn take_step(edit db: State, edit tx: Tx, step: Step) -> Bool {
  {
    match step {
      :place(_, id) => db.place_vote(edit tx, id)
      :take_back(_, id) => db.take_back_vote(tx, id)
      :merge(id, into) => db.merge(edit tx, id, into)
      :undo(id) => db.undo_merge(edit tx, id)
      :mark(id, status) => db.set_status(edit tx, id, status)
      :allow(customer, allowance) => db.set_allowance(customer.name, allowance)
    }
  } catch _ {
    return false
  }

  true
}

fn expect_same(db: State, model: Model) {
  for customer in Customer.all {
    expect db.wallet_of(customer.name).spare == model.spare(customer)
  }

  for id in 1..=4 {
    expect db.home_of(id) == model.outermost(id) and db.status_of(id) == model.status(id)
    expect db.votes_on(id) == model.votes.count(it => it.idea == id)
    expect db.combined_votes(id) == model.votes.count(it => model.inside[it.idea].has(id))
  }
}

test "any history agrees with the model, and breaks no rule" (steps: [Step; 60]) {
  var db = State {}, model = Model {}, now = Moment.epoch()
  for _ in 1..=4 {
    _ = db.post(saved_state.fake_tx("ann", now), Wording { title: "An idea" })
  }

  for step in steps {
    now += 1s
    rank = if actor(step) == "sam" { Role.staff.rank() } else { 0 }
    var after = copy db, tx = saved_state.fake_tx(actor(step), now, rank)
    is_accepted = take_step(edit after, edit tx, step)
    expect is_accepted == model.follow(step)
    if not is_accepted { continue }

    saved_state.run_rules(db, after, edit tx)
    expect tx.broken_rule is none
    db = after
    expect_same(db, model)
  }
}
