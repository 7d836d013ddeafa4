// Sends generated calls to the server at the same time. What comes of them has to be what the model
// gives for the same calls, made one after another in some order.
import calls { Edit }
import tasks
import server/scenarios { Reply, TestClient }
import ../share/allowance { Allowance }
import ../share/status { Status }
import ./follows
import ./ideas
import ./main { play }
import ./merges
import ./model { Customer, Model, ModelUpdate, Opening, Step, every_idea, in_model_terms }
import ./people
import ./scenes { id_of, joined, post, seen, signed_in }
import ./team
import ./triage
import ./updates
import ./votes

with scenarios

data Everyone { admin: TestClient, customers: List<TestClient> }

// Staff look before they decide, so in a race their screen may be old by the time that they press.
fn Everyone.send(self, step: Step) -> Reply {
  match step {
    :place(customer, id) => @customers[Int(customer)].post_call(Server.votes.place(id))
    :take_back(customer, id) => @customers[Int(customer)].post_call(Server.votes.take_back(id))
    :follow(customer, id) => @customers[Int(customer)].post_call(Server.follows.follow(id))
    :unfollow(customer, id) => @customers[Int(customer)].post_call(Server.follows.unfollow(id))
    :merge(id, into) => @admin.post_call(Server.merges.merge(seen(@admin, id), seen(@admin, into)))
    :undo(id) => @admin.post_call(Server.merges.undo(seen(@admin, id)))
    :mark(id, status) => @admin.post_call(Server.triage.set_status(seen(@admin, id), status))
    :allow(customer, allowance) => {
      everyone = @admin.send(Server.people.list())
      person = everyone.first_where(it => it.name == customer.name) else never
      change: Edit<Allowance> = Edit.of(person.allowance else never, allowance)
      @admin.post_call(Server.people.set_allowance(person.id, change))
    }
    :allow_everyone(allowance) => {
      change: Edit<Allowance> = Edit.of(@admin.send(Server.people.starting_allowance()), allowance)
      @admin.post_call(Server.people.set_everyones_allowance(change))
    }
    :disable(customer) | :enable(customer) => @admin.post_call(
      Server.people.set_disabled(id_of(@admin, customer.name), step is :disable(_))
    )
  }
}

type Answer = accepted | refused | out_of_date | shut_out

fn answer(reply: Reply) -> Answer {
  match reply.status() {
    200 => :accepted
    400 if reply.contains("changed_elsewhere") => :out_of_date
    400 => :refused
    401 => :shut_out
    403 if reply.contains("right_ended") => :shut_out
    else => panic("{reply.status()} {reply.body}")
  }
}

// `backers`, `balances` and `updates` have an item for each customer. A balance is placed and spare
// votes.
data IdeaSummary { home: Int, status: Status, votes: Int, backers: List<Int> }

data Summary {
  ideas: List<IdeaSummary>,
  balances: List<(Int, Int)>,
  updates: List<List<ModelUpdate>>,
  starting_allowance: Int,
}

fn Everyone.summary(self) -> Summary {
  Summary {
    ideas: every_idea.map(id => {
      (page, listed) = (@admin.send(Server.ideas.one(id)), @admin.send(Server.team.backers(id)))
      IdeaSummary {
        home: page.home?.id else id,
        status: page.card.status,
        votes: page.card.votes,
        backers: Customer.all.map(
          who => listed.filter(it => it.name == who.name).sum(it => it.votes)
        ),
      }
    }),
    balances: @customers.map(customer => {
      balance = customer.send(Server.votes.balance())
      (balance.placed, balance.spare)
    }),
    updates: Customer.all.map(
      who => in_model_terms(who, @customers[Int(who)].send(Server.updates.list()).updates)
    ),
    starting_allowance: @admin.send(Server.people.starting_allowance()),
  }
}

fn summary_of(model: Model) -> Summary {
  Summary {
    ideas: every_idea.map(id => IdeaSummary {
      home: model.outermost(id),
      status: model.status(id),
      votes: model.shown(id).size,
      backers: Customer.all.map(who => Int(model.shown(id).count(it => it.customer == who))),
    }),
    balances: Customer.all.map(who => (model.placed(who), model.spare(who))),
    updates: Customer.all.map(who => model.updates_for(who)),
    starting_allowance: model.starting_allowance,
  }
}

// How the board ends up, for each order of the calls that explains the answers that they got.
fn endings(model: Model, calls_left: [(Step, Answer)], has_decided: Bool = false) -> List<Summary> {
  if calls_left.is_empty() { return [summary_of(model)] }
  var found = List<Summary>()
  for position, (step, given) in calls_left {
    var next = copy model
    is_decision = step.customer() is none
    fits = match given {
      :accepted => next.take_step(step)
      :refused => not model.shuts_out(step) and not next.take_step(step)
      :out_of_date => is_decision and has_decided
      :shut_out => model.shuts_out(step)
    }

    if not fits { continue }
    others = calls_left[..position] + calls_left[position + 1..]
    found += endings(next, others, has_decided or (is_decision and given is :accepted))
  }

  found
}

test "any five calls that race end as they would have in some order" (
  opening: Opening,
  earlier: [Step; 10],
  racing: [Step; 5],
) {
  set_time_limit(2m)
  play(() => {
    var everyone = Everyone {
      admin: signed_in("admin"),
      customers: Customer.all.map(it => joined(it.name)),
    }

    for _ in every_idea { _ = post(everyone.admin, "An idea") }
    var model = Model {}
    for step in opening.steps() + earlier {
      refusal: Answer = if model.shuts_out(step) { :shut_out } else { :refused }
      expect answer(everyone.send(step)) == if model.take_step(step) { :accepted } else { refusal }
      if step is :enable(customer) { everyone.customers[Int(customer)] = signed_in(customer.name) }
    }

    answered = simulate(only: [], () => {
      tasks.map_index(racing.size, i => (racing[i], answer(everyone.send(racing[i]))))
    })

    // Everyone has to be signed in to read their balance.
    for customer in Customer.all {
      expect answer(everyone.send(:enable(customer))) is :accepted
      everyone.customers[Int(customer)] = signed_in(customer.name)
    }

    expect endings(model, answered).has(everyone.summary())
  })
}
