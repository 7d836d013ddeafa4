// A plain model of a small board, which ledger.tests and races.tests compare the app with. It keeps
// a list of single votes, and for each idea, every idea that it's inside.
import ../share/shelf { Shelf }
import ../share/status { Status }
import ./backed { Outcome }
import ./board { Listing }
import ./cards { Card }
import ./ideas { IdeaPage }
import ./updates { ShownUpdate }
import ./votes { Balance }

const idea_count = 7
pub const every_idea: List<Int> = List.filled_by(idea_count, i => i + 1)

pub type Customer = ann | bo | cy
pub type Number = Int where 1 <= it <= idea_count
pub type Few = Int where 0 <= it <= 6
pub type Dozen = Int where 0 <= it <= 12

pub type Step =
  | place(Customer, Number)
  | take_back(Customer, Number)
  | merge(Number, Number)
  | undo(Number)
  | mark(Number, Status)
  | allow(Customer, Few)
  | allow_everyone(Dozen)
  | disable(Customer)
  | enable(Customer)
  | follow(Customer, Number)
  | unfollow(Customer, Number)

// The customer who takes this step, or none if staff do.
pub fn Step.customer(self) -> Customer? {
  match self {
    :place(who, _) | :take_back(who, _) | :follow(who, _) | :unfollow(who, _) => who
    else => none
  }
}

// Steps that are drawn evenly close ideas before they can grow, so a history opens with these.
pub data Opening { votes: [(Customer, Number); 10], merges: [(Number, Number); 10] }

pub fn Opening.steps(self) -> List<Step> {
  @votes.map(((customer, id)) => Step.place(customer, id))
    + @merges.map(((id, into)) => Step.merge(id, into))
}

pub data Vote { customer: Customer, idea: Int }
pub type Reason = closed(Status) | account_disabled
pub data Returned { vote: Vote, reason: Reason }

// What an update says. `into` is none unless it's about a merge.
pub data ModelUpdate { reader: Customer, idea: Int, into: Int?, status: Status, votes_back: Int }

pub data Model {
  votes: List<Vote> = [],
  ever_placed: List<Vote> = [],
  inside: List<List<Int>> = List.filled_by(idea_count + 1, id => [id]),  // innermost first
  statuses: List<Status> = List.filled(idea_count + 1, Status.open),
  allowances: List<Int> = [10, 10, 10],
  starting_allowance: Int = 10,
  decided: List<Int> = [],         // the ideas that have been given a status, latest first
  last_returned: List<Vote> = [],  // what each idea gave back the last time that it was closed
  refunds: List<Returned> = [],    // what came back from ideas that its owner hasn't backed since
  separated: List<(Int, Int)> = [],
  disabled: List<Customer> = [],
  follows: List<(Customer, Int)> = [],
  updates: List<ModelUpdate> = [],  // oldest first
}

pub fn Model.outermost(self, id: Int) -> Int { @inside[id].last() else never }
pub fn Model.status(self, id: Int) -> Status { @statuses[@outermost(id)] }
fn Model.takes_votes(self, id: Int) -> Bool { @status(id) is :open | :planned }
pub fn Model.placed(self, customer: Customer) -> Int { @votes.count(it => it.customer == customer) }

pub fn Model.spare(self, customer: Customer) -> Int {
  @allowances[Int(customer)] - @placed(customer)
}

// The votes that an idea's card counts.
pub fn Model.shown(self, id: Int) -> List<Vote> {
  (if @takes_votes(id) { @votes } else { @last_returned }).filter(it => @inside[it.idea].has(id))
}

fn Model.parts(self, id: Int) -> List<Int> { every_idea.filter(it => @inside[it].has(id)) }

fn Model.listed(self, shelf: Shelf) -> List<Int> {
  on_board = every_idea.filter(id => @outermost(id) == id and @takes_votes(id))
  by_votes = on_board.sorted_by(id => -@shown(id).size)
  match shelf {
    :top => by_votes
    :newest => on_board.reversed()
    :planned => by_votes.filter(id => @statuses[id] is :planned)
    :finished | :declined => @decided.filter(id => @statuses[id].name == shelf.name)
  }
}

pub fn Model.shuts_out(self, step: Step) -> Bool {
  step.customer() is some(customer) and @disabled.has(customer)
}

// Adds the updates for a decision that has just been made. `leaving` is the votes that it gave
// back.
fn Model.tell(edit self, idea: Int, into: Int? = none, leaving: [Vote] = []) {
  for reader in Customer.all {
    votes_back = leaving.count(it => it.customer == reader)
    is_follower = @parts(idea).any(it => @follows.has((reader, it)))
    if (is_follower or votes_back > 0) and not @disabled.has(reader) {
      @updates.push(ModelUpdate { reader, idea, into, status: @status(idea), votes_back })
    }
  }
}

// Returns whether the step is accepted.
pub fn Model.take_step(edit self, step: Step) -> Bool {
  if @shuts_out(step) { return false }
  match step {
    :place(customer, idea) => {
      if not @takes_votes(idea) or @spare(customer) == 0 { return false }
      @votes.push(Vote { customer, idea })
      @ever_placed.push(Vote { customer, idea })
      @follows.push((customer, idea))
      @refunds.retain(it => it.vote != Vote { customer, idea })
    }
    :take_back(customer, idea) => {
      preferred = @ever_placed + [Vote { customer, idea }]
      chosen = preferred.last_where(it => {
        it.customer == customer and @votes.has(it) and @outermost(it.idea) == @outermost(idea)
      })

      _ = @votes.remove(@votes.find(chosen else return false) else never)
    }
    :merge(id, into) => {
      if id == into or [id, into].any(it => @outermost(it) != it or not @takes_votes(it)) {
        return false
      }

      for edit chain in @inside {
        if chain.has(id) { chain.push(into) }
      }

      @tell(id, into: into)
    }
    :undo(id) => {
      if @outermost(id) == id { return false }
      left = @inside[id][1]
      @separated.extend([(id, left), (left, id)])
      for edit chain in @inside {
        if chain.find(id) is some(position) { chain.truncate(position + 1) }
      }

      @tell(id)
    }
    :mark(id, status) => {
      if @outermost(id) != id or @statuses[id] == status { return false }
      if @takes_votes(id) and status is :finished | :declined {
        leaving = @votes.filter(it => @outermost(it.idea) == id)
        @last_returned = @last_returned.filter(it => @outermost(it.idea) != id) + leaving
        @refunds += leaving.map(vote => Returned { vote, reason: :closed(status) })
      }

      @statuses[id] = status
      @decided.retain(it => it != id)
      @decided.insert(0, id)
      @tell(id, leaving: @votes.filter(it => not @takes_votes(it.idea)))
      @votes = @votes.filter(it => @takes_votes(it.idea))
    }
    :allow(customer, allowance) => {
      if allowance < @placed(customer) { return false }
      @allowances[Int(customer)] = allowance
    }
    :allow_everyone(allowance) => {
      @starting_allowance = allowance
      for customer in Customer.all {
        placed = @placed(customer)
        @allowances[Int(customer)] = if placed > allowance { placed } else { allowance }
      }
    }
    :disable(customer) => {
      leaving = @votes.filter(it => it.customer == customer)
      @refunds += leaving.map(vote => Returned { vote, reason: :account_disabled })
      @votes.retain(it => it.customer != customer)
      @disabled.push(customer)
    }
    :enable(customer) => @disabled.retain(it => it != customer)
    :follow(customer, idea) => @follows.push((customer, idea))
    :unfollow(customer, idea) => {
      parts = @parts(@outermost(idea))
      @follows.retain(((who, followed)) => who != customer or not parts.has(followed))
    }
  }

  true
}

// ## What each screen should be sent

// What a press on Vote tells someone who has none spare, or none if that isn't what stops them.
pub fn Model.advice(self, customer: Customer, id: Int) -> Text? {
  if @spare(customer) > 0 or not @takes_votes(id) { return none }
  homes = @votes.filter(it => it.customer == customer).map(it => @outermost(it.idea))
  if homes.any(home => home != @outermost(id)) {
    return "You have no spare votes. Take one back from another idea first."
  }

  if homes.is_empty() { return "Your allowance is 0, so you have no votes to place." }
  "All your votes are already on this idea."
}

pub fn Model.expect_balance(self, viewer: Customer, balance: Balance) {
  expect (balance.placed, balance.spare) == (@placed(viewer), @spare(viewer))
  expect balance.allowance == @allowances[Int(viewer)]
}

fn Model.expect_card(self, viewer: Customer, card: Card) {
  expect (card.votes, card.status) == (@shown(card.id).size, @status(card.id))
  expect card.merged_count == @parts(card.id).size - 1
  expect card.my_votes
    == @votes.count(it => it.customer == viewer and @inside[it.idea].has(card.id))
}

pub fn Model.expect_listing(self, viewer: Customer, shelf: Shelf, listing: Listing) {
  expect listing.rows.map(row => row.card.id) == @listed(shelf)
  totals = @listed(:top).map(id => @shown(id).size)
  for row in listing.rows {
    @expect_card(viewer, row.card)
    position = if @takes_votes(row.card.id) { totals.find(row.card.votes) } else { none }
    expect row.rank == position.map(it => it + 1)
  }
}

pub fn Model.expect_page(self, viewer: Customer, id: Int, page: IdeaPage) {
  expect page.card.id == id and (page.home?.id else id) == @outermost(id)
  @expect_card(viewer, page.card)
  expect page.is_followed == @parts(@outermost(id)).any(it => @follows.has((viewer, it)))
  if page.home is some(home) { @expect_card(viewer, home) }
  expect page.parts.map(piece => piece.card.id).sorted() == @parts(id)
  for piece in page.parts {
    @expect_card(viewer, piece.card)
    expect piece.own_votes == @votes.count(it => it.idea == piece.card.id)
  }
}

pub fn Model.expect_outcomes(self, viewer: Customer, outcomes: [Outcome]) {
  expect outcomes.flat_map(outcome => outcome.trails.map(trail => trail.id)).sorted()
    == every_idea.filter(idea => @ever_placed.has(Vote { customer: viewer, idea }))

  // Only their first vote in a combined idea gives it a place, so no later one can move it.
  var newest_first = List<Int>()
  for vote in @ever_placed {
    home = @outermost(vote.idea)
    if vote.customer == viewer and not newest_first.has(home) { newest_first.insert(0, home) }
  }

  expect outcomes.map(outcome => outcome.card.id) == newest_first
  for outcome in outcomes {
    @expect_card(viewer, outcome.card)
    for trail in outcome.trails {
      expect outcome.card.id == @outermost(trail.id)
      expect (trail.merged_at is none) == (trail.id == outcome.card.id)
      vote = Vote { customer: viewer, idea: trail.id }
      held = @votes.count(it => it == vote)
      reasons = @refunds.filter(it => it.vote == vote).map(it => it.reason)
      expect match trail.fate {
        :placed(count) => count == held and held > 0
        :given_back(count, status, _) =>
          count > 0 and reasons == List.filled(count, Reason.closed(status))
        :released(count, _) => count > 0 and reasons == List.filled(count, Reason.account_disabled)
        :taken_back => held == 0 and reasons.is_empty()
      }
    }
  }
}

// The updates that a screen was sent, as the model keeps them, oldest first.
pub fn in_model_terms(reader: Customer, shown: [ShownUpdate]) -> List<ModelUpdate> {
  shown.reversed().map(update => {
    idea = update.idea.id
    match update.news {
      :marked(status, _, votes_back) => ModelUpdate { reader, idea, into: none, status, votes_back }
      :merged(into, status) => ModelUpdate { reader, idea, into: into.id, status, votes_back: 0 }
      :separated(status) => ModelUpdate { reader, idea, into: none, status, votes_back: 0 }
    }
  })
}

pub fn Model.updates_for(self, reader: Customer) -> List<ModelUpdate> {
  @updates.filter(update => update.reader == reader)
}

// Every title is the same, so each idea is paired with the oldest that it could join without
// bringing two separated ideas together again.
pub fn Model.expect_pairs(self, pairs: [(Int, Int)]) {
  on_board = @listed(:newest)
  expected = on_board.filter_map(newer => {
    (try on_board.last_where(older => older < newer and not @would_reunite(older, newer)), newer)
  })

  expect pairs == expected
}

fn Model.would_reunite(self, id: Int, other: Int) -> Bool {
  @separated.any(((first, second)) => @inside[first].has(id) and @inside[second].has(other))
}
