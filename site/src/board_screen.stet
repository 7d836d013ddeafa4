// The first screen, which ranks the ideas.
import icons { Icon }
import extra/data_table/pagination { Pagination }
import widgets/tabs
import ../../share/shelf { Shelf }
import ../../src/board { Listing, Row }
import ../../src/votes { Balance }
import ./idea_row { IdeaRow }
import ./layout { Shell }
import ./voting { BalanceCard, VoteButtons }
import ./welcome { Tips }

view BoardScreen(
  edit show: Shelf = :top,
  edit search: Text = "",
  edit page: Int = 1,
) at "/" in Shell {
  live listing = await Server.board.list(@show, @search, @page)
  live balance = await Server.votes.balance()

  <main class="flow">
    <header>
      <hgroup>
        <h1>"What should we build next?"</h1>
        <p>"Votes are few, so the ideas at the top are the ones that matter most."</p>
      </hgroup>
      <a class="button primary" href="/new"><Icon name={icons.plus}/>"Post an idea"</a>
    </header>
    <div class="with-sidebar">
      <div class="stack">
        <div class="filters">
          <tabs.Tabs
            id="shelves"
            aria-label="Lists"
            items={Shelf.all}
            selected={@show}
            on.select={(@show, @page) = (value, 1)}
          >
            view label(shelf) { {shelf.label} }
          </tabs.Tabs>
          <input
            type="search"
            aria-label="Search ideas"
            placeholder="Search ideas"
            value={edit @search}
            on.input={@page = 1}
          />
        </div>
        <tabs.Panel id="shelves">
          if @listing.total == 0 {
            <p class="empty">{why_empty(@show, is_searching: not @search.is_blank())}</p>
          } else {
            <Ranking
              key={(@show, @search, @page)}
              listing={@listing}
              balance={@balance}
              on.turn={@page = value}
            />
          }
        </tabs.Panel>
      </div>
      <aside class="stack">
        if @balance.may_vote { <BalanceCard balance={@balance}/> }
        <div class="card stack">
          <h2>"How voting works"</h2>
          <Tips/>
        </div>
      </aside>
    </div>
  </main>
}

table why_empty(shelf: Shelf, is_searching: Bool) -> Str {
  _               | true => "No ideas in this list match that. Try other words, or another list."
  :top or :newest | _    => "There's nothing to vote on yet. Post the first idea!"
  :planned        | _    => "Nothing is planned right now."
  :finished       | _    => "Nothing has been finished yet."
  :declined       | _    => "Nothing has been declined."
}

view Ranking(listing: Listing, balance: Balance, on.turn: Int) {
  var held_rows = List<Row>()

  // A row that's held may have left this page of the listing, so it's asked for by its id.
  live latest = Server.board.rows_of(@held_rows.map(row => row.card.id))
  live known = listing.rows + (@latest else [])
  live rows = if @held_rows.is_empty() {
    listing.rows
  } else {
    @held_rows.map(held => @known.first_where(row => row.card.id == held.card.id) else held)
  }

  // A vote can change the ranking. If the row moved at once, a second press would hit another idea.
  action hold_rows() {
    restart if running

    @held_rows = @rows
    await sleep(3s)
    @held_rows.clear()
  }

  <ol class="panel" on.pointerdown={hold_rows()} on.keydown={hold_rows()}>
    for row in @rows key row.card.id {
      <IdeaRow card={row.card} rank={row.rank}>
        <VoteButtons card={row.card} balance={balance}/>
      </IdeaRow>
    }
  </ol>
  <div class="row paging">
    <p class="muted" role="status">{listing.total.with_noun("idea", "ideas")}</p>
    if listing.page_count > 1 {
      <Pagination page={listing.page} page_count={listing.page_count} on.change={on.turn(value)}/>
    }
  </div>
}
