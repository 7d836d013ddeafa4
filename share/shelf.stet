// The board's tabs. The first two both have every open and planned idea.

pub table Shelf | label: Str {
  top           | "Most votes"
  newest        | "Newest"
  planned       | "Planned"
  finished      | "Finished"
  declined      | "Declined"
}

// No screen names this, but it can't move to src/: the page's call of `board.rows_of` takes a
// PageOfIds, so the page is built with that type's `where`.
pub const page_size = 20

pub type PageOfIds = List<Int> where it.size <= page_size
