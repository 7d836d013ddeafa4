// The board's tabs. The first two both have every open and planned idea.

pub table Shelf | label: Str {
  top           | "Most votes"
  newest        | "Newest"
  planned       | "Planned"
  finished      | "Finished"
  declined      | "Declined"
}

pub const page_size = 20
