// Dividing a long list into pages.

// Pages are numbered from 1, and this one has the items in `start..end`.
pub data Page { number: Size, page_count: Size, start: Size, end: Size }

// A number that's out of range, as from an old link, gives the nearest page. An empty list has one.
pub fn nearest_page(asked: Int, total: Size, page_size: Size) -> Page {
  require page_size > 0
  claim 1 <= result.number <= result.page_count
  claim result.start <= result.end <= total and result.end - result.start <= page_size

  page_count = max(1, total.ceil_div(page_size))
  number = asked.clamp(1, page_count)
  start = (number - 1) * page_size
  Page { number, page_count, start, end: min(start + page_size, total) }
}

test nearest_page {
  1, 0, 20                => Page { number: 1, page_count: 1, start: 0, end: 0 }
  Int.min_value(), 41, 20 => Page { number: 1, page_count: 3, start: 0, end: 20 }
  2, 41, 20               => Page { number: 2, page_count: 3, start: 20, end: 40 }
  Int.max_value(), 41, 20 => Page { number: 3, page_count: 3, start: 40, end: 41 }
  3, 40, 20               => Page { number: 2, page_count: 2, start: 20, end: 40 }
}
