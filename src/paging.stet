// Picks the rows that `--page` asks for.

const rows_per_page = 5

pub type PageNumber = Int where it >= 1, "has to be at least 1"

// The rows in `start..end`, counting from 0. With no page, that's all of them.
pub type Span {
  pub readonly start: Size,
  pub readonly end: Size,
  page: PageNumber?,
  page_count: Int,
}

pub data PastTheEnd { last_page: Int }

pub fn select(row_count: Size, page: PageNumber?) -> Span {
  // Page 1 is there even if it's empty, and any other is refused only if it would be empty.
  claim fails == (page is some(number) and number > 1 and 5 * (number - 1) >= row_count)
  claim if succeeds {
    every row: Int {
      (result.start <= row < result.end)
        == (0 <= row < row_count and (page is not some(number) or row / 5 + 1 == number))
    }
  }

  page_count = max(row_count.ceil_div(rows_per_page), 1)
  number = page else return Span { start: 0, end: row_count, page, page_count }
  if number > page_count { fail PastTheEnd { last_page: page_count } }
  start = (number - 1) * rows_per_page
  Span { start, end: min(start + rows_per_page, row_count), page, page_count }
}

// What to add to a command, for it to draw the same page.
pub fn Span.option(self) -> Text {
  if @page is some(number) { " --page {number}" } else { "" }
}

// What to put in front of the footer.
pub fn Span.label(self) -> Text {
  if @page is some(number) { "Page {number} of {@page_count}. " } else { "" }
}

expect select(20, 4).label() == "Page 4 of 4. "
expect select(21, 5).label() == "Page 5 of 5. "
expect select(0, 1).label() == "Page 1 of 1. "
expect select(20, 5) fails PastTheEnd { last_page: 4 }
expect select(0, 2) fails PastTheEnd { last_page: 1 }
