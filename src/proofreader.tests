// Checks where everything on a page falls, whatever it says or shows.
import ./printout { Label, Page, Row, read_page }
import ./space { Vector }

// The lines between the rows stop 10 mm from each side of the paper, and nothing may pass them.
const side_margin = 40.0

// Most printers leave 5 mm blank at the top and at the bottom.
const end_margin = 20.0

// Words on one line need this much between them, which is about a space. It's 1 mm.
const least_gap = 4.0

// Reads a page, and expects it to be well laid out.
pub fn proofread(svg: Str) -> Page {
  page = read_page(svg)
  check_words(page)
  check_layout(page)
  page
}

// Every label, placed from the page's top left corner.
fn labels_on(page: Page) -> List<Label> {
  page.labels + page.rows.flat_map(row => row.labels.map(label => Label {
    ..label,
    at: Vector { ..label.at, y: label.at.y - row.top },
  }))
}

fn is_clear_of(label: Label, other: Label) -> Bool {
  label.right + least_gap < other.left or label.top() < other.bottom()
}

// No words pass the side margins, or run into other words.
fn check_words(page: Page) {
  labels = labels_on(page)
  for i, label in labels {
    expect side_margin <= label.left and label.right <= page.width - side_margin
    touched =
      labels[..i].filter(other => not is_clear_of(label, other) and not is_clear_of(other, label))
    expect touched.map(other => "{other.words} runs into {label.words}") == []
  }
}

// Up to five questions fit A4 and Letter, with the heading above them and the footer below.
fn check_layout(page: Page) {
  expect page.width == 4.0 * 210.0
  if page.rows.size <= 5 { expect page.height <= 4.0 * 275.0 }
  [title, instructions, footer] = page.labels else panic("a page has a heading and a footer")
  expect title.top() < -end_margin and instructions.top() < title.bottom()
  expect (page.rows.first().map(row => -row.top) else footer.top()) < instructions.bottom()
  expect end_margin - page.height < footer.bottom()
  for i, row in page.rows {
    check_row_layout(row, page.width, (page.rows.get(i + 1)?.top else -footer.top()) - row.top)
  }
}

// Nothing leaves its row, and no picture runs into another picture, a circle or any words.
fn check_row_layout(row: Row, width: F64, height: F64) {
  expect row.labels.all(label => -height < label.bottom() and label.top() < 0.0)
  expect (row.lines + row.dashed_lines).all(
    line => line.points.all(point => -height < point.y <= 0.0)
  )
  expect row.circles.all(circle => -height < circle.center.y - circle.radius)
  var used = 0.0
  for figure in row.figures {
    bounds = figure.bounds()
    expect used + 10.0 < bounds.left and bounds.right < width - side_margin
    expect -height < bounds.bottom and bounds.top < 0.0
    expect row.labels.all(label => label.bottom() > bounds.top or label.at.y + 15.0 < bounds.bottom)
    expect row.circles.all(circle => circle.center.y + circle.radius < bounds.bottom)
    used = bounds.right
  }
}
