// Checks where all the words on a page fall, whatever they say.
import ./printout { Label, Page }
import ./space { Vector }

// Words on one line need this much between them, which is about a space. It's 1 mm.
const least_gap = 4.0

// The lines between the rows stop this far from each side of the paper. It's 10 mm.
const side_margin = 40.0

// Every label, placed from the page's top left corner.
fn labels_on(page: Page) -> List<Label> {
  page.labels + page.rows.flat_map(row => row.labels.map(label => Label {
    ..label,
    at: Vector { ..label.at, y: label.at.y - row.top },
  }))
}

fn is_clear_of(label: Label, other: Label) -> Bool {
  label.right + least_gap < other.left or label.top() < other.bottom()
}

pub fn proofread(page: Page) {
  labels = labels_on(page)
  for i, label in labels {
    expect side_margin <= label.left and label.right <= page.width - side_margin
    touched =
      labels[..i].filter(other => not is_clear_of(label, other) and not is_clear_of(other, label))
    expect touched.map(other => "{other.words} runs into {label.words}") == []
  }
}
