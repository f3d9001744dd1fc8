import ./printout { Page, read_page }

fn sheet_for(seed: u64, count: quiz.Count) -> Page {
  var drawn = List<u8>()
  write(Quiz { seed, count, grade: none }, bytes => drawn.extend(bytes))
  read_page(drawn.utf8() else panic("SVG is text"))
}

test "nothing but its shape marks the answer out" (seed: u64) {
  rows = sheet_for(seed, 3).rows
  for row in rows {
    expect row.figures[0].patches.all(patch => patch.color.hue() == :amber)
    for choice in row.figures[1..] {
      expect choice.patches.all(patch => patch.color.hue() == :blue)
    }
  }

  // Around the pictures, rows differ only in their number and their grade.
  for (i, grade) in [(1, "Medium"), (2, "Hard")] {
    expect rows[i].frame == rows[0].frame.replace(">1<", ">{i + 1}<").replace(">Easy<", ">{grade}<")
  }
}
