import server/scenarios
import ./examinee { read_chain, read_scale }
import ./inspector { expect_a_clear_view }
import ./main { output_of, with_tool }
import ./printer { sheet_of }
import ./printout { Row }

test "a sheet has five questions that rise from easy to hard" with scenarios {
  with_tool(() => {
    sheet = output_of("sheet --seed 7")
    expect sheet.count(`class="question"`) == 5 and sheet.count(`class="figure"`) == 25
    expect [">Easy<", ">Medium<", ">Hard<"].map(grade => sheet.count(grade)) == [2, 1, 2]
  })
}

test "nothing on the sheet but the answer's shape marks it out" (seed: u64) {
  set_time_limit(120s)
  rows = sheet_of(Quiz { seed, count: 3, grade: none }).rows
  for row in rows {
    expect row.figures[0].patches.all(patch => patch.color.hue() == :amber)
    for choice in row.figures[1..] {
      expect choice.outline_width == row.figures[0].outline_width
      expect choice.patches.all(patch => patch.color.hue() == :blue)
    }
  }

  // Around the pictures, rows differ only in their number and their grade.
  for (i, grade) in [(1, "Medium"), (2, "Hard")] {
    expect rows[i].frame == rows[0].frame.replace(">1<", ">{i + 1}<").replace(">Easy<", ">{grade}<")
  }
}

// Each limit here is the one in NOTES.md, less what the SVG's rounding can take off it.
fn check_pictures(row: Row) {
  for figure in row.figures { expect_a_clear_view(figure, read_scale(row.figures[0])) }

  // Two choices of one shape are 30 degrees apart, and 25 however the paper is turned, whichever
  // way around they're compared.
  choices = row.figures[1..].map(figure => read_chain(figure))
  for i, choice in choices {
    expect choices[..i].all(other => (choice.turn_to(other) else 180.0) > 29.5)
    expect choices[..i].all(other => (choice.tilt_to(other) else 180.0) > 24.5)
  }

  upward = read_chain(row.figures[0])
    .frame()
    .map(axis => axis.times(if axis.y < 0.0 { -1.0 } else { 1.0 }))
  expect upward.any(axis => axis.x.abs() < 0.005 and 14.5 < axis.z.asin().to_degrees() < 35.5)
}

test "a row's pictures are true, clear and to one scale, and the first is upright" (seed: u64) {
  set_time_limit(120s)
  for row in sheet_of(Quiz { seed, count: 3, grade: none }).rows { check_pictures(row) }
}

// Seed 23431 fails this if the search ignores a shape's symmetry. The others are ordinary samples.
test "two mirror images of a symmetric shape are 30 degrees apart, whichever way they're compared" {
  seed: u64 = each(1945, 5005, 15659, 23431)
  check_pictures(sheet_of(Quiz { seed, count: 1, grade: :hard }).rows[0])
}

// The limit is 25 degrees, less what the SVG's rounding can take off it.
fn expect_a_turn_in_depth(row: Row) {
  reference = read_chain(row.figures[0])
  [tilt] = row.figures[1..].filter_map(figure => reference.tilt_to(read_chain(figure)))
    else panic("one choice is the reference")
  expect tilt > 24.5
}

// Seeds 13726 and 4153 fail this if the answer's turn in depth isn't checked. The others are
// ordinary samples.
test "turning the paper doesn't solve a question, even if its shape is symmetric" {
  (seed, number) = each((1063, 1), (6396, 3), (4477, 4), (13726, 3), (4153, 4))
  expect_a_turn_in_depth(sheet_of(Quiz { seed: u64(seed), count: 5, grade: none }).rows[number - 1])
}

// Seed 31 fails this if the search lets two decoys differ by a mere spin. Seed 28 is an ordinary
// sample.
test "turning the paper doesn't make one mirror image into the other" {
  seed: u64 = each(28, 31)
  for row in sheet_of(Quiz { seed, count: 5, grade: none }).rows { check_pictures(row) }
}

test "the sheet's pictures are limited by the page's width, and not by its height" {
  expect column(0).height >= column(0).width
}
