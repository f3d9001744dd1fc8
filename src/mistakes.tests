import random
import server/scenarios
import ./examinee { Chain, read_chain, read_scale, stands_like }
import ./inspector { expect_a_clear_view, inspect }
import ./main { output_of, printed_page, saved_page, with_tool }
import ./printer { key_of, mistakes_of, sheet_of }
import ./printout { Figure, Row }
import ./samples { Picks, as_typed, options_for }
import ./space

// Reads a chain so that it starts with its red cubes, which have to be a whole end arm and no more.
fn read_from_the_red_end(figure: Figure, body: printout.Hue) -> Chain {
  drawn = read_chain(figure)
  [walked] = drawn.from_each_end().filter(walked => {
    inspect(figure, walked, read_scale(figure)).sightings
      .all(seen => seen.color.hue() == if seen.cube < walked.first_bend() { :red } else { body })
  }) else panic("one end arm is red")

  walked
}

fn are_alike(a: [space.Vector], b: [space.Vector]) -> Bool {
  a.size == b.size and every i, step in a { step.to(b[i]).length() < 0.01 }
}

const another_side = "The first two are seen from another side, to keep them clear."
const tipped_over = "The first two are tipped over, to keep them clear."

fn notes_in(row: Row) -> List<Text> {
  row.labels.map(label => label.words).filter(words => words.starts_with("The first two"))
}

// What a row should say of its first picture, going by that and the sheet's alone.
fn notes_for(first: Figure, on_sheet: Figure) -> List<Text> {
  if stands_like(first, on_sheet) {
    []
  } else if read_chain(first).has_the_same_side_up_as(read_chain(on_sheet)) {
    [another_side]
  } else {
    [tipped_over]
  }
}

// Compares a row with the question's rows on the sheet and in the key.
fn check_row(row: Row, asked: Row, answered: Row, chosen: Letter) {
  [first, turned, mine, right] = row.figures else panic("a row has four pictures")
  for figure in row.figures { expect_a_clear_view(figure, read_scale(first)) }

  letter = asked.caption(asked.figures[chosen + 1])
  answer = asked.figures[1..].first_where(figure => answered.says("Answer {asked.caption(figure)}"))
    else panic("the key names a choice")
  expect row.figures.map(figure => row.caption(figure)) == [
    "The first shape",
    "Your {letter}, turned",
    "Your {letter}, as on the sheet",
    "Answer {asked.caption(answer)}, as on the sheet",
  ]
  expect stands_like(mine, asked.figures[chosen + 1]) and stands_like(right, answer)
  expect notes_in(row) == notes_for(first, asked.figures[0])

  // Walked from their red ends, pictures 1 and 4 are one shape, and so are 2 and 3.
  reference = read_from_the_red_end(first, :amber)
  decoy = read_from_the_red_end(turned, :blue)
  expect reference.moves() == read_from_the_red_end(right, :blue).moves()
  expect decoy.moves() == read_from_the_red_end(mine, :blue).moves()
  if answered.labels.any(label => label.words.contains("{letter}: mirror image")) {
    expect row.says("You chose {letter}: mirror image")
    expect are_alike(decoy.steps, reference.in_a_mirror().steps)
    expect are_alike(reference.steps, read_from_the_red_end(answered.figures[0], :amber).steps)
    expect_a_mirror_between(row, first, turned)
  } else {
    expect row.says("You chose {letter}: one arm moved") and row.dashed_lines.is_empty()
    bend = reference.first_bend()
    expect decoy.first_bend() == bend and decoy.steps[0].dot(reference.steps[0]) < 0.5
    expect are_alike(decoy.steps[bend..], reference.steps[bend..])
  }
}

fn expect_a_mirror_between(row: Row, first: Figure, second: Figure) {
  [line] = row.dashed_lines else panic("there's one mirror")
  [top, bottom] = line.points else panic("it's straight")
  (left, right) = (first.bounds(), second.bounds())
  expect top.x == bottom.x and top.y >= left.top and bottom.y <= left.bottom
  expect left.right < top.x and (left.right + right.left - 2.0 * top.x).abs() < 0.05
  expect (left.top - right.top).abs() < 0.05
}

// Tries each wrong choice of each question, and returns the rows.
fn check_every_mistake(asked: Quiz) -> List<Row> {
  (on_sheet, in_key) = (sheet_of(asked).rows, key_of(asked).rows)
  var found = List<Mistake>()
  for chosen in 0..4 {
    found.append(among(marks.of(asked, List.filled(asked.count, some(chosen)))))
  }

  rows = mistakes_of(asked, found).rows
  expect rows.size == 3 * asked.count
  for i, mistake in found {
    expect rows[i].says("{mistake.number}")
    check_row(rows[i], on_sheet[mistake.number - 1], in_key[mistake.number - 1], mistake.chosen)
  }

  rows
}

test "a mistake shows my choice beside the first shape, then as on the sheet, with one arm red" (
  seed: u64,
  level: grade.Grade,
) {
  set_time_limit(120s)
  _ = check_every_mistake(Quiz { seed, count: 1, grade: level })
}

test "a long quiz's mistakes match its sheet and key, including those seen from another side" {
  set_time_limit(120s)
  expect check_every_mistake(Quiz { seed: 7, count: 20, grade: none })
    .any(row => row.says(another_side))
}

test "mistakes among mirrors only match the sheet and the key, and each has a mirror" {
  set_time_limit(120s)
  rows = check_every_mistake(Quiz { seed: 7, count: 3, grade: none, decoys: :mirrors_only })
  expect rows.all(row => row.dashed_lines.size == 1)
}

// Question 3 is a zigzag that lies flat on the sheet, and stands on end in its mistake.
test "a mistake says if it's tipped over or seen from another side, and otherwise has no note"
    with scenarios {
  with_tool(() => {
    page = saved_page("mistakes -s 11 -g easy --answers AAAAA")
    expect page.numbers() == ["1", "2", "3", "5"]
    expect page.rows.map(row => notes_in(row).join("")) == ["", another_side, tipped_over, ""]
    expect notes_in(saved_page("mistakes -s 11 -g easy --answers --C--").rows[0]) == [tipped_over]
  })
}

// Few mistakes are drawn far from the sheet's view, so this searches for a question that has one.
fn has_a_far_side(asked: Question) -> Bool {
  asked.lineup.choices.any(choice => {
    first = comparison.of(asked.reference, choice).reference
    asked.reference.pose.degrees_to(first.pose) > 70.0
  })
}

test "a mistake that's far from the sheet's view says truly whether it's tipped over" (
  from: u64,
  level: grade.Grade,
) {
  set_time_limit(240s)
  var rng = random.new(from)
  loop {
    asked = Quiz { seed: u64(rng.below(1_000_000)), count: 1, grade: level }
    if has_a_far_side(asked.question(1)) {
      _ = check_every_mistake(asked)
      return
    }
  }
}

// Each of these has a mistake with other cubes on top. In the first two, that looks just the same.
test "a symmetric shape is called tipped over only if it looks tipped over" {
  set_time_limit(120s)
  (seed, level, is_tipped) = each(
    (10058, grade.Grade.hard, false),
    (10392, grade.Grade.easy, false),
    (3996, grade.Grade.easy, true),
  )
  asked = Quiz { seed: u64(seed), count: 4, grade: level }
  expect has_a_far_side(asked.question(4))
  expect asked.question(4).reference.shape.symmetries().size == 2
  expect check_every_mistake(asked).any(row => row.says("4") and row.says(tipped_over)) == is_tipped
}

// No command line holds enough answers for the longest of these, so this draws the rows directly.
test "a mistake's words stand apart, however long its number is" {
  set_time_limit(120s)
  asked = Quiz { seed: 7, count: 4294967295, grade: :medium }
  first = 10.pow(each(0..10))
  var found = List<Mistake>()
  for number in first..first + 5 {
    answer = asked.question(number).lineup.answer
    for chosen in 0..4 {
      if chosen != answer { found.push(Mistake { number, chosen }) }
    }
  }

  rows = mistakes_of(asked, found).rows
  expect rows.size == 15
  if first == 1_000_000_000 { expect rows.any(row => row.says(another_side)) }
}

test "mistakes draws just what mark calls wrong" (seed: u64, picks: Picks, level: grade.Grade?)
    with scenarios {
  set_time_limit(120s)
  options = "{options_for(seed, picks, level)} --answers {as_typed(picks)}"
  with_tool(() => {
    wrong = output_of("mark {options}")
      .lines()
      .filter(line => line.contains("wrong"))
      .map(line => "{line.cut(' ').0}")
    page = printed_page("mistakes {options}")
    expect page.numbers() == wrong
  })
}

test "with no wrong answers, mistakes says so on one page" with scenarios {
  options = "--answers {each("CC", "C-", "--")} {each("", "--page 1")}"
  with_tool(() => {
    page = printed_page("mistakes -s 7 -n 2 {options}")
    expect page.rows.is_empty() and page.labels[1].words == "You have no wrong answers."
  })
}

test "a page with no mistakes has just its title, one sentence and its footer" with scenarios {
  with_tool(() => {
    expect output_of("mistakes -s 7 -n 2 --answers C- --page 1") == """
      <svg xmlns="http://www.w3.org/2000/svg" viewBox="0 0 840 140"
        width="210mm" height="35mm" font-family="Helvetica, Arial, sans-serif"
        stroke-linejoin="round" stroke-linecap="round">
      <rect width="840" height="140" fill="white"/>
      <text x="40" y="56" font-size="26" font-weight="700" fill="#1f2933" text-anchor="start">Turned or Mirrored: your mistakes</text>
      <text x="40" y="80" font-size="13" font-weight="400" fill="#66727f" text-anchor="start">You have no wrong answers.</text>
      <text x="40" y="110" font-size="11" font-weight="400" fill="#66727f" text-anchor="start">Page 1 of 1. For the questions, run: turned sheet --seed 7 --questions 2</text>
      </svg>

      """
  })
}
