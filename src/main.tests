// These tests run the real main on a simulated machine.
import server/scenarios { read_file, run_command }
import ./examinee { read_chain, stands_like }
import ./marker { marked_by_hand }
import ./printout { Page, Row }
import ./proofreader { proofread }
import ./samples { Picks, as_typed, options_for }
import ./solver { check_question }

pub fn with_tool(scene: fn()) { scenarios.run(main, autostart: false, scene) }

pub fn output_of(arguments: Str) -> Text {
  ran = run_command(arguments)
  expect ran.exit_code == 0 and ran.stderr == ""
  ran.stdout
}

// Each of these two runs a command that draws a page, and proofreads that.
pub fn printed_page(arguments: Str) -> Page { proofread(output_of(arguments)) }

pub fn saved_page(arguments: Str) -> Page {
  expect output_of("{arguments} -o page.svg") == ""
  proofread(read_file("page.svg") else panic("it was saved"))
}

test "a sheet has five questions that rise from easy to hard" with scenarios {
  with_tool(() => {
    sheet = output_of("sheet --seed 7")
    expect sheet.count(`class="question"`) == 5 and sheet.count(`class="figure"`) == 25
    expect [">Easy<", ">Medium<", ">Hard<"].map(grade => sheet.count(grade)) == [2, 1, 2]
  })
}

test "a key shows five stages of each turn" with scenarios {
  with_tool(() => {
    drawn = output_of("key --seed 7")
    expect drawn.count(`class="figure"`) == 25 and drawn.count(">Answer ") == 5
    expect drawn.contains("turned sheet --seed 7 --questions 5<")
  })
}

// If this has to change, then sheets that have been printed will no longer match their keys.
test "a seed keeps its answers from one build to the next" with scenarios {
  (options, expected) = each(
    ("-s 1", "40° is D, 40° is D, 100° is B, 100° is B, 160° is A, 180° is A"),
    ("-s 7", "40° is C, 60° is C, 120° is C, 120° is C, 180° is B, 180° is B"),
    ("-s 1 -g easy", "60° is D, 40° is A, 60° is C, 60° is B, 60° is C, 40° is D"),
    ("-s 1 -g medium", "120° is A, 80° is B, 100° is B, 80° is D, 100° is D, 80° is C"),
    ("-s 1 -g hard", "180° is C, 180° is C, 180° is C, 180° is A, 140° is C, 160° is D"),
    ("-s 7 --mirrors-only", "60° is C, 60° is C, 100° is C, 80° is B, 160° is D, 140° is A"),
  )
  with_tool(() => {
    rows = printed_page("key {options} -n 6").rows
    expect rows.map(row => row.caption(row.figures[4])).join(", ") == expected
  })
}

test "seed 1's medium sheet has none of the shapes on its hard one" with scenarios {
  with_tool(() => {
    [medium, hard] = ["medium", "hard"].map(grade => {
      printed_page("sheet -s 1 -g {grade}").rows.map(row => read_chain(row.figures[0]))
    }) else panic("there are two")

    for shape in medium { expect hard.all(other => shape.turn_to(other) is none) }
  })
}

test "with a grade, a longer quiz begins with a shorter one's questions" with scenarios {
  options = "-s 3 -g {each(Grade.all).name}"
  with_tool(() => {
    longer = printed_page("sheet -n 6 {options}").rows
    expect longer[..2] == printed_page("sheet -n 2 {options}").rows
  })
}

test "a long key of one grade is saved whole" with scenarios {
  with_tool(() => { expect saved_page("key -s 1 -n 20 -g hard").rows.size == 20 })
}

test "--out saves what would have been printed" with scenarios {
  with_tool(() => {
    expect output_of("sheet -s 7 -n 1 -o sheet.svg") == ""
    expect read_file("sheet.svg") == output_of("sheet -s 7 -n 1")
  })
}

test "a file that can't be saved is named, and the exit code is 1" with scenarios {
  with_tool(() => {
    ran = run_command("sheet -s 7 -o missing/sheet.svg")
    expect ran.exit_code == 1 and ran.stdout == "" and ran.stderr.contains("missing/sheet.svg")
  })
}

fn check_quiz(options: Str, count: Int) {
  with_tool(() => {
    pages = ["sheet", "key"].map(command => printed_page("{command} -n {count} {options}"))
    (asked, answered) = (pages[0].rows, pages[1].rows)
    expect asked.size == count and answered.size == count
    for i in 0..count {
      expect asked[i].says("{i + 1}") and answered[i].says("{i + 1}")
      check_question(asked[i], answered[i])
    }
  })
}

test "someone who sees only the pictures agrees with the key" (seed: u64) with scenarios {
  set_time_limit(120s)
  check_quiz("--seed {seed}", 3)
}

test "they agree on a full page" with scenarios { check_quiz("--seed 28", 5) }

test "they agree on a long quiz, in which some shapes equal their mirror images" with scenarios {
  set_time_limit(120s)
  long = Quiz { seed: 1, count: 30, grade: none }
  expect any number in 1..=30 {
    long.question(number).reference.shape.equals_its_mirror_image()
  }

  check_quiz("--seed 1", 30)
}

test "they agree when every question has the grade that was asked for" with scenarios {
  (name, title) = each(("easy", "Easy"), ("medium", "Medium"), ("hard", "Hard"))
  check_quiz("--seed 2 --grade {name}", 3)
  with_tool(() => {
    expect printed_page("sheet -s 2 -n 3 -g {name}").rows.all(row => row.says(title))
    expect output_of("key -s 2 -n 3 -g {name}")
      .contains("turned sheet --seed 2 --questions 3 --grade {name}<")
  })
}

fn notes_in(row: Row) -> List<Text> {
  row.labels.map(label => label.words).filter(words => words.starts_with("The first two"))
}

test "a mistake says so when its zigzag stands on end, and other rows keep their notes"
    with scenarios {
  tipped = "The first two are tipped over, to keep them clear."
  another_side = "The first two are seen from another side, to keep them clear."
  with_tool(() => {
    page = saved_page("mistakes -s 11 -g easy --answers AAAAA")
    expect page.numbers() == ["1", "2", "3", "5"]
    expect page.rows.map(row => notes_in(row).join("")) == ["", another_side, tipped, ""]
    expect notes_in(saved_page("mistakes -s 11 -g easy --answers --C--").rows[0]) == [tipped]
  })
}

test "with no wrong answers, mistakes says so on one page" with scenarios {
  options = "--answers {each("CC", "C-", "--")} {each("", "--page 1")}"
  with_tool(() => {
    page = printed_page("mistakes -s 7 -n 2 {options}")
    expect page.rows.is_empty() and page.labels[1].words == "You have no wrong answers."
  })
}

test "a page with no mistakes has just its title, one sentence and its footer" with scenarios {
  with_tool(() => {
    expect output_of("mistakes -s 7 -n 2 --answers C- --page 1") == """
      <svg xmlns="http://www.w3.org/2000/svg" viewBox="0 0 840 140"
        width="210mm" height="35mm" font-family="Helvetica, Arial, sans-serif"
        stroke-linejoin="round" stroke-linecap="round">
      <rect width="840" height="140" fill="white"/>
      <text x="40" y="56" font-size="26" font-weight="700" fill="#1f2933" text-anchor="start">Turned or Mirrored: your mistakes</text>
      <text x="40" y="80" font-size="13" font-weight="400" fill="#66727f" text-anchor="start">You have no wrong answers.</text>
      <text x="40" y="110" font-size="11" font-weight="400" fill="#66727f" text-anchor="start">Page 1 of 1. For the questions, run: turned sheet --seed 7 --questions 2</text>
      </svg>

      """
  })
}

test "mistakes draws just what mark calls wrong" (seed: u64, picks: Picks, level: Grade?)
    with scenarios {
  set_time_limit(120s)
  options = "{options_for(seed, picks, level)} --answers {as_typed(picks)}"
  with_tool(() => {
    wrong = output_of("mark {options}")
      .lines()
      .filter(line => line.contains("wrong"))
      .map(line => "{line.cut(' ').0}")
    page = printed_page("mistakes {options}")
    expect page.numbers() == wrong
  })
}

test "the help says how to print by pages, mark answers and see mistakes" with scenarios {
  with_tool(() => {
    help = output_of("--help").words().list().join(" ")
    for words in [
      "mark mark your --answers",
      "mistakes draw how each wrong answer differs",
      "--answers LETTERS for mark and mistakes: A to D",
      "--page P draw only the Pth five rows",
      "--mirrors-only make every wrong choice a mirror image",
    ] {
      expect help.contains(words)
    }
  })
}

test "a page of mirrors only says so, and its footer gives its key" with scenarios {
  set_time_limit(120s)
  with_tool(() => {
    asked = saved_page("sheet -s 7 -n 20 --mirrors-only --page 2")
    expect asked.numbers() == ["6", "7", "8", "9", "10"]
    expect asked.labels[1].words
      == "Which one is the first shape, turned? The others are mirror images."
    command = "key --seed 7 --questions 20 --mirrors-only --page 2"
    expect asked.labels[2].words == "Page 2 of 4. For the key, run: turned {command}"
    answered = saved_page(command)
    for i, row in asked.rows { check_question(row, answered.rows[i]) }
  })
}

fn calls_three_choices_mirror_images(row: Row) -> Bool {
  row.labels.any(label => label.words.count("mirror image") == 3)
}

test "each row of a key of mirrors only has three mirror images" with scenarios {
  set_time_limit(120s)
  with_tool(() => {
    page = saved_page("key --mirrors-only -s 7 -g easy")
    expect page.rows.size == 5 and page.rows.all(row => calls_three_choices_mirror_images(row))
    expect page.labels[2].words
      == "For the questions, run: turned sheet --seed 7 --questions 5 --grade easy --mirrors-only"
  })
}

test "each mistake among mirrors only has a dashed line" with scenarios {
  set_time_limit(120s)
  with_tool(() => {
    page = saved_page("mistakes -s 7 -n 10 --mirrors-only --answers 'ABCDA BCDAB'")
    expect not page.rows.is_empty() and page.rows.all(row => row.dashed_lines.size == 1)
    expect page.labels[2].words
      == "For the questions, run: turned sheet --seed 7 --questions 10 --mirrors-only"
  })
}

test "with mirrors only, all four commands are about the same question" (
  seed: u64,
  chosen: lineup.Letter,
  level: Grade?,
) with scenarios {
  set_time_limit(240s)
  options = "{options_for(seed, [chosen], level)} --mirrors-only"
  typed = as_typed([chosen])
  with_tool(() => {
    (asked, answered) = (saved_page("sheet {options}").rows, saved_page("key {options}"))
    check_question(asked[0], answered.rows[0])
    expect calls_three_choices_mirror_images(answered.rows[0])

    marked = output_of("mark {options} --answers {typed}")
    expect marked == marked_by_hand(answered, typed)
    expect marked.contains("\nFooled by a moved arm: 0 of 0\nMarked as {options}. ")

    drawn = saved_page("mistakes {options} --answers {typed}").rows
    expect drawn.size == marked.count("wrong")
    for row in drawn {
      expect stands_like(row.figures[2], asked[0].figures[chosen + 1])
    }
  })
}
