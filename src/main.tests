// These tests run the real main on a simulated machine.
import server/scenarios { read_file, run_command }
import ./examinee { read_chain }
import ./printout { Page }
import ./proofreader { proofread }
import ./solver { check_question }

pub fn with_tool(scene: fn()) { scenarios.run(main, autostart: false, scene) }

pub fn output_of(arguments: Str) -> Text {
  ran = run_command(arguments)
  expect ran.exit_code == 0 and ran.stderr == ""
  ran.stdout
}

// Each of these two runs a command that draws a page, and proofreads that.
pub fn printed_page(arguments: Str) -> Page { proofread(output_of(arguments)) }

pub fn saved_page(arguments: Str) -> Page {
  expect output_of("{arguments} -o page.svg") == ""
  proofread(read_file("page.svg") else panic("it was saved"))
}

test "a sheet has five questions that rise from easy to hard" with scenarios {
  with_tool(() => {
    sheet = output_of("sheet --seed 7")
    expect sheet.count(`class="question"`) == 5 and sheet.count(`class="figure"`) == 25
    expect [">Easy<", ">Medium<", ">Hard<"].map(grade => sheet.count(grade)) == [2, 1, 2]
  })
}

test "a key shows five stages of each turn" with scenarios {
  with_tool(() => {
    drawn = output_of("key --seed 7")
    expect drawn.count(`class="figure"`) == 25 and drawn.count(">Answer ") == 5
    expect drawn.contains("turned sheet --seed 7 --questions 5<")
  })
}

// If this has to change, then sheets that have been printed will no longer match their keys.
test "a seed keeps its answers from one build to the next" with scenarios {
  (options, expected) = each(
    ("-s 1", "40° is D, 40° is D, 100° is B, 100° is B, 160° is A, 180° is A"),
    ("-s 7", "40° is C, 60° is C, 120° is C, 120° is C, 180° is B, 180° is B"),
    ("-s 1 -g easy", "60° is D, 40° is A, 60° is C, 60° is B, 60° is C, 40° is D"),
    ("-s 1 -g medium", "120° is A, 80° is B, 100° is B, 80° is D, 100° is D, 80° is C"),
    ("-s 1 -g hard", "180° is C, 180° is C, 180° is C, 180° is A, 140° is C, 160° is D"),
    ("-s 7 --mirrors-only", "60° is C, 60° is C, 100° is C, 80° is B, 160° is D, 140° is A"),
  )
  with_tool(() => {
    rows = printed_page("key {options} -n 6").rows
    expect rows.map(row => row.caption(row.figures[4])).join(", ") == expected
  })
}

test "seed 1's medium sheet has none of the shapes on its hard one" with scenarios {
  with_tool(() => {
    [medium, hard] = ["medium", "hard"].map(grade => {
      printed_page("sheet -s 1 -g {grade}").rows.map(row => read_chain(row.figures[0]))
    }) else panic("there are two")

    for shape in medium { expect hard.all(other => shape.turn_to(other) is none) }
  })
}

test "with a grade, a longer quiz begins with a shorter one's questions" with scenarios {
  options = "-s 3 -g {each(Grade.all).name}"
  with_tool(() => {
    longer = printed_page("sheet -n 6 {options}").rows
    expect longer[..2] == printed_page("sheet -n 2 {options}").rows
  })
}

test "a long key of one grade is saved whole" with scenarios {
  with_tool(() => { expect saved_page("key -s 1 -n 20 -g hard").rows.size == 20 })
}

test "--out saves what would have been printed" with scenarios {
  with_tool(() => {
    expect output_of("sheet -s 7 -n 1 -o sheet.svg") == ""
    expect read_file("sheet.svg") == output_of("sheet -s 7 -n 1")
  })
}

test "a file that can't be saved is named, and the exit code is 1" with scenarios {
  with_tool(() => {
    ran = run_command("sheet -s 7 -o missing/sheet.svg")
    expect ran.exit_code == 1 and ran.stdout == "" and ran.stderr.contains("missing/sheet.svg")
  })
}

fn check_quiz(options: Str, count: Int) {
  with_tool(() => {
    pages = ["sheet", "key"].map(command => printed_page("{command} -n {count} {options}"))
    (asked, answered) = (pages[0].rows, pages[1].rows)
    expect asked.size == count and answered.size == count
    for i in 0..count {
      expect asked[i].says("{i + 1}") and answered[i].says("{i + 1}")
      check_question(asked[i], answered[i])
    }
  })
}

test "someone who sees only the pictures agrees with the key" (seed: u64) with scenarios {
  set_time_limit(120s)
  check_quiz("--seed {seed}", 3)
}

test "they agree on a full page" with scenarios { check_quiz("--seed 28", 5) }

test "they agree on a long quiz, in which some shapes equal their mirror images" with scenarios {
  set_time_limit(120s)
  long = Quiz { seed: 1, count: 30, grade: none }
  expect any number in 1..=30 {
    long.question(number).reference.shape.equals_its_mirror_image()
  }

  check_quiz("--seed 1", 30)
}

test "they agree when every question has the grade that was asked for" with scenarios {
  (name, title) = each(("easy", "Easy"), ("medium", "Medium"), ("hard", "Hard"))
  check_quiz("--seed 2 --grade {name}", 3)
  with_tool(() => {
    expect printed_page("sheet -s 2 -n 3 -g {name}").rows.all(row => row.says(title))
    expect output_of("key -s 2 -n 3 -g {name}")
      .contains("turned sheet --seed 2 --questions 3 --grade {name}<")
  })
}

test "the help says how to print by pages, mark answers and see mistakes" with scenarios {
  with_tool(() => {
    help = output_of("--help").words().list().join(" ")
    for words in [
      "mark mark your --answers",
      "mistakes draw how each wrong answer differs",
      "--answers LETTERS for mark and mistakes: A to D",
      "--page P draw only the Pth five rows",
      "--mirrors-only make every wrong choice a mirror image",
    ] {
      expect help.contains(words)
    }
  })
}
