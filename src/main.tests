// Helpers that run the real main on a simulated machine, and the tests of `--out` and `--help`.
// Every other subject has a .tests file of its own.
import server/scenarios { read_file, run_command }
import ./printout { Page }
import ./proofreader { proofread }

pub fn with_tool(scene: fn()) { scenarios.run(main, autostart: false, scene) }

pub fn output_of(arguments: Str) -> Text {
  ran = run_command(arguments)
  expect ran.exit_code == 0 and ran.stderr == ""
  ran.stdout
}

// Each of these two runs a command that draws a page, and proofreads that.
pub fn printed_page(arguments: Str) -> Page { proofread(output_of(arguments)) }

pub fn saved_page(arguments: Str) -> Page {
  expect output_of("{arguments} -o page.svg") == ""
  proofread(read_file("page.svg") else panic("it was saved"))
}

test "--out saves what would have been printed" with scenarios {
  with_tool(() => {
    expect output_of("sheet -s 7 -n 1 -o sheet.svg") == ""
    expect read_file("sheet.svg") == output_of("sheet -s 7 -n 1")
  })
}

test "a long key of one grade is saved whole" with scenarios {
  with_tool(() => { expect saved_page("key -s 1 -n 20 -g hard").rows.size == 20 })
}

test "a file that can't be saved is named, and the exit code is 1" with scenarios {
  with_tool(() => {
    ran = run_command("sheet -s 7 -o missing/sheet.svg")
    expect ran.exit_code == 1 and ran.stdout == "" and ran.stderr.contains("missing/sheet.svg")
  })
}

test "the help says how to print by pages, mark answers and see mistakes" with scenarios {
  with_tool(() => {
    help = output_of("--help").words().list().join(" ")
    for words in [
      "mark mark your --answers",
      "mistakes draw how each wrong answer differs",
      "--answers LETTERS for mark and mistakes: A to D",
      "--page P draw only the Pth five rows",
      "--mirrors-only make every wrong choice a mirror image",
    ] {
      expect help.contains(words)
    }
  })
}
