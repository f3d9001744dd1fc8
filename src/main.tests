// These tests run the real main on a simulated machine.
import server/scenarios { CommandResult, read_file, run_command }

fn with_tool(scene: fn()) { scenarios.run(main, autostart: false, scene) }

fn output_of(arguments: Str) -> Text {
  ran = run_command(arguments)
  expect ran.exit_code == 0 and ran.stderr == ""
  ran.stdout
}

test "a sheet is an A4 page of five questions that rise from easy to hard" with scenarios {
  with_tool(() => {
    sheet = output_of("sheet --seed 7")
    expect sheet.contains(`width="210mm" height="297mm"`)
    expect sheet.count(`class="question"`) == 5 and sheet.count(`class="figure"`) == 25
    expect [">Easy<", ">Medium<", ">Hard<"].map(grade => sheet.count(grade)) == [2, 1, 2]
  })
}

test "a sheet with a new seed names the options that make it again" with scenarios {
  with_tool(() => {
    sheet = output_of("sheet -n 2 -g hard")
    (_, some(footer)) = sheet.cut_text("turned key ") else panic("there's no footer")
    expect sheet.count(">Hard<") == 2
    expect output_of("sheet {footer.cut('<').0}") == sheet
    expect output_of("sheet -n 2 -g hard") != sheet
  })
}

test "a key shows five stages of each turn" with scenarios {
  with_tool(() => {
    drawn = output_of("key --seed 7")
    expect drawn.count(`class="figure"`) == 25 and drawn.count(">Answer ") == 5
    expect drawn.contains("turned sheet --seed 7 --questions 5<")
  })
}

test "a key needs the sheet's seed" with scenarios {
  with_tool(() => {
    ran = run_command("key")
    expect ran.exit_code == 2 and ran.stdout == "" and ran.stderr.contains("give the --seed")
  })
}

test "--out saves what would have been printed" with scenarios {
  with_tool(() => {
    expect output_of("sheet -s 7 -n 1 -o sheet.svg") == ""
    expect read_file("sheet.svg") == output_of("sheet -s 7 -n 1")
  })
}

test "a wrong command line exits with 2" with scenarios {
  arguments = each("", "sheet -n 0", "sheet -n 4294967296", "sheet --seed=-1", "sheet -g tricky")
  with_tool(() => {
    ran = run_command(arguments)
    expect ran.exit_code == 2 and ran.stdout == ""
  })
}
