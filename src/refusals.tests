// The command lines that are refused, and what each refusal says.
import server/scenarios { CommandResult, read_file, run_command }
import ./main { with_tool }
import ./samples { Picks, as_typed, twenty_answers }

// A refusal exits with 2, says why, and neither prints nor saves anything.
fn expect_refusal(arguments: Str, message: Str, advice: Str = "") {
  with_tool(() => {
    for out in ["", "-o made", "-o missing/made"] {
      expect run_command("{arguments} {out}")
        == CommandResult { exit_code: 2, stderr: "turned: {message} (see --help)\n{advice}" }
    }

    expect read_file("made") is none
  })
}

test "a wrong command line exits with 2" with scenarios {
  arguments = each("", "sheet -n 0", "sheet -n 4294967296", "sheet --seed=-1", "sheet -g tricky")
  with_tool(() => {
    ran = run_command(arguments)
    expect ran.exit_code == 2 and ran.stdout == ""
  })
}

test "a command refuses an option that isn't its own" with scenarios {
  (arguments, message) = each(
    ("mark --page 1", "mark doesn't take --page"),
    ("sheet", "sheet and key don't take --answers"),
    ("key", "sheet and key don't take --answers"),
  )
  expect_refusal("{arguments} -s 7 --answers CB-DB", message)
}

test "--mirrors-only takes no value, has no short form, and doesn't replace a seed" with scenarios {
  (arguments, message) = each(
    ("sheet --mirrors-only=false", "--mirrors-only doesn't take a value"),
    ("sheet -m", "unknown option -m"),
    ("key --mirrors-only", "give the --seed that's at the foot of the sheet"),
  )
  expect_refusal(arguments, message)
}

test "a key needs the sheet's seed" with scenarios {
  with_tool(() => {
    ran = run_command(each("key", "key -g hard"))
    expect ran.exit_code == 2 and ran.stdout == "" and ran.stderr.contains("give the --seed")
  })
}

test "a sheet's second page needs its seed" with scenarios {
  expect_refusal(
    "sheet -n 20 --page 2",
    "a --page above 1 needs the --seed that's at the foot of page 1",
  )
}

test "a page that isn't there is refused" with scenarios {
  (options, message) = each(
    ("--page 0", "--page: has to be at least 1"),
    ("--page -1", "--page: has to be at least 1"),
    ("--page 2", "--page is past the last page, which is 1"),
    ("-n 21 --page 6", "--page is past the last page, which is 5"),
    ("--page 9223372036854775807", "--page is past the last page, which is 1"),
  )
  expect_refusal("{each("sheet", "key")} -s 7 {options}", message)
}

test "a page past the last mistake is refused, though the quiz has more" with scenarios {
  (options, last) =
    each(("{twenty_answers} --page 3", 2), ("-s 7 -n 6 --answers CC---- --page 2", 1))
  expect_refusal("mistakes {options}", "--page is past the last page, which is {last}")
}

test "answers that can't be marked are refused" with scenarios {
  (options, message) = each(
    ("--answers CB-DB", "give the --seed that's at the foot of the sheet"),
    ("-s 7", "give your --answers, such as CB-DB"),
    ("-s 7 --answers CB-DE", "--answers takes only A to D, - for a blank, spaces and commas"),
    ("-s 7 --answers CCBBCDCDBCCCDBBBCBDA", "--answers has 20, but --questions is 5"),
    ("-s 7 -n 20 --answers CB-DB", "--answers has 5, but --questions is 20"),
    ("-s 7 --answers ''", "--answers has 0, but --questions is 5"),
  )
  expect_refusal("{each("mark", "mistakes")} {options}", message)
}

const use_quotes = "turned: if --answers has spaces, put it in quotes\n"

test "answers with spaces but no quotes are refused with a word about quotes" with scenarios {
  (arguments, message) = each(
    ("mark -s 7 --answers CC CBB", "it doesn't take any operands"),
    ("mistakes -s 7 -n 20 --answers ccbac, dadbc, -c-dc, bcbbd", "unknown option -c"),
  )
  expect_refusal(arguments, message, use_quotes)
}

type Groups = List<Picks> where 2 <= it.size <= 4

test "however answers are split, leaving out the quotes gets a refusal that says what's wrong" (
  groups: Groups,
  has_commas: Bool,
) with scenarios {
  typed = groups.map(group => as_typed(group)).join(if has_commas { ", " } else { " " })
  count = groups.sum(group => group.size)
  with_tool(() => {
    for command in ["mark", "mistakes"] {
      ran = run_command("{command} -s 7 -n {count} --answers {typed}")
      expect ran.exit_code == 2 and ran.stdout == ""

      // On any command line, a lone -- only ends the options, and the program never sees it.
      if typed.cut(' ').1 == "--" {
        expect ran.stderr.contains("--answers has {count - 2}, but --questions is {count}")
      } else {
        expect ran.stderr.ends_with(use_quotes)
      }
    }
  })
}

test "a stray word or an unknown option gets the advice on quotes, but only after mark or mistakes"
    with scenarios {
  (stray, message) = each(
    ("CBB", "it doesn't take any operands"),
    ("-", "it doesn't take any operands"),
    ("-- CBB", "it doesn't take any operands"),
    ("--mirrors-only CBB", "it doesn't take any operands"),
    ("CBB --mirrors-only=no", "--mirrors-only doesn't take a value"),
    ("-c-", "unknown option -c"),
    ("--C", "unknown option --C"),
    ("-----", "unknown option -----"),
    ("--see 7", "unknown option --see. Did you mean --seed?"),
    ("-seed 7", "--seed needs two dashes (or write each letter as a separate option)"),
  )
  (command, advice) =
    each(("mark", use_quotes), ("mistakes", use_quotes), ("sheet", ""), ("key", ""))
  expect_refusal("{command} {stray}", message, advice)
}

test "a bad value, or an unknown option before the command, gets no advice on quotes"
    with scenarios {
  (arguments, message) = each(
    ("-c mark", "unknown option -c"),
    ("mark -s x", "--seed has to be an integer"),
    ("mistakes --mirrors-only=no", "--mirrors-only doesn't take a value"),
  )
  expect_refusal(arguments, message)
}
