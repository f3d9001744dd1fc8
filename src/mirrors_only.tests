// What `--mirrors-only` draws, and that all four commands agree about it.
import server/scenarios
import ./examinee { stands_like }
import ./grade { Grade }
import ./lineup { Letter }
import ./main { output_of, saved_page, with_tool }
import ./marker { marked_by_hand }
import ./printout { Row }
import ./samples { as_typed, options_for }
import ./solver { check_question }

test "a page of mirrors only says so, and its footer gives its key" with scenarios {
  set_time_limit(120s)
  with_tool(() => {
    asked = saved_page("sheet -s 7 -n 20 --mirrors-only --page 2")
    expect asked.numbers() == ["6", "7", "8", "9", "10"]
    expect asked.labels[1].words
      == "Which one is the first shape, turned? The others are mirror images."
    command = "key --seed 7 --questions 20 --mirrors-only --page 2"
    expect asked.labels[2].words == "Page 2 of 4. For the key, run: turned {command}"
    answered = saved_page(command)
    for i, row in asked.rows { check_question(row, answered.rows[i]) }
  })
}

fn calls_three_choices_mirror_images(row: Row) -> Bool {
  row.labels.any(label => label.words.count("mirror image") == 3)
}

test "each row of a key of mirrors only has three mirror images" with scenarios {
  set_time_limit(120s)
  with_tool(() => {
    page = saved_page("key --mirrors-only -s 7 -g easy")
    expect page.rows.size == 5 and page.rows.all(row => calls_three_choices_mirror_images(row))
    expect page.labels[2].words
      == "For the questions, run: turned sheet --seed 7 --questions 5 --grade easy --mirrors-only"
  })
}

test "each mistake among mirrors only has a dashed line" with scenarios {
  set_time_limit(120s)
  with_tool(() => {
    page = saved_page("mistakes -s 7 -n 10 --mirrors-only --answers 'ABCDA BCDAB'")
    expect not page.rows.is_empty() and page.rows.all(row => row.dashed_lines.size == 1)
    expect page.labels[2].words
      == "For the questions, run: turned sheet --seed 7 --questions 10 --mirrors-only"
  })
}

test "with mirrors only, all four commands are about the same question" (
  seed: u64,
  chosen: Letter,
  level: Grade?,
) with scenarios {
  set_time_limit(240s)
  options = "{options_for(seed, [chosen], level)} --mirrors-only"
  typed = as_typed([chosen])
  with_tool(() => {
    (asked, answered) = (saved_page("sheet {options}").rows, saved_page("key {options}"))
    check_question(asked[0], answered.rows[0])
    expect calls_three_choices_mirror_images(answered.rows[0])

    marked = output_of("mark {options} --answers {typed}")
    expect marked == marked_by_hand(answered, typed)
    expect marked.contains("\nFooled by a moved arm: 0 of 0\nMarked as {options}. ")

    drawn = saved_page("mistakes {options} --answers {typed}").rows
    expect drawn.size == marked.count("wrong")
    for row in drawn {
      expect stands_like(row.figures[2], asked[0].figures[chosen + 1])
    }
  })
}
