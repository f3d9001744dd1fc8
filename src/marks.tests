// What the `mark` command prints. What it refuses is in refusals.tests.
import server/scenarios { read_file }
import ./main { output_of, printed_page, with_tool }
import ./marker { marked_by_hand }
import ./samples { Picks, as_typed, options_for }

test "mark agrees with someone who marks by hand from the key" (
  seed: u64,
  picks: Picks,
  level: Grade?,
) with scenarios {
  set_time_limit(120s)
  options = options_for(seed, picks, level)
  with_tool(() => {
    marked = output_of("mark {options} --answers {as_typed(picks)}")
    expect marked == marked_by_hand(printed_page("key {options}"), as_typed(picks))
    expect marked.contains("\nMarked as {options}. ")
  })
}

test "mark has a line for each question, and then the totals" with scenarios {
  with_tool(() => {
    expect output_of("mark -s 7 --answers CB-DB") == """
      1 C right (easy, 40°)
      2 B wrong (easy, 60°): mirror image, the answer is C
      3 blank
      4 D wrong (hard, 160°): one arm moved, the answer is B
      5 B right (hard, 180°)
      Score: 2 of 5, 1 blank
      Easy: 1 of 2
      Medium: 0 of 1
      Hard: 1 of 2
      Fooled by a mirror image: 1 of 3
      Fooled by a moved arm: 1 of 4
      Marked as --seed 7 --questions 5. Check these against the foot of your sheet.

      """
  })
}

test "right answers get full marks, and mark counts the questions that offered each kind of decoy"
    with scenarios {
  with_tool(() => {
    expect output_of("mark -s 7 --answers CCCBB") == """
      1 C right (easy, 40°)
      2 C right (easy, 60°)
      3 C right (medium, 120°)
      4 B right (hard, 160°)
      5 B right (hard, 180°)
      Score: 5 of 5, 0 blank
      Easy: 2 of 2
      Medium: 1 of 1
      Hard: 2 of 2
      Fooled by a mirror image: 0 of 4
      Fooled by a moved arm: 0 of 5
      Marked as --seed 7 --questions 5. Check these against the foot of your sheet.

      """
  })
}

test "mark takes the smallest seed, and a quiz of one question" with scenarios {
  with_tool(() => {
    expect output_of("mark -s 0 -n 1 --answers a") == """
      1 A wrong (medium, 100°): mirror image, the answer is B
      Score: 0 of 1, 0 blank
      Medium: 0 of 1
      Fooled by a mirror image: 1 of 1
      Fooled by a moved arm: 0 of 1
      Marked as --seed 0 --questions 1. Check these against the foot of your sheet.

      """
  })
}

test "mark takes the largest seed, and answers in mixed case" with scenarios {
  with_tool(() => {
    expect output_of("mark -s 18446744073709551615 -n 4 -g easy --answers Ab,cD") == """
      1 A wrong (easy, 60°): one arm moved, the answer is C
      2 B wrong (easy, 60°): one arm moved, the answer is C
      3 C right (easy, 40°)
      4 D right (easy, 60°)
      Score: 2 of 4, 0 blank
      Easy: 2 of 4
      Fooled by a mirror image: 0 of 4
      Fooled by a moved arm: 2 of 4
      Marked as --seed 18446744073709551615 --questions 4 --grade easy. Check these against the foot of your sheet.

      """
  })
}

test "answers may be in lower case, and in groups" with scenarios {
  with_tool(() => {
    expect output_of("mark -s 7 -n 20 --answers 'ccbac, dadbc, -c-dc, bcbbd'") == """
      1 C right (easy, 40°)
      2 C right (easy, 60°)
      3 B right (easy, 60°)
      4 A wrong (easy, 60°): one arm moved, the answer is B
      5 C right (easy, 60°)
      6 D right (easy, 40°)
      7 A wrong (easy, 60°): mirror image, the answer is C
      8 D right (medium, 80°)
      9 B right (medium, 100°)
      10 C right (medium, 100°)
      11 blank
      12 C right (medium, 80°)
      13 blank
      14 D wrong (hard, 180°): mirror image, the answer is B
      15 C wrong (hard, 140°): one arm moved, the answer is B
      16 B right (hard, 180°)
      17 C right (hard, 160°)
      18 B right (hard, 160°)
      19 B wrong (hard, 140°): mirror image, the answer is D
      20 D wrong (hard, 140°): one arm moved, the answer is A
      Score: 12 of 20, 2 blank
      Easy: 5 of 7
      Medium: 4 of 6
      Hard: 3 of 7
      Fooled by a mirror image: 3 of 14
      Fooled by a moved arm: 3 of 18
      Marked as --seed 7 --questions 20. Check these against the foot of your sheet.

      """
  })
}

test "answers may begin with a blank, and a grade that the quiz lacks has no line" with scenarios {
  with_tool(() => {
    expect output_of("mark -s 7 -n 3 -g hard --answers -ca") == """
      1 blank
      2 C right (hard, 180°)
      3 A right (hard, 160°)
      Score: 2 of 3, 1 blank
      Hard: 2 of 3
      Fooled by a mirror image: 0 of 2
      Fooled by a moved arm: 0 of 2
      Marked as --seed 7 --questions 3 --grade hard. Check these against the foot of your sheet.

      """
  })
}

test "a blank's decoys aren't counted, and a kind that was never offered has its line anyway"
    with scenarios {
  with_tool(() => {
    expect output_of("mark -s 7 -n 8 --answers A-----D-") == """
      1 A wrong (easy, 40°): one arm moved, the answer is C
      2 blank
      3 blank
      4 blank
      5 blank
      6 blank
      7 D right (hard, 140°)
      8 blank
      Score: 1 of 8, 6 blank
      Easy: 0 of 3
      Medium: 0 of 2
      Hard: 1 of 3
      Fooled by a mirror image: 0 of 0
      Fooled by a moved arm: 1 of 2
      Marked as --seed 7 --questions 8. Check these against the foot of your sheet.

      """
  })
}

test "the score counts the blanks, even if there are none, or nothing else" with scenarios {
  (typed, line) = each(("CC", "Score: 2 of 2, 0 blank"), ("--", "Score: 0 of 2, 2 blank"))
  with_tool(() => {
    expect output_of("mark -s 7 -n 2 --answers {typed} -o marks.txt") == ""
    expect (read_file("marks.txt") else panic("it was saved")).lines().has(line)
  })
}

test "a quiz that's all blank is marked the same whatever its seed" (seed: u64) with scenarios {
  with_tool(() => {
    expect output_of("mark -s {seed} --answers -----")
      == output_of("mark -s 7 --answers -----").replace("--seed 7 ", "--seed {seed} ")
  })
}

test "one page of a longer quiz is marked with blanks for the rest" with scenarios {
  blanks = List.filled_by(15, at => "{at + 6} blank").join("\n")
  with_tool(() => {
    expect output_of("mark -s 7 -n 20 --answers 'CCBBC ----- ----- -----'") == """
      1 C right (easy, 40°)
      2 C right (easy, 60°)
      3 B right (easy, 60°)
      4 B right (easy, 60°)
      5 C right (easy, 60°)
      {blanks}
      Score: 5 of 20, 15 blank
      Easy: 5 of 7
      Medium: 0 of 6
      Hard: 0 of 7
      Fooled by a mirror image: 0 of 3
      Fooled by a moved arm: 0 of 5
      Marked as --seed 7 --questions 20. Check these against the foot of your sheet.

      """
  })
}

test "mark says which quiz it marked, since page 1 of a longer one has other answers"
    with scenarios {
  with_tool(() => {
    expect output_of("mark -s 7 --answers CCBBC") == """
      1 C right (easy, 40°)
      2 C right (easy, 60°)
      3 B wrong (medium, 120°): one arm moved, the answer is C
      4 B right (hard, 160°)
      5 C wrong (hard, 180°): mirror image, the answer is B
      Score: 3 of 5, 0 blank
      Easy: 2 of 2
      Medium: 0 of 1
      Hard: 1 of 2
      Fooled by a mirror image: 1 of 4
      Fooled by a moved arm: 1 of 5
      Marked as --seed 7 --questions 5. Check these against the foot of your sheet.

      """
  })
}

test "mark writes the options as a footer does, however they were typed" with scenarios {
  with_tool(() => {
    expect output_of("mark --mirrors-only -g hard --answers a-d -n 3 -s 7") == """
      1 A right (hard, 160°)
      2 blank
      3 D right (hard, 160°)
      Score: 2 of 3, 1 blank
      Hard: 2 of 3
      Fooled by a mirror image: 0 of 2
      Fooled by a moved arm: 0 of 0
      Marked as --seed 7 --questions 3 --grade hard --mirrors-only. Check these against the foot of your sheet.

      """
  })
}

test "with mirrors only, mark calls each wrong answer a mirror image" with scenarios {
  with_tool(() => {
    expect output_of("mark -s 7 --mirrors-only --answers ABCDA") == """
      1 A wrong (easy, 60°): mirror image, the answer is C
      2 B wrong (easy, 60°): mirror image, the answer is C
      3 C right (medium, 100°)
      4 D right (hard, 140°)
      5 A wrong (hard, 160°): mirror image, the answer is D
      Score: 2 of 5, 0 blank
      Easy: 0 of 2
      Medium: 1 of 1
      Hard: 1 of 2
      Fooled by a mirror image: 3 of 5
      Fooled by a moved arm: 0 of 0
      Marked as --seed 7 --questions 5 --mirrors-only. Check these against the foot of your sheet.

      """
  })
}

test "with mirrors only, a quiz that's all blank gets a line for each question and every total"
    with scenarios {
  with_tool(() => {
    expect output_of("mark -s 7 --mirrors-only --answers -----") == """
      1 blank
      2 blank
      3 blank
      4 blank
      5 blank
      Score: 0 of 5, 5 blank
      Easy: 0 of 2
      Medium: 0 of 1
      Hard: 0 of 2
      Fooled by a mirror image: 0 of 0
      Fooled by a moved arm: 0 of 0
      Marked as --seed 7 --questions 5 --mirrors-only. Check these against the foot of your sheet.

      """
    expect output_of("mark -s 7 -n 2 -g hard --answers -,- --mirrors-only") == """
      1 blank
      2 blank
      Score: 0 of 2, 2 blank
      Hard: 0 of 2
      Fooled by a mirror image: 0 of 0
      Fooled by a moved arm: 0 of 0
      Marked as --seed 7 --questions 2 --grade hard --mirrors-only. Check these against the foot of your sheet.

      """
  })
}
