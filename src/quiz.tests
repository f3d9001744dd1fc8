import server/scenarios
import ./examinee { read_chain }
import ./lineup { Lineup }
import ./main { printed_page, with_tool }

// If this has to change, then sheets that have been printed will no longer match their keys.
test "a seed keeps its answers from one build to the next" with scenarios {
  (options, expected) = each(
    ("-s 1", "40° is D, 40° is D, 100° is B, 100° is B, 160° is A, 180° is A"),
    ("-s 7", "40° is C, 60° is C, 120° is C, 120° is C, 180° is B, 180° is B"),
    ("-s 1 -g easy", "60° is D, 40° is A, 60° is C, 60° is B, 60° is C, 40° is D"),
    ("-s 1 -g medium", "120° is A, 80° is B, 100° is B, 80° is D, 100° is D, 80° is C"),
    ("-s 1 -g hard", "180° is C, 180° is C, 180° is C, 180° is A, 140° is C, 160° is D"),
    ("-s 7 --mirrors-only", "60° is C, 60° is C, 100° is C, 80° is B, 160° is D, 140° is A"),
  )
  with_tool(() => {
    rows = printed_page("key {options} -n 6").rows
    expect rows.map(row => row.caption(row.figures[4])).join(", ") == expected
  })
}

test "with a grade, a longer quiz begins with a shorter one's questions" with scenarios {
  options = "-s 3 -g {each(Grade.all).name}"
  with_tool(() => {
    longer = printed_page("sheet -n 6 {options}").rows
    expect longer[..2] == printed_page("sheet -n 2 {options}").rows
  })
}

// Every way to ask for a second question. With no grade, the quiz's length decides its grade.
const settings: List<(Count, Grade?)> = [
  (5, :easy),
  (5, :medium),
  (5, :hard),
  (5, none),
  (3, none),
  (2, none),
]

const seed_count = 48

fn second_lineups(count: Count, grade: Grade?, decoys: Decoys = :mixed) -> List<Lineup> {
  List.filled_by(
    seed_count,
    seed => Quiz { seed: u64(seed), count, grade, decoys }.question(2).lineup,
  )
}

// By chance, about 12 of the letters agree, give or take 3, and seldom even one of the shapes.
fn expect_unrelated(these: [Lineup], those: [Lineup]) {
  pairs = List.filled_by(seed_count, seed => (these[seed], those[seed]))
  expect 3 <= pairs.count(((a, b)) => a.answer == b.answer) <= 21
  expect pairs.count(((a, b)) => a.reference.matches(b.reference)) <= 2
}

test "a seed's question at one grade says nothing about its question at another" {
  set_time_limit(120s)
  lineups = settings.map(((count, grade)) => second_lineups(count, grade))
  for i, these in lineups {
    for those in lineups[..i] { expect_unrelated(these, those) }
  }
}

test "a seed's question says nothing about its question with mirrors only" {
  set_time_limit(240s)
  level: Grade? = each(none, some(:hard))
  expect_unrelated(second_lineups(2, level), second_lineups(2, level, :mirrors_only))
}

test "seed 1's medium sheet has none of the shapes on its hard one" with scenarios {
  with_tool(() => {
    [medium, hard] = ["medium", "hard"].map(grade => {
      printed_page("sheet -s 1 -g {grade}").rows.map(row => read_chain(row.figures[0]))
    }) else panic("there are two")

    for shape in medium { expect hard.all(other => shape.turn_to(other) is none) }
  })
}
