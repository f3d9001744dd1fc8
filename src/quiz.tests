import ./lineup { Lineup }

// Every way to ask for a second question. With no grade, the quiz's length decides its grade.
const settings: List<(Count, Grade?)> = [
  (5, :easy),
  (5, :medium),
  (5, :hard),
  (5, none),
  (3, none),
  (2, none),
]

const seed_count = 48

fn second_lineups(count: Count, grade: Grade?, decoys: Decoys = :mixed) -> List<Lineup> {
  List.filled_by(
    seed_count,
    seed => Quiz { seed: u64(seed), count, grade, decoys }.question(2).lineup,
  )
}

// By chance, about 12 of the letters agree, give or take 3, and seldom even one of the shapes.
fn expect_unrelated(these: [Lineup], those: [Lineup]) {
  pairs = List.filled_by(seed_count, seed => (these[seed], those[seed]))
  expect 3 <= pairs.count(((a, b)) => a.answer == b.answer) <= 21
  expect pairs.count(((a, b)) => a.reference.matches(b.reference)) <= 2
}

test "a seed's question at one grade says nothing about its question at another" {
  set_time_limit(120s)
  lineups = settings.map(((count, grade)) => second_lineups(count, grade))
  for i, these in lineups {
    for those in lineups[..i] { expect_unrelated(these, those) }
  }
}

test "nor does it say anything about its question with mirrors only" {
  set_time_limit(240s)
  level: Grade? = each(none, some(:hard))
  expect_unrelated(second_lineups(2, level), second_lineups(2, level, :mirrors_only))
}
