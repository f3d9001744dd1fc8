// Someone who solves a question from the sheet's pictures alone, and then checks the key.
import ./examinee { read_chain, stands_like }
import ./printout { Row }

// Works one question out from its row on the sheet, and compares that with its row in the key. A
// choice goes by the letter that's printed under it.
pub fn check_question(asked: Row, answered: Row) {
  reference = read_chain(asked.figures[0])
  choices = asked.figures[1..].map(figure => read_chain(figure))
  letters = asked.figures[1..].map(figure => asked.caption(figure))
  expect letters == ["A", "B", "C", "D"]
  expect choices.all(choice => choice.steps.size == reference.steps.size)
  expect choices.count(choice => reference.turn_to(choice) is not none) == 1
  var decoys = List<Text>()
  for i, choice in choices {
    letter = letters[i]
    if reference.turn_to(choice) is some(measured) {
      expect answered.says("Answer {letter}")
      degrees = check_turn(asked, answered, measured)
      stages = answered.figures
      expect answered.caption(stages[4]) == "{degrees}° is {letter}"
      expect stands_like(stages[0], asked.figures[0])
      expect stands_like(stages[4], asked.figures[i + 1])
    } else if reference.in_a_mirror().turn_to(choice) is not none {
      decoys.push("{letter}: mirror image")
    } else {
      expect reference.is_same_but_for_an_end_arm(choice)
      decoys.push("{letter}: one arm moved")
    }
  }

  expect answered.says(decoys.join(", "))
}

// Returns the size of the turn. The SVG's coordinates are rounded, so the measured one isn't exact.
fn check_turn(asked: Row, answered: Row, measured: F64) -> Int {
  degrees = [40, 60, 80, 100, 120, 140, 160, 180].first_where(
    size => (F64(size) - measured).abs() < 0.5
  ) else panic("the turn is one of the README's")
  grade = if degrees <= 60 { "Easy" } else if degrees <= 120 { "Medium" } else { "Hard" }
  expect asked.says(grade) and answered.says("{grade}, {degrees}°")
  degrees
}
