// The text that `mark` prints: a line for each question, the totals, and which quiz was marked.
// It's made from the quiz's options and the marks alone, which know only the grade of a blank.
import ./grade { Grade }
import ./marks { Mark, Total, blank_count, fooled_by, score, score_at }
import ./quiz { Quiz }

pub fn of(quiz: Quiz, marked: [Mark]) -> Text {
  claim Quiz.question never called

  var report = ""
  for at, mark in marked { report.add("{at + 1} {verdict(mark)}\n") }

  report.add("Score: {share(score(marked))}, {blank_count(marked)} blank\n")
  for level in Grade.all {
    total = score_at(marked, level)
    if total.out_of > 0 { report.add("{level.title}: {share(total)}\n") }
  }

  report.add("Fooled by a mirror image: {share(fooled_by(marked, :mirrored))}\n")
  report.add("Fooled by a moved arm: {share(fooled_by(marked, :moved))}\n")
  report.add("Marked as {quiz.options()}. Check these against the foot of your sheet.\n")
  report
}

fn verdict(mark: Mark) -> Text {
  attempt = mark.attempt else return "blank"
  chosen = attempt.chosen.name()
  turn = "({mark.grade.name}, {attempt.degrees}°)"
  if attempt.is_right() { return "{chosen} right {turn}" }
  answer = attempt.answer.name()
  "{chosen} wrong {turn}: {attempt.chosen_kind().description}, the answer is {answer}"
}

fn share(total: Total) -> Text { "{total.count} of {total.out_of}" }
