// Marks a quiz's answers, and adds the marks up.
import ./answers { Letter }
import ./grade { Degrees, Grade }
import ./lineup { Kind }
import ./question { Question }
import ./quiz { Quiz }

// A blank has no attempt.
pub data Mark { grade: Grade, attempt: Attempt? }

pub type Attempt {
  pub readonly chosen: Letter,
  pub readonly answer: Letter,
  pub readonly degrees: Degrees,
  // What each of the four choices is.
  kinds: List<Kind>,
}
  claim @kinds.size == 4
  claim every i, kind in @kinds { (kind == :same) == (i == @answer) }

pub fn Attempt.is_right(self) -> Bool { @chosen == @answer }

pub fn Attempt.chosen_kind(self) -> Kind { @kinds[@chosen] }

pub fn Mark.is_right(self) -> Bool { @attempt is some(attempt) and attempt.is_right() }

// Marks every question, in order.
pub fn of(quiz: Quiz, choices: [Letter?]) -> List<Mark> {
  require choices.size == quiz.count

  List.filled_by(choices.size, at => mark(quiz, at + 1, choices[at]))
}

// A blank's question isn't even made, so nothing can give it away.
fn mark(quiz: Quiz, number: Int, choice: Letter?) -> Mark {
  Mark {
    grade: quiz.grade_of(number),
    attempt: choice.map(chosen => attempt_at(quiz.question(number), chosen)),
  }
}

fn attempt_at(question: Question, chosen: Letter) -> Attempt {
  kinds = question.lineup.choices.map(choice => choice.kind)
  Attempt { chosen, answer: question.lineup.answer, degrees: question.degrees, kinds }
}

pub data Total { count: Size, out_of: Size }

pub fn score(marks: [Mark]) -> Total {
  Total { count: marks.count(marked => marked.is_right()), out_of: marks.size }
}

pub fn blank_count(marks: [Mark]) -> Size { marks.count(marked => marked.attempt is none) }

pub fn score_at(marks: [Mark], wanted: Grade) -> Total {
  Total {
    count: marks.count(marked => marked.grade == wanted and marked.is_right()),
    out_of: marks.count(marked => marked.grade == wanted),
  }
}

// How often this kind of decoy was chosen, out of the answered questions that had one.
pub fn fooled_by(marks: [Mark], decoy: Kind) -> Total {
  Total {
    count: marks.count(
      marked => marked.attempt is some(attempt) and attempt.chosen_kind() == decoy
    ),
    out_of: marks.count(marked => marked.attempt is some(attempt) and attempt.kinds.has(decoy)),
  }
}
