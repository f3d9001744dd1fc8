// Marks a quiz's answers, and adds the marks up.
import ./grade { Degrees, Grade }
import ./lineup { Kind, Letter }
import ./question { Question }
import ./quiz { Quiz }
import ./shape { is_same_shape }

// A blank has no attempt.
pub data Mark { grade: Grade, attempt: Attempt? }

pub type Attempt {
  pub readonly chosen: Letter,
  pub readonly answer: Letter,
  pub readonly degrees: Degrees,
  // What each of the four choices is.
  kinds: List<Kind>,
}
  claim @kinds.size == 4
  claim every i, kind in @kinds { (kind == :same) == (i == @answer) }

pub fn Attempt.is_right(self) -> Bool { @chosen == @answer }

pub fn Attempt.chosen_kind(self) -> Kind { @kinds[@chosen] }

pub fn Mark.is_right(self) -> Bool { @attempt is some(attempt) and attempt.is_right() }

// Marks every question, in order.
pub fn of(quiz: Quiz, choices: [Letter?]) -> List<Mark> {
  require choices.size == quiz.count

  claim result.size == choices.size
  claim every at, marked in result { marked == mark(quiz, at + 1, choices[at]) }

  List.filled_by(choices.size, at => mark(quiz, at + 1, choices[at]))
}

fn mark(quiz: Quiz, number: Int, choice: Letter?) -> Mark {
  claim result.grade == quiz.grade_of(number)

  // A blank's question isn't even made, so nothing can give it away.
  claim if choice is none { result.attempt is none and Quiz.question never called }
  claim if choice is some(chosen) { result.attempt == attempt_at(quiz.question(number), chosen) }

  Mark {
    grade: quiz.grade_of(number),
    attempt: choice.map(chosen => attempt_at(quiz.question(number), chosen)),
  }
}

fn attempt_at(question: Question, chosen: Letter) -> Attempt {
  claim result.chosen == chosen and result.answer == question.lineup.answer
  claim result.degrees == question.degrees
  claim every i in 0..4 { result.kinds[i] == question.lineup.choices[i].kind }
  claim result.is_right() == (chosen == question.lineup.answer)

  // The first shape, turned, is never marked wrong, and no other shape is marked right.
  claim result.is_right() == is_same_shape(question.reference.shape, question.choices[chosen].shape)

  kinds = question.lineup.choices.map(choice => choice.kind)
  Attempt { chosen, answer: question.lineup.answer, degrees: question.degrees, kinds }
}

pub data Total { count: Size, out_of: Size }

pub fn score(marks: [Mark]) -> Total {
  Total { count: marks.count(marked => marked.is_right()), out_of: marks.size }
}

pub fn blank_count(marks: [Mark]) -> Size { marks.count(marked => marked.attempt is none) }

pub fn score_at(marks: [Mark], wanted: Grade) -> Total {
  Total {
    count: marks.count(marked => marked.grade == wanted and marked.is_right()),
    out_of: marks.count(marked => marked.grade == wanted),
  }
}

// How often this kind of decoy was chosen, out of the answered questions that had one.
pub fn fooled_by(marks: [Mark], decoy: Kind) -> Total {
  Total {
    count: marks.count(
      marked => marked.attempt is some(attempt) and attempt.chosen_kind() == decoy
    ),
    out_of: marks.count(marked => marked.attempt is some(attempt) and attempt.kinds.has(decoy)),
  }
}

// Each question is counted once as right, blank or fooled, and once under a grade.
pub proof fn the_totals_add_up(marks: [Mark]) {
  claim score(marks).out_of == marks.size
  claim score(marks).count
      + blank_count(marks)
      + fooled_by(marks, :mirrored).count
      + fooled_by(marks, :moved).count
    == marks.size
  claim score_at(marks, :easy).count + score_at(marks, :medium).count + score_at(marks, :hard).count
    == score(marks).count
  claim score_at(marks, :easy).out_of
      + score_at(marks, :medium).out_of
      + score_at(marks, :hard).out_of
    == marks.size
}

// Only answered questions are counted as having had a decoy, and they include all that it fooled.
pub proof fn blanks_fool_nobody(marks: [Mark], decoy: Kind) {
  claim fooled_by(marks, decoy).count <= fooled_by(marks, decoy).out_of
  claim fooled_by(marks, decoy).out_of <= marks.size - blank_count(marks)
}
