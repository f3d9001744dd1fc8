// Draws a row for each wrong answer, which shows how the choice differs from the reference.
import io
import markup
import ./comparison { Comparison, Stance }
import ./figure
import ./grade
import ./lineup { Choice, Letter }
import ./marks { Mark }
import ./page { Part }
import ./paging { Span }
import ./question { Question }
import ./quiz { Quiz }
import ./shape { Shape }
import ./strip { Panel }
import ./svg { Box }
import ./view { is_fit_for_the_sheet }

pub data Mistake { number: Int, chosen: Letter }

spec fn is_wrong(mark: Mark, chosen: Letter) -> Bool {
  mark.attempt is some(attempt) and attempt.chosen == chosen and chosen != attempt.answer
}

pub fn among(marked: [Mark]) -> List<Mistake> {
  // Every wrong answer is listed once, in order, and no blank or right one is.
  claim every mistake in result {
    1 <= mistake.number <= marked.size and is_wrong(marked[mistake.number - 1], mistake.chosen)
  }

  claim every i in 1..result.size { result[i - 1].number < result[i].number }
  claim result.size
    == marked.count(mark => mark.attempt is some(attempt) and attempt.chosen != attempt.answer)

  var found = List<Mistake>()
  for at, mark in marked {
    if mark.attempt is some(attempt) and not attempt.is_right() {
      found.push(Mistake { number: at + 1, chosen: attempt.chosen })
    }
  }

  found
}

pub fn write(quiz: Quiz, found: [Mistake], span: Span, add: fn([u8]) fails io.Error) {
  // No other question is even made, so nothing can give a blank away.
  claim before Quiz.question(_, made) {
    any mistake in found { mistake.number == made }
  }

  labels = page.Labels {
    title: "Turned or Mirrored: your mistakes",
    instructions: if found.is_empty() {
      "You have no wrong answers."
    } else {
      "Compare the first two pictures to see how your choice differs. The same arm is red in all four."
    },
    // The key would give the blanks away.
    footer: "For the questions, run: turned sheet {quiz.options()}",
  }

  page.write(span, labels, at => {
    Mistake { number, chosen } = found[at]
    page.Row { number, parts: draw_row(quiz.question(number), chosen) }
  }, add)
}

// Room for "You chose D: one arm moved".
const heading_width = 236.0

const column_width = 190.0
const outline_width = 1.0

fn column(index: Int) -> Box {
  Box { left: page.left + column_width * F64(index) + 10.0, top: 26.0, width: 170.0, height: 136.0 }
}

spec fn shows_the_mistake(shown: [Panel], question: Question, chosen: Letter) -> Bool {
  shown.size == 4
    and shown[0].view.shape == question.reference.shape
    and shown[1].view.shape == question.choices[chosen].shape
    and identical(shown[2].view, question.choices[chosen])
    and identical(shown[3].view, question.choices[question.lineup.answer])
    and every panel in shown { is_fit_for_the_sheet(panel.view) }
}

fn draw_row(question: Question, chosen: Letter) -> List<Part> {
  claim before strip.draw(shown, _, _) { shows_the_mistake(shown, question, chosen) }
  claim before strip.draw(shown, _, _) {
    pair = comparison.of(question.reference, question.lineup.choices[chosen])
    identical(shown[0].view, pair.reference) and identical(shown[1].view, pair.decoy)
  }

  decoy = question.lineup.choices[chosen]
  compared = comparison.of(question.reference, decoy)
  var parts: List<Part> = [
    :heading("You chose {chosen.name()}: {decoy.kind.description}"),
    :grade(grade.describe_turn(question.degrees)),
    :drawing(strip.draw(panels(question, chosen, compared), outline_width, column)),
  ]
  if note_on(compared.stance) is some(note) { parts.push(:note(note, heading_width)) }
  if decoy.kind == :mirrored { parts.push(:drawing(draw_mirror())) }
  parts
}

// It stands between the first two pictures, and is as tall as their boxes.
fn draw_mirror() -> Html {
  (x, box) = (page.left + column_width, column(0))
  svg.dashed_line([svg.point(x, box.top), svg.point(x, box.top + box.height)])
}

table note_on(stance: Stance) -> Str? {
  :as_on_the_sheet   => none
  :from_another_side => "The first two are seen from another side, to keep them clear."
  :tipped_over       => "The first two are tipped over, to keep them clear."
}

fn panels(question: Question, chosen: Letter, compared: Comparison) -> List<Panel> {
  (mine, right) = (chosen.name(), question.lineup.answer.name())
  (in_reference, in_decoy) = red_arms(question.reference.shape, question.lineup.choices[chosen])
  [
    Panel {
      view: compared.reference,
      is_red: in_reference,
      body: figure.amber,
      caption: "The first shape",
    },
    Panel {
      view: compared.decoy,
      is_red: in_decoy,
      body: figure.blue,
      caption: "Your {mine}, turned",
    },
    Panel {
      view: question.choices[chosen],
      is_red: in_decoy,
      body: figure.blue,
      caption: "Your {mine}, as on the sheet",
    },
    Panel {
      view: question.choices[question.lineup.answer],
      is_red: in_reference,
      body: figure.blue,
      caption: "Answer {right}, as on the sheet",
    },
  ]
}

// Which cubes are red in the reference, and which in the decoy.
fn red_arms(reference: Shape, decoy: Choice) -> (List<Bool>, List<Bool>) {
  if decoy.kind == :mirrored {
    as_in_the_key = strip.arm_to_follow(reference)
    return (as_in_the_key, as_in_the_key)
  }

  // The two may list their cubes from opposite ends, so this goes by their cells.
  (
    reference.cubes.map(cell => not decoy.shape.cubes.has(cell)),
    decoy.shape.cubes.map(cell => not reference.cubes.has(cell)),
  )
}
