// The sheet of questions. Nothing in it depends on which choice is right.
import io
import markup
import ./figure
import ./lineup { Letter }
import ./page { Part }
import ./paging { Span }
import ./question { Question }
import ./quiz { Quiz }
import ./svg { Box, Font }
import ./view { Picture }

pub fn write(quiz: Quiz, span: Span, add: fn([u8]) fails io.Error) {
  labels = page.Labels {
    title: "Turned or Mirrored",
    instructions: match quiz.decoys {
      :mixed =>
        "Which one is the first shape, turned? The others are mirror images, or have one arm moved."
      :mirrors_only => "Which one is the first shape, turned? The others are mirror images."
    },
    footer: "For the key, run: turned key {quiz.options()}{span.option()}",
  }

  page.write(span, labels, at => {
    number = at + 1
    page.Row { number, parts: draw_row(quiz.question(number)) }
  }, add)
}

const column_width = 152.0
const outline_width = 1.0

// The reference is in column 0, and the choices follow it.
fn column(index: Int) -> Box {
  Box { left: page.left + column_width * F64(index) + 8.0, top: 26.0, width: 136.0, height: 136.0 }
}

fn draw_row(question: Question) -> List<Part> {
  choices = question.choices.map(choice => choice.picture())
  [:grade(question.grade().title), :drawing(lay_out(question.reference.picture(), choices))]
}

// A row is drawn from the grade and the five pictures alone. Nothing in it can depend on which
// choice is recorded as the answer, on what the decoys are, or on the axis of the turn.
pub proof fn a_row_keeps_the_answer_secret(a: Question, b: Question) {
  require a.grade() == b.grade()
  require identical(a.reference.faces, b.reference.faces)
  require every i in 0..4 { identical(a.choices[i].faces, b.choices[i].faces) }

  claim identical(draw_row(a), draw_row(b))
}

fn lay_out(reference: Picture, choices: List<Picture>) -> Html {
  scale = figure.shared_scale(choices + [reference], column(0))
  divider = page.left + column_width
  var parts: List<Html> = [
    figure.draw(reference, column(0), scale, outline_width, _ => figure.amber),
    svg.line([svg.point(divider, 26.0), svg.point(divider, 182.0)], svg.rule_color, 1.0),
  ]
  for i, choice in choices {
    box = column(i + 1)
    parts.push(figure.draw(choice, box, scale, outline_width, _ => figure.blue))
    parts.push(bubble(box.center_x(), Letter(i).name()))
  }

  Html.join(parts)
}

// A lettered circle to fill in.
fn bubble(x: F64, letter: Str) -> Html {
  label = svg.text(x, 180.0, Font { size: 12, anchor: :middle }, letter)
  "<circle cx=\"{svg.number(x)}\" cy=\"176\" r=\"10\" fill=\"none\" stroke=\"{svg.faint_ink}\"/>\n{label}"
}
