// The key, which shows each reference turning in stages to meet its answer.
import io
import ./dial
import ./figure
import ./grade
import ./lineup { Letter }
import ./page { Part }
import ./paging { Span }
import ./question { Question }
import ./quiz { Quiz }
import ./strip { Panel }
import ./svg { Box }
import ./turning { degrees_after, step_count }

pub fn write(quiz: Quiz, span: Span, add: fn([u8]) fails io.Error) {
  labels = page.Labels {
    title: "Turned or Mirrored: the key",
    instructions: "Each shape turns about the axis on its left until it meets the answer. Follow the red arm.",
    footer: "For the questions, run: turned sheet {quiz.options()}{span.option()}",
  }

  page.write(span, labels, at => {
    number = at + 1
    page.Row { number, parts: draw_row(quiz.question(number)) }
  }, add)
}

fn describe_decoys(question: Question) -> Text {
  var notes = List<Text>()
  for i, choice in question.lineup.choices {
    if i != question.lineup.answer { notes.push("{Letter(i).name()}: {choice.kind.description}") }
  }

  notes.join(", ")
}

// Room for "Answer D".
const heading_width = 90.0

const dial_center = page.left + 34.0
const dial_width = 80.0
const column_width = 136.0

// A stage may show a cube only as two thin strips, which the sheet's outlines would fill.
const outline_width = 0.5

fn column(stage: Int) -> Box {
  left = page.left + dial_width + column_width * F64(stage)
  Box { left: left + 8.0, top: 32.0, width: 120.0, height: 130.0 }
}

fn draw_row(question: Question) -> List<Part> {
  [
    :heading("Answer {question.lineup.answer.name()}"),
    :note(describe_decoys(question), heading_width),
    :grade(grade.describe_turn(question.degrees)),
    :drawing(dial.draw(question.axis, dial_center, column(0).center_y())),
    :drawing(strip.draw(panels(question), outline_width, column)),
  ]
}

fn panels(question: Question) -> List<Panel> {
  is_red = strip.arm_to_follow(question.reference.shape)
  var shown = List<Panel>()
  for step, stage in take question.stages() {
    body = if step == step_count { figure.blue } else { figure.amber }
    shown.push(Panel { view: stage, is_red, body, caption: caption(question, step) })
  }

  shown
}

fn caption(question: Question, step: Int) -> Text {
  degrees = "{svg.number(degrees_after(step, question.degrees))}°"
  if step == 0 {
    "Start"
  } else if step == step_count {
    "{degrees} is {question.lineup.answer.name()}"
  } else {
    degrees
  }
}
