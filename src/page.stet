// The frame around the sheet, the key and the mistakes: a title, rows and a footer. A unit is a
// quarter of a millimeter, and five rows make a page of 210 by 275 mm, which fits A4 and Letter.
import io
import markup
import ./paging { Span }
import ./svg { Font }

pub const left = 40.0
pub const right = 800.0

const width = 840
const header_height = 96
const row_height = 192
const footer_height = 44

// A footer of more characters than this gets smaller type, so that it can't pass `right`.
const footer_room = 135

// A row's number and heading are in bold, and its note and grade are smaller and fainter.
const bold_font = Font { size: 15, weight: 700 }
const bold_baseline = 19.0
const note_font = Font { size: 12, color: svg.faint_ink }
const note_baseline = 18.0

pub data Labels { title: Text, instructions: Text, footer: Text }

// `number` is the question's. The parts are drawn in order.
pub data Row { number: Int, parts: List<Part> }

// The first three go on the row's top line, after its number. A note leaves `heading_width` for
// the heading. A drawing is placed as if the row were at the top of the page.
pub type Part = heading(Text) | note(words: Text, heading_width: F64) | grade(Text) | drawing(Html)

// Writes one row at a time, so that a long quiz takes no more memory than a short one. `row_at`
// takes a row's position in the whole, counting from 0.
pub fn write(span: Span, labels: Labels, row_at: fn(Int) -> Row, add: fn([u8]) fails io.Error) {
  bottom = top_of(span.end - span.start)
  height = bottom + footer_height
  add("""
    <svg xmlns="http://www.w3.org/2000/svg" viewBox="0 0 {width} {height}"
      width="{width / 4}mm" height="{height / 4}mm" font-family="Helvetica, Arial, sans-serif"
      stroke-linejoin="round" stroke-linecap="round">

    """)
  add(header(labels, height).xml())
  for at in span.start..span.end { add(place(row_at(at), top_of(at - span.start)).xml()) }

  footer = span.label() + labels.footer
  font = Font { size: if footer.size <= footer_room { 11 } else { 9 }, color: svg.faint_ink }
  add(svg.text(left, F64(bottom) + 14.0, font, footer).xml())
  add("</svg>\n")
}

fn header(labels: Labels, height: Int) -> Html {
  title = svg.text(left, 56.0, Font { size: 26, weight: 700 }, labels.title)
  instructions = svg.text(left, 80.0, Font { size: 13, color: svg.faint_ink }, labels.instructions)
  "<rect width=\"{width}\" height=\"{height}\" fill=\"white\"/>\n{title}{instructions}"
}

fn top_of(rows_above: Int) -> Int { header_height + row_height * rows_above }

fn place(row: Row, top: Int) -> Html {
  rule = svg.line([svg.point(left, 0.0), svg.point(right, 0.0)], svg.rule_color, 1.0)
  label = svg.text(left, bold_baseline, bold_font, "{row.number}")
  heading_left = left + number_width(row.number)
  parts = row.parts.map(part => draw_part(part, heading_left))
  "<g class=\"question\" transform=\"translate(0 {top})\">\n{rule}{label}{parts}</g>\n"
}

// Up to nine digits get the same room, so that headings line up. A tenth needs more.
fn number_width(number: Int) -> F64 {
  if number < 1_000_000_000 { 80.0 } else { 90.0 }
}

fn draw_part(part: Part, heading_left: F64) -> Html {
  match part {
    :heading(words) => svg.text(heading_left, bold_baseline, bold_font, words)
    :note(words, heading_width) =>
      svg.text(heading_left + heading_width, note_baseline, note_font, words)
    :grade(words) => svg.text(right, note_baseline, Font { ..note_font, anchor: :end }, words)
    :drawing(drawn) => drawn
  }
}
