// The frame around the sheet, the key and the mistakes: a title, rows and a footer. A unit is a
// quarter of a millimeter, and five rows make a page of 210 by 275 mm, which fits A4 and Letter.
import io
import markup
import ./paging { Span }
import ./svg { Font }

pub const left = 40.0
pub const right = 800.0

const width = 840
const header_height = 96
const row_height = 192
const footer_height = 44

// A footer of more characters than this gets smaller type, so that it can't pass `right`.
const footer_room = 135

pub data Labels { title: Text, instructions: Text, footer: Text }

// `number` is the question's. The contents are drawn as if the row were at the top of the page.
pub data Row { number: Int, contents: Html }

// Writes one row at a time, so that a long quiz takes no more memory than a short one. `row_at`
// takes a row's position in the whole, counting from 0.
pub fn write(span: Span, labels: Labels, row_at: fn(Int) -> Row, add: fn([u8]) fails io.Error) {
  bottom = top_of(span.end - span.start)
  height = bottom + footer_height
  add("""
    <svg xmlns="http://www.w3.org/2000/svg" viewBox="0 0 {width} {height}"
      width="{width / 4}mm" height="{height / 4}mm" font-family="Helvetica, Arial, sans-serif"
      stroke-linejoin="round" stroke-linecap="round">

    """)
  add(header(labels, height).xml())
  for at in span.start..span.end { add(place(row_at(at), top_of(at - span.start)).xml()) }

  footer = span.label() + labels.footer
  font = Font { size: if footer.size <= footer_room { 11 } else { 9 }, color: svg.faint_ink }
  add(svg.text(left, F64(bottom) + 14.0, font, footer).xml())
  add("</svg>\n")
}

// Where a row's heading starts. Nine digits fit before it, and a tenth pushes it to the right.
pub fn heading_left(number: Int) -> F64 {
  left + if number < 1_000_000_000 { 80.0 } else { 90.0 }
}

fn header(labels: Labels, height: Int) -> Html {
  title = svg.text(left, 56.0, Font { size: 26, weight: 700 }, labels.title)
  instructions = svg.text(left, 80.0, Font { size: 13, color: svg.faint_ink }, labels.instructions)
  "<rect width=\"{width}\" height=\"{height}\" fill=\"white\"/>\n{title}{instructions}"
}

fn top_of(rows_above: Int) -> Int { header_height + row_height * rows_above }

fn place(row: Row, top: Int) -> Html {
  rule = svg.line([svg.point(left, 0.0), svg.point(right, 0.0)], svg.rule_color, 1.0)
  label = svg.text(left, 19.0, Font { size: 15, weight: 700 }, "{row.number}")
  "<g class=\"question\" transform=\"translate(0 {top})\">\n{rule}{label}{row.contents}</g>\n"
}
