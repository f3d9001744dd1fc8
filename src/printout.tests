// Reads what's on a page back from its SVG. It refuses markup that it doesn't know, since an extra
// attribute could move, hide or mark a picture. Here y points up, as it does in the viewer's space.
import ./helvetica
import ./space { Vector }

pub data Color { red: Int, green: Int, blue: Int }
pub data Patch { corners: List<Vector>, color: Color }

// The patches are in the order in which they're painted.
pub data Figure { patches: List<Patch>, outline_width: F64 }

pub data Label { at: Vector, left: F64, right: F64, size: F64, words: Text }
pub data Circle { center: Vector, radius: F64 }
pub data Line { points: List<Vector>, color: Color }

// Places are from the row's top left corner, and the figures are in order from left to right.
pub data Row {
  top: F64,
  figures: List<Figure> = [],
  labels: List<Label> = [],
  lines: List<Line> = [],
  dashed_lines: List<Line> = [],
  circles: List<Circle> = [],
  // The markup of all but the figures.
  frame: Text = "",
}

// A unit is a quarter of a millimeter. The labels are those outside the rows.
pub data Page { width: F64, height: F64, labels: List<Label>, rows: List<Row> }

pub type Hue = red | amber | blue | other

pub fn Color.hue(self) -> Hue {
  across = F64(2 * @red - @green - @blue)
  degrees = (F64(@green - @blue) * 3.0.sqrt()).atan2(across).to_degrees()
  if 0.0 < degrees < 15.0 {
    :red
  } else if 30.0 < degrees < 50.0 {
    :amber
  } else if -160.0 < degrees < -140.0 {
    :blue
  } else {
    :other
  }
}

pub data Bounds { left: F64, right: F64, bottom: F64, top: F64 }

pub fn bounds_of(points: [Vector]) -> Bounds {
  var bounds = Bounds {
    left: points[0].x,
    right: points[0].x,
    bottom: points[0].y,
    top: points[0].y,
  }

  for point in points {
    bounds.left = min(bounds.left, point.x)
    bounds.right = max(bounds.right, point.x)
    bounds.bottom = min(bounds.bottom, point.y)
    bounds.top = max(bounds.top, point.y)
  }

  bounds
}

pub fn Bounds.center(self) -> Vector {
  Vector { x: (@left + @right) / 2.0, y: (@bottom + @top) / 2.0, z: 0.0 }
}

pub fn Figure.bounds(self) -> Bounds { bounds_of(@patches.flat_map(patch => patch.corners)) }

// Capitals reach no higher than this, and tails no lower.
pub fn Label.top(self) -> F64 { @at.y + 0.8 * @size }
pub fn Label.bottom(self) -> F64 { @at.y - 0.25 * @size }

// The number that each row begins with.
pub fn Page.numbers(self) -> List<Text> { @rows.map(row => row.labels[0].words) }

pub fn Row.says(self, words: Str) -> Bool { @labels.any(label => label.words == words) }

// The words that are printed right under a figure.
pub fn Row.caption(self, figure: Figure) -> Text {
  bounds = figure.bounds()
  [label] = @labels.filter(
    label => label.at.y < bounds.bottom and (label.at.x - bounds.center().x).abs() < 1.0
  ) else panic("a figure has one caption")
  label.words
}

// What stands for each * in the pattern, if the line fits it.
fn fields(line: Str, pattern: Str) -> List<Str>? {
  parts = pattern.split('*').list()
  var rest = try line.strip_prefix(parts[0])
  var found = List<Str>()
  for part in parts[1..] {
    (field, after) = rest.cut_text(part)
    if field.has('"') or field.has('<') { return none }
    found.push(field)
    rest = try after
  }

  if rest.is_empty() { found } else { none }
}

pub fn number(text: Str) -> F64 { text.to_float() else panic("that isn't a number") }

fn place(x: Str, y: Str) -> Vector { Vector { x: number(x), y: -number(y), z: 0.0 } }

fn read_points(text: Str) -> List<Vector> {
  text.words().map(pair => {
    (x, some(y)) = pair.cut(',') else panic("a point has two numbers")
    place(x, y)
  })
}

fn read_color(hex: Str) -> Color {
  expect hex.size == 6
  rgb = Int(hex.parse_digits(16) else panic("that isn't a color"))
  Color { red: rgb >> 16, green: (rgb >> 8) & 255, blue: rgb & 255 }
}

const label_pattern =
  `<text x="*" y="*" font-size="*" font-weight="*" fill="*" text-anchor="*">*</text>`

fn read_label(line: Str) -> Label? {
  some([x, y, size, weight, _, anchor, words]) = fields(line, label_pattern) else return none
  width = helvetica.width_of(words, number(size), is_bold: weight != "400")
  left = number(x) - match anchor {
    "start" => 0.0
    "middle" => width / 2.0
    "end" => width
    else => panic("that isn't an anchor")
  }

  Label { at: place(x, y), left, right: left + width, size: number(size), words }
}

const line_pattern = `<polyline points="*" fill="none" stroke="#*" stroke-width="*"/>`
const dashed_pattern = `<polyline points="*" fill="none" stroke="#*" stroke-dasharray="5 5"/>`
const circle_pattern = `<circle cx="*" cy="*" r="*" fill="none" stroke="*"/>`

// Each of these reads from just after its group's opening tag, to the end of the group.
fn read_figure(outline_width: F64, edit lines: Deque<Str>) -> Figure {
  var patches = List<Patch>()
  while lines.pop_front() is some(line) and line != "</g>" {
    some([points, fill]) =
      fields(line, `<polygon points="*" fill="#*"/>`) else panic("a figure has only polygons")
    patches.push(Patch { corners: read_points(points), color: read_color(fill) })
  }

  Figure { patches, outline_width }
}

fn read_row(top: F64, edit lines: Deque<Str>) -> Row {
  var row = Row { top }
  while lines.pop_front() is some(line) and line != "</g>" {
    if fields(line, `<g class="figure" stroke="#1f2933" stroke-width="*">`) is some([width]) {
      row.figures.push(read_figure(number(width), edit lines))
      continue
    }

    row.frame.add("{line}\n")
    if read_label(line) is some(label) {
      row.labels.push(label)
    } else if fields(line, line_pattern) is some([points, color, _]) {
      row.lines.push(Line { points: read_points(points), color: read_color(color) })
    } else if fields(line, dashed_pattern) is some([points, color]) {
      row.dashed_lines.push(Line { points: read_points(points), color: read_color(color) })
    } else {
      some([x, y, radius, _]) = fields(line, circle_pattern) else panic("that isn't part of a row")
      row.circles.push(Circle { center: place(x, y), radius: number(radius) })
    }
  }

  row.figures.sort_by(figure => figure.bounds().left)
  row
}

pub fn read_page(svg: Str) -> Page {
  (opening, some(body)) = svg.cut_text(">\n") else panic("there's no opening tag")
  some([width, height, width_mm, height_mm, _]) = fields(
    opening.words().list().join(" "),
    `<svg xmlns="http://www.w3.org/2000/svg" viewBox="0 0 * *" width="*mm" height="*mm" font-family="*" stroke-linejoin="round" stroke-linecap="round"`,
  ) else panic("that isn't the opening tag")
  expect number(width) == 4.0 * number(width_mm) and number(height) == 4.0 * number(height_mm)
  var lines = Deque<Str>(), labels = List<Label>(), rows = List<Row>()
  for line in body.lines() { lines.push_back(line) }
  expect lines.pop_front() == "<rect width=\"{width}\" height=\"{height}\" fill=\"white\"/>"
  expect lines.pop_back() == "</svg>"
  while lines.pop_front() is some(line) {
    if fields(line, `<g class="question" transform="translate(0 *)">`) is some([top]) {
      rows.push(read_row(number(top), edit lines))
    } else {
      labels.push(read_label(line) else panic("only words are outside the rows"))
    }
  }

  Page { width: number(width), height: number(height), labels, rows }
}
