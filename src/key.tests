import server/scenarios
import ./examinee { Chain, read_chain, read_scale }
import ./inspector { Inspection, inspect }
import ./main { output_of, printed_page, with_tool }
import ./printer { key_of }
import ./printout { Line, Row }
import ./solver { check_question }
import ./space { Turn, Vector }

test "a key shows five stages of each turn" with scenarios {
  with_tool(() => {
    drawn = output_of("key --seed 7")
    expect drawn.count(`class="figure"`) == 25 and drawn.count(">Answer ") == 5
    expect drawn.contains("turned sheet --seed 7 --questions 5<")
  })
}

// Solves each question on the sheet, and compares that with the key.
fn check_quiz(options: Str, count: Int) {
  with_tool(() => {
    pages = ["sheet", "key"].map(command => printed_page("{command} -n {count} {options}"))
    (asked, answered) = (pages[0].rows, pages[1].rows)
    expect asked.size == count and answered.size == count
    for i in 0..count {
      expect asked[i].says("{i + 1}") and answered[i].says("{i + 1}")
      check_question(asked[i], answered[i])
    }
  })
}

test "someone who sees only the pictures agrees with the key" (seed: u64) with scenarios {
  set_time_limit(120s)
  check_quiz("--seed {seed}", 3)
}

test "a full page's pictures agree with its key" with scenarios { check_quiz("--seed 28", 5) }

test "a long quiz's pictures agree with its key, even where a shape equals its mirror image"
    with scenarios {
  set_time_limit(120s)
  long = Quiz { seed: 1, count: 30, grade: none }
  expect any number in 1..=30 {
    long.question(number).reference.shape.equals_its_mirror_image()
  }

  check_quiz("--seed 1", 30)
}

test "with --grade, every question has that grade, and its pictures agree with the key"
    with scenarios {
  (name, title) = each(("easy", "Easy"), ("medium", "Medium"), ("hard", "Hard"))
  check_quiz("--seed 2 --grade {name}", 3)
  with_tool(() => {
    expect printed_page("sheet -s 2 -n 3 -g {name}").rows.all(row => row.says(title))
    expect output_of("key -s 2 -n 3 -g {name}")
      .contains("turned sheet --seed 2 --questions 3 --grade {name}<")
  })
}

fn Line.is_pale(self) -> Bool { @color.green > 128 }

// Reads a turn from the dial alone. Returns the axis that it's counterclockwise about.
fn read_axis(row: Row) -> Vector {
  dial = row.lines.filter(line => line.points.all(point => point.x < row.figures[0].bounds().left))
  [near_rod, far_rod] = dial
      .filter(line => line.color.hue() != :red)
      .sorted_by(line => line.is_pale())
    else panic("the rod has two halves")
  [head] = dial.filter(line => line.points.size == 3) else panic("the arrow has one head")
  ring = dial.filter(line => line.color.hue() == :red and line.points.size == 2)
  center = near_rod.points[0]
  expect far_rod.is_pale() and not near_rod.is_pale()
  expect far_rod.points[1].to(center).to(center.to(near_rod.points[1])).length() < 0.05

  // The more the rod points at the viewer, the rounder its ring looks.
  along = center.to(near_rod.points[1]).unit()
  across = Vector { x: along.y, y: -along.x, z: 0.0 }
  spokes = ring.flat_map(piece => piece.points.map(point => center.to(point)))
  radius = spokes.map(spoke => spoke.dot(across).abs()).max_by(reach => reach) else panic("no ring")
  tilt = (spokes.map(spoke => spoke.dot(along).abs()).max_by(reach => reach) else 0.0) / radius
  for spoke in spokes {
    expect (spoke.dot(along).hypot(spoke.dot(across) * tilt) - radius * tilt).abs() < 0.05
  }

  // The ring's near side is on the far end's side of the center, and isn't pale.
  for piece in ring {
    height = center.to(piece.points[0]).dot(along) + center.to(piece.points[1]).dot(along)
    expect if piece.is_pale() { height > -0.05 } else { height < 0.05 }
  }

  // The head is at the end of the near side, and points away from it.
  tip = head.points[1]
  heading = head.points[0].to(tip).plus(head.points[2].to(tip)).unit()
  expect ring.any(
    piece => not piece.is_pale()
      and piece.points.has(tip)
      and piece.points.any(point => point.to(tip).dot(heading) > 1.0)
  )

  near_end = Vector { ..along.times((1.0 - tilt * tilt).sqrt()), z: tilt }
  near_end.times(if heading.dot(across) > 0.0 { 1.0 } else { -1.0 })
}

// The degrees that are printed under each stage.
fn read_degrees(row: Row) -> List<F64> {
  captions = row.figures.map(figure => row.caption(figure))
  expect captions.size == 5 and captions[0] == "Start"
  [0.0] + captions[1..].map(caption => printout.number(caption.cut_text("°").0))
}

// Turns the first stage as the dial and each caption say, and compares that with what's drawn.
fn inspect_stages(row: Row) -> List<Inspection> {
  start = read_chain(row.figures[0])
  scale = read_scale(row.figures[0])
  axis = read_axis(row)
  degrees = read_degrees(row)
  List.filled_by(5, i => {
    expect degrees[i] == degrees[4] * F64(i) / 4.0
    turn = Turn { axis, degrees: degrees[i] }
    inspect(row.figures[i], Chain { steps: start.steps.map(step => turn.apply(step)) }, scale)
  })
}

// The cubes of each end arm, without the one at its bend.
fn end_arms(chain: Chain) -> List<Set<Int>> {
  [first, last] =
    chain.from_each_end().map(walked => walked.first_bend()) else panic("there are two ends")
  [Set.of(List.filled_by(first, i => i)), Set.of(List.filled_by(last, i => chain.steps.size - i))]
}

fn check_row(row: Row) {
  chain = read_chain(row.figures[0])
  stages = inspect_stages(row)
  red = Set.of(stages[0].sightings.filter(seen => seen.color.hue() == :red).map(seen => seen.cube))
  expect end_arms(chain).has(red)
  for i, stage in stages {
    body: printout.Hue = if i == 4 { :blue } else { :amber }
    for seen in stage.sightings {
      expect seen.color.hue() == if red.has(seen.cube) { :red } else { body }
    }

    // The limit is a fifth of a face, less what the SVG's rounding can take off it.
    for cube in 0..=chain.steps.size { expect stage.area_of(cube) > 0.195 }
  }
}

test "the stages follow the arrow and the captions, with one end arm red and no cube hidden" (
  seed: u64,
) {
  set_time_limit(120s)
  for row in key_of(Quiz { seed, count: 3, grade: none }).rows { check_row(row) }
}

// These seeds are ordinary samples. It's the test of the longest chain that limits the outlines.
test "some of each cube's color shows between the outlines, in every stage" {
  seed: u64 = each(6846, 7283, 13125)
  for row in key_of(Quiz { seed, count: 3, grade: none }).rows { check_row(row) }
}

// For each of these keys, the search meets a view with only a sliver of a cube, and must reject it.
test "every stage shows at least a fifth of a face of each cube" {
  (seed, count) = each((10936, 5), (6846, 3), (159, 3))
  for row in key_of(Quiz { seed: u64(seed), count: u32(count), grade: none }).rows {
    check_row(row)
  }
}

test "even on the longest chain, outlines can't fill two strips that make a tenth of a face" {
  // Twelve cubes reach farthest in five arms that go 3, 2, 2, 2 and 2 steps along a staircase.
  diagonal = Vector { x: 8.0, y: 5.0, z: 1.0 }.length()
  scale = min(column(0).width, column(0).height) / diagonal
  expect outline_width / scale <= 0.04
}

test "the key's pictures are limited by the page's width, and not by its height" {
  expect column(0).height >= column(0).width
}
