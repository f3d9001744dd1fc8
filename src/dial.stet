// Draws a turn's axis as a rod, with an arrow that circles it in the direction of the turn.
import markup
import ./space { Turn, Vector }
import ./svg

const rod_length = 36.0  // This is from the center to each end.
const ring_radius = 22.0
const arrow_color = "#c8402f"

// The arrow goes most of the way around, in pieces of 10 degrees.
const piece_count = 30

pub fn draw(axis: Vector, x: F64, y: F64) -> Html {
  near_end = axis.times(if axis.z >= 0.0 { rod_length } else { -rod_length })
  center = svg.point(x, y)

  // These are painted from back to front, and the far parts are paler.
  var far_arc = List<Html>(), near_arc = List<Html>()
  ring = arrow_path(axis)
  for i in 0..piece_count {
    ends = [on_page(ring[i], x, y), on_page(ring[i + 1], x, y)]
    if ring[i].z + ring[i + 1].z < 0.0 {
      far_arc.push(svg.line(ends, "#e8b0a8", 2.0))
    } else {
      near_arc.push(svg.line(ends, arrow_color, 2.0))
    }
  }

  far_rod = svg.line([center, on_page(near_end.times(-1.0), x, y)], "#a7b0ba", 2.0)
  near_rod = svg.line([center, on_page(near_end, x, y)], svg.ink, 3.0)
  head = arrowhead(ring[piece_count - 1], ring[piece_count]).map(corner => on_page(corner, x, y))
  "{far_rod}{far_arc}{near_rod}{near_arc}{svg.line(head, arrow_color, 2.0)}"
}

fn on_page(point: Vector, x: F64, y: F64) -> Text { svg.point(x + point.x, y - point.y) }

// The path ends where the ring is nearest to the viewer, so the arrow's head is never edge on.
fn arrow_path(axis: Vector) -> List<Vector> {
  is_end_on = axis.z.abs() > 0.999
  toward = if is_end_on { space.face_on.y } else { space.face_on.z }
  tip = axis.cross(toward).cross(axis).unit().times(ring_radius)
  List.filled_by(
    piece_count + 1,
    i => Turn { axis, degrees: 10.0 * F64(i - piece_count) }.apply(tip),
  )
}

fn arrowhead(from: Vector, tip: Vector) -> List<Vector> {
  back = Vector { ..tip.to(from), z: 0.0 }.unit().times(7.0)
  [
    tip.plus(Turn { axis: space.face_on.z, degrees: 35.0 }.apply(back)),
    tip,
    tip.plus(Turn { axis: space.face_on.z, degrees: -35.0 }.apply(back)),
  ]
}

test "about an axis that points up, the near side of the arrow goes right" {
  path = arrow_path(space.face_on.y)
  expect path[piece_count].z > 0.0 and path[piece_count].x > path[piece_count - 1].x
}

test "any axis can be drawn, even end on" {
  axis = Vector { x: each(-1.0, 0.0, 0.01), y: each(0.0, 1.0), z: each(-1.0, 0.001, 1.0) }.unit()
  expect not draw(axis, 0.0, 0.0).text().lower_ascii().contains("nan")
}
