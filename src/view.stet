// What a viewer sees of a shape in a pose. The projection is parallel, and a cube's edge is 1 long.
import ./grid { Cell, Direction }
import ./polygon { Point, Polygon }
import ./shape { Shape }
import ./space { Pose, Vector }

// How much of each cube has to show, in faces. A sliver would be as bad as nothing.
const least_area = 0.2

// The sheet asks for more than the key's stages do. Arms that cross each other are hard to follow.
const least_clear_area = 0.35
const most_clear_overlap = 1.0

// `cube` is a position in the shape's list of cubes.
pub data Face { cube: Size, normal: Vector, outline: Polygon, visible_area: F64 }

// All that drawing needs, without the shape, which could tell the sheet the answer. It only comes
// from a View, so no picture hides a cube.
pub type Picture { pub readonly faces: List<Face> }

pub type View {
  pub readonly shape: Shape,
  pub readonly pose: Pose,
  // Painted in this order, each face covers what's behind it. Wholly hidden faces are left out.
  pub readonly faces: List<Face>,
}
  claim every cube in 0..@shape.cubes.size { shown_area(@faces, cube) >= 0.2 }

pub fn View.picture(self) -> Picture { Picture { faces: @faces } }

// The claims in this file spell their limits out, so that a slip in a constant can't change them.
spec fn shown_area(faces: [Face], cube: Int) -> F64 {
  last = faces.last() else return 0.0
  before = shown_area(faces[..faces.size - 1], cube)
  if last.cube == cube { before + last.visible_area } else { before }
}

fn area_of_cube(faces: [Face], cube: Int) -> F64 {
  claim identical(result, shown_area(faces, cube))

  var area = 0.0
  for face in faces {
    if face.cube == cube { area += face.visible_area }
  }

  area
}

// Returns none if this pose hides a cube.
pub fn of(shape: Shape, pose: Pose) -> View? {
  claim if result is some(view) { view.shape == shape and identical(view.pose, pose) }

  faces = visible_faces(shape, pose)
  for cube in 0..shape.cubes.size {
    if not (area_of_cube(faces, cube) >= least_area) { return none }
  }

  View { shape, pose, faces }
}

fn visible_faces(shape: Shape, pose: Pose) -> List<Face> {
  // Equal cubes on one grid can only be hidden by those whose centers are nearer, so each cube is
  // compared with the ones that came before it.
  var nearest_first = List.filled_by(shape.cubes.size, cube => cube)
  nearest_first.sort_by(cube => -pose.place(shape.cubes[cube]).z)
  var faces = List<Face>(), covers = List<Polygon>()
  for cube in nearest_first {
    cell = shape.cubes[cube]
    for direction in Direction.all {
      if not is_facing(shape, cell, direction, pose) { continue }
      normal = pose.place(direction.step())
      outline = outline_of(cell, direction, pose)
      visible_area = outline.uncovered_area(covers)
      if visible_area > 1e-9 {
        faces.push(Face { cube, normal, outline, visible_area })
        covers.push(outline)
      }
    }
  }

  faces.reversed()
}

// Whether a cube's face is on the outside of the shape, and looks toward the viewer.
fn is_facing(shape: Shape, cell: Cell, direction: Direction, pose: Pose) -> Bool {
  pose.place(direction.step()).z > 0.0 and not shape.cubes.has(cell.plus(direction.step()))
}

fn outline_of(cell: Cell, facing: Direction, pose: Pose) -> Polygon {
  normal = pose.place(facing.step())
  across = pose.place(facing.bends()[0].step())
  upward = normal.cross(across)
  center = pose.place(cell).plus(normal.times(0.5))
  corners = [(-0.5, -0.5), (0.5, -0.5), (0.5, 0.5), (-0.5, 0.5)].map(((a, b)) => {
    corner = center.plus(across.times(a)).plus(upward.times(b))
    Point { x: corner.x, y: corner.y }
  })

  Polygon { corners }
}

pub spec fn is_fit_for_the_sheet(view: View) -> Bool {
  opaque
  view.pose.x.z.abs() >= 0.3
    and view.pose.y.z.abs() >= 0.3
    and view.pose.z.z.abs() >= 0.3
    and (every cube in 0..view.shape.cubes.size { shown_area(view.faces, cube) >= 0.35 })
    and view.overlap() <= 1.0
    and not view.has_false_joint()
}

// Whether someone could work the shape out from this picture alone, as they must on the sheet.
pub fn View.is_clear(self) -> Bool {
  claim result == is_fit_for_the_sheet(self)

  shows_three_sides(@pose)
    and (every cube in 0..@shape.cubes.size { area_of_cube(@faces, cube) >= least_clear_area })
    and @overlap() <= most_clear_overlap
    and not @has_false_joint()
}

// Whether no side of a cube is seen nearly edge on.
pub fn shows_three_sides(pose: Pose) -> Bool {
  [pose.x, pose.y, pose.z].all(axis => axis.z.abs() >= 0.3)
}

// The area of the outer faces that look toward the viewer, but are behind other cubes.
fn View.overlap(self) -> F64 {
  var facing = 0.0
  for cube in @shape.cubes {
    for direction in Direction.all {
      if is_facing(@shape, cube, direction, @pose) { facing += @pose.place(direction.step()).z }
    }
  }

  facing - @faces.sum(face => face.visible_area)
}

// Whether two cubes at different depths line up so as to look joined, as in a Penrose triangle.
fn View.has_false_joint(self) -> Bool {
  for cube in @shape.cubes {
    for direction in Direction.all {
      neighbor = cube.plus(direction.step())
      for other in @shape.cubes {
        gap = @pose.place(other.minus(neighbor))
        if other != neighbor and gap.x.hypot(gap.y) < 0.2 { return true }
      }
    }
  }

  false
}
