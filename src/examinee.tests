// Someone who sits the test, and sees only the SVG. They rebuild each shape from its polygons, and
// compare shapes by walking along them. Of the program's code, they use only vector arithmetic.
import ./printout { Figure }
import ./space { Vector }

// The steps from each cube of a chain to the next, in the viewer's space.
pub data Chain { steps: List<Vector> }

// A step, in terms of the first two arms of its chain and their cross product.
type Move = (F64, F64, F64)

fn is_near(a: Vector, b: Vector) -> Bool { (a.x - b.x).hypot(a.y - b.y) < 0.1 }

fn has_corner(face: [Vector], point: Vector) -> Bool { face.any(corner => is_near(corner, point)) }

// The three edges that lead away from a cube's nearest corner. The nearest cube is painted last,
// and shows all three of its faces.
fn read_edges(faces: [List<Vector>]) -> List<Vector> {
  nearest = faces.last_items(3)
  shared = nearest[0].first_where(corner => nearest.all(face => has_corner(face, corner)))
    else panic("the last three faces meet")
  var edges = List<Vector>()
  for face in nearest {
    at = face.find_where(corner => is_near(corner, shared)) else panic("it's shared")
    edges.push(shared.to(face[(at + 1) % 4]))
  }

  // All three are really the same length and square to each other, which gives their depths.
  length = (edges.sum(edge => edge.dot(edge)) / 2.0).sqrt()
  List.filled_by(3, i => {
    opposite_face = edges[(i + 1) % 3].cross(edges[(i + 2) % 3])
    Vector { ..edges[i], z: -opposite_face.z.abs() / length }
  })
}

// The length of a cube's edge on the page.
pub fn read_scale(figure: Figure) -> F64 {
  read_edges(figure.patches.map(patch => patch.corners)).sum(edge => edge.length()) / 3.0
}

// Each cube is known by its nearest corner, from which two of `edges` run along each of its faces.
fn read_cubes(faces: [List<Vector>], edges: [Vector]) -> List<Vector> {
  var cubes = List<Vector>()
  for face in faces {
    cube = face.first_where(corner => edges.count(edge => has_corner(face, corner.plus(edge))) == 2)
      else panic("every face belongs to a cube")
    if not has_corner(cubes, cube) { cubes.push(cube) }
  }

  cubes
}

pub fn read_chain(figure: Figure) -> Chain {
  faces = figure.patches.map(patch => patch.corners)
  edges = read_edges(faces)
  ways = edges + edges.map(edge => edge.times(-1.0))
  var cubes = read_cubes(faces, edges)
  var at = cubes.first_where(cube => ways.count(way => has_corner(cubes, cube.plus(way))) == 1)
    else panic("a chain has an end")
  var steps = List<Vector>()
  loop {
    cubes.retain(cube => not is_near(cube, at))
    if cubes.is_empty() { return Chain { steps } }
    [step] = ways.filter(way => has_corner(cubes, at.plus(way))) else panic("there's one way on")
    steps.push(step.unit())
    at = cubes.first_where(cube => is_near(cube, at.plus(step))) else panic("it was just found")
  }
}

// The centers of its cubes.
pub fn Chain.cubes(self) -> List<Vector> {
  var cubes: List<Vector> = [Vector { x: 0.0, y: 0.0, z: 0.0 }]
  for i, step in @steps { cubes.push(cubes[i].plus(step)) }
  cubes
}

pub fn Chain.from_each_end(self) -> List<Chain> {
  [self, Chain { steps: @steps.reversed().map(step => step.times(-1.0)) }]
}

pub fn Chain.first_bend(self) -> Int {
  @steps.find_where(step => step.dot(@steps[0]) < 0.5) else panic("a chain has a bend")
}

fn Chain.without_first_arm(self) -> Chain { Chain { steps: @steps[@first_bend()..] } }

pub fn Chain.frame(self) -> List<Vector> {
  second = @without_first_arm().steps[0]
  [@steps[0], second, @steps[0].cross(second)]
}

// Directions for walking along the chain, which don't depend on how it's turned.
pub fn Chain.moves(self) -> List<Move> {
  frame = @frame()
  @steps.map(
    step => (step.dot(frame[0]).round(), step.dot(frame[1]).round(), step.dot(frame[2]).round())
  )
}

// The ways to walk the other chain by this one's directions. A symmetric chain has two.
fn Chain.walks_along(self, other: Chain) -> List<Chain> {
  other.from_each_end().filter(walked => walked.moves() == @moves())
}

// The smallest turn that takes this chain to the other, in degrees, if there is one.
pub fn Chain.turn_to(self, other: Chain) -> F64? {
  @walks_along(other)
    .map(walked => {
      trace = [0, 1, 2].sum(i => @frame()[i].dot(walked.frame()[i]))
      var axis = Vector { x: 0.0, y: 0.0, z: 0.0 }
      for i in 0..3 { axis = axis.plus(@frame()[i].cross(walked.frame()[i])) }
      axis.dot(axis).sqrt().atan2(trace - 1.0).to_degrees()
    })
    .min_by(degrees => degrees)
}

// The same, for someone who may turn the paper first. It's 0 if that alone makes the two match.
pub fn Chain.tilt_to(self, other: Chain) -> F64? {
  @walks_along(other)
    .map(walked => {
      mine = @toward_viewer()
      theirs = walked.toward_viewer()
      mine.cross(theirs).length().atan2(mine.dot(theirs)).to_degrees()
    })
    .min_by(degrees => degrees)
}

// The line of sight, in terms of the chain's own frame.
fn Chain.toward_viewer(self) -> Vector {
  frame = @frame()
  Vector { x: frame[0].z, y: frame[1].z, z: frame[2].z }
}

// Whether the two can be matched up so that the same side is on top. Both have to be upright.
pub fn Chain.has_the_same_side_up_as(self, other: Chain) -> Bool {
  @walks_along(other).any(walked => walked.upward().dot(@upward()) > 0.5)
}

// Which way is up, in terms of the chain's own frame. Only an upright edge has no slant at all.
fn Chain.upward(self) -> Vector {
  [x, y, z] = @frame().map(axis => if axis.x.abs() < 0.005 { axis.y.round() } else { 0.0 })
    else panic("a frame has three axes")
  expect x.abs() + y.abs() + z.abs() == 1.0
  Vector { x, y, z }
}

pub fn Chain.in_a_mirror(self) -> Chain {
  Chain { steps: @steps.map(step => Vector { ..step, x: -step.x }) }
}

pub fn Chain.is_same_but_for_an_end_arm(self, other: Chain) -> Bool {
  @steps.size == other.steps.size
    and @from_each_end().any(
      mine => other.from_each_end()
        .any(theirs => mine.without_first_arm().moves() == theirs.without_first_arm().moves())
    )
}

// Whether two pictures show one shape in one pose, give or take the SVG's rounding.
pub fn stands_like(figure: Figure, other: Figure) -> Bool {
  (read_chain(figure).turn_to(read_chain(other)) else 180.0) < 0.5
}
