import random
import ./chain
import ./samples { walk }
import ./space { Turn }

// Looks along the diagonal of a cube, from the right, the top and the front.
const isometric = space.upright(-45.0, 35.264)

fn tumbled(edit rng: random.Rng) -> Pose {
  axis = Vector { x: rng.normal(), y: rng.normal(), z: rng.normal() }.unit()
  space.face_on.turned(Turn { axis, degrees: 360.0 * rng.float() })
}

// A slow model, which follows one line of sight into the shape. Returns the first cube that the
// line meets, and the direction of the face that it enters by.
fn trace_ray(shape: Shape, pose: Pose, point: Point) -> (Int, Vector)? {
  var nearest = -100.0
  var hit: (Int, Vector)? = none
  for index, cube in shape.cubes {
    var enters = 100.0, leaves = -100.0, normal = pose.x
    for (axis, center) in [(pose.x, cube.x), (pose.y, cube.y), (pose.z, cube.z)] {
      middle = (F64(center) - axis.x * point.x - axis.y * point.y) / axis.z
      half = 0.5 / axis.z.abs()
      leaves = max(leaves, middle - half)
      if middle + half < enters {
        enters = middle + half
        normal = axis.times(if axis.z > 0.0 { 1.0 } else { -1.0 })
      }
    }

    if enters > leaves and enters > nearest {
      nearest = enters
      hit = (index, normal)
    }
  }

  hit
}

fn Face.covers(self, point: Point) -> Bool {
  every i in 0..4 {
    from = @outline.corners[i]
    to = @outline.corners[(i + 1) % 4]
    (to.x - from.x) * (point.y - from.y) > (to.y - from.y) * (point.x - from.x)
  }
}

test "the face that's painted last at a point is the one that a ray meets first" (seed: u64) {
  var rng = random.new(seed)
  shape = chain.grow(edit rng)
  pose = tumbled(edit rng)
  faces = visible_faces(shape, pose)
  for _ in 0..200 {
    near = pose.place(shape.cubes[rng.below(shape.cubes.size)])
    point = Point { x: near.x + 0.5 * rng.normal(), y: near.y + 0.5 * rng.normal() }
    painted = faces.last_where(face => face.covers(point))
    expect painted.map(face => (Int(face.cube), face.normal)) == trace_ray(shape, pose, point)
  }
}

test "a cube's visible area is what a grid of rays finds" {
  var rng = random.new(each(0..12))
  shape = chain.grow(edit rng)
  pose = tumbled(edit rng)
  faces = visible_faces(shape, pose)
  for index, cube in shape.cubes {
    center = pose.place(cube)
    var hits = 0
    for i in -30..30 {
      for j in -30..30 {
        point = Point { x: center.x + F64(i) * 0.03, y: center.y + F64(j) * 0.03 }
        if trace_ray(shape, pose, point) is some((hit, _)) and hit == index { hits += 1 }
      }
    }

    expect (F64(hits) * 0.03 * 0.03 - area_of_cube(faces, index)).abs() < 0.03
  }
}

test "a cube shows three faces, and two cubes hide the one between them" {
  expect of(walk(""), isometric)?.faces.size == 3
  expect of(walk("R"), isometric)?.faces.size == 5
}

test "a view that hides a cube is rejected" {
  expect of(walk("RRUU"), space.face_on) is not none
  expect of(walk("RRUUF"), space.face_on) is none
  expect of(walk("RRUUFF"), isometric) is none  // The last cube is right in front of the first.
}

test "a view isn't clear if it's face on, or if two ends only seem to meet" {
  expect of(walk("RRUU"), space.upright(-30.0, 25.0))?.is_clear() == true
  expect of(walk("RRUU"), isometric)?.is_clear() == false  // A bend's two sides line up.
  expect of(walk("RRUU"), space.face_on)?.is_clear() == false
  expect of(walk("RRRUUUFF"), isometric)?.has_false_joint() == true
  expect of(walk("RRRUUUFF"), space.upright(20.0, 15.0))?.has_false_joint() == false
}

test "the overlap is the area that other cubes cover" {
  expect (of(walk("RR"), isometric) else panic("every cube shows")).overlap().abs() < 1e-9

  // From above, the top arm hides a strip of the cube that's under the bend.
  overhang = of(walk("UUF"), space.upright(0.0, 30.0)) else panic("every cube shows")
  expect (overhang.overlap() - 0.5).abs() < 1e-9
}
