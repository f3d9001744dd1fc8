// Directions, turns and poses in the viewer's space, where x points right, y points up and z points
// at the viewer.
import ./grid { Cell, Direction, Rotation }

pub data Vector { x: F64, y: F64, z: F64 }

pub fn Vector.plus(self, other: Vector) -> Vector {
  Vector { x: @x + other.x, y: @y + other.y, z: @z + other.z }
}

pub fn Vector.times(self, factor: F64) -> Vector {
  Vector { x: @x * factor, y: @y * factor, z: @z * factor }
}

pub fn Vector.dot(self, other: Vector) -> F64 { @x * other.x + @y * other.y + @z * other.z }

pub fn Vector.cross(self, other: Vector) -> Vector {
  Vector {
    x: @y * other.z - @z * other.y,
    y: @z * other.x - @x * other.z,
    z: @x * other.y - @y * other.x,
  }
}

// The vector from this point to the other.
pub fn Vector.to(self, other: Vector) -> Vector { other.plus(@times(-1.0)) }

pub fn Vector.length(self) -> F64 { @dot(self).sqrt() }

pub fn Vector.unit(self) -> Vector { @times(1.0 / @length()) }

fn Vector.reflected(self) -> Vector { Vector { ..self, x: -@x } }

// The axis has length 1. The turn is counterclockwise, seen from the axis's tip.
pub data Turn { axis: Vector, degrees: F64 }

pub fn Turn.apply(self, vector: Vector) -> Vector {
  angle = @degrees.to_radians()
  along = @axis.times(@axis.dot(vector) * (1.0 - angle.cos()))
  vector.times(angle.cos()).plus(@axis.cross(vector).times(angle.sin())).plus(along)
}

// Where a shape's own three axes point. Every pose is some turn of `face_on`, so it never mirrors
// the shape.
pub type Pose { pub readonly x: Vector, pub readonly y: Vector, pub readonly z: Vector }

pub const face_on = Pose {
  x: Vector { x: 1.0, y: 0.0, z: 0.0 },
  y: Vector { x: 0.0, y: 1.0, z: 0.0 },
  z: Vector { x: 0.0, y: 0.0, z: 1.0 },
}

// Turned about the vertical by `yaw` degrees, and seen from `pitch` degrees above.
pub fn upright(yaw: F64, pitch: F64) -> Pose {
  spun = face_on.turned(Turn { axis: face_on.y, degrees: yaw })
  spun.turned(Turn { axis: face_on.x, degrees: pitch })
}

pub fn Pose.place(self, cell: Cell) -> Vector {
  @x.times(F64(cell.x)).plus(@y.times(F64(cell.y))).plus(@z.times(F64(cell.z)))
}

// Which of the shape's own sides faces most nearly up.
pub fn Pose.top_side(self) -> Direction {
  Direction.all.max_by(side => @place(side.step()).y) else panic("there are six sides")
}

pub fn Pose.turned(self, turn: Turn) -> Pose {
  Pose { x: turn.apply(@x), y: turn.apply(@y), z: turn.apply(@z) }
}

// The pose that rotates a shape on its grid first, and then places it as this one does.
pub fn Pose.after(self, rotation: Rotation) -> Pose {
  x = @place(rotation.x_to.step())
  y = @place(rotation.y_to.step())
  Pose { x, y, z: x.cross(y) }
}

// The pose in which a shape's mirror image looks like this pose's picture, reflected left to right.
// It reflects both the shape's x and the viewer's, and two reflections make a turn.
pub fn Pose.mirrored(self) -> Pose {
  Pose { x: @x.reflected().times(-1.0), y: @y.reflected(), z: @z.reflected() }
}

// The size of the one turn that takes this pose to the other, from 0 to 180.
pub fn Pose.degrees_to(self, other: Pose) -> F64 {
  cosine = (@x.dot(other.x) + @y.dot(other.y) + @z.dot(other.z) - 1.0) / 2.0

  // Rounding can take the cosine just outside its range.
  cosine.clamp(-1.0, 1.0).acos().to_degrees()
}

// What's left of that turn for someone who may turn the paper first. It's the angle between the two
// lines of sight, as the shape has them.
pub fn Pose.tilt_to(self, other: Pose) -> F64 {
  cosine = @x.z * other.x.z + @y.z * other.y.z + @z.z * other.z.z
  cosine.clamp(-1.0, 1.0).acos().to_degrees()
}
