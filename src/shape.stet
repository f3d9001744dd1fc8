// Shapes made of cubes, their mirror images, and when two of them are the same.
import ./grid { Cell, Rotation }

pub data Shape { cubes: List<Cell> } where cubes.size > 0

// A slide along the grid, for proofs.
pub spec data Slide { x: Int, y: Int, z: Int }

pub spec fn lands_on(from: Cell, to: Cell, rotation: Rotation, slide: Slide) -> Bool {
  u = rotation.x_to
  v = rotation.y_to
  to.x == from.x * u.x + from.y * v.x + from.z * (u.y * v.z - u.z * v.y) + slide.x
    and to.y == from.x * u.y + from.y * v.y + from.z * (u.z * v.x - u.x * v.z) + slide.y
    and to.z == from.x * u.z + from.y * v.z + from.z * (u.x * v.y - u.y * v.x) + slide.z
}

// Whether `a`, turned and then slid, fills just the cells that `b` does.
pub spec fn fits(a: Shape, b: Shape, rotation: Rotation, slide: Slide) -> Bool {
  (every from in a.cubes {
    any to in b.cubes { lands_on(from, to, rotation, slide) }
  })
    and (every to in b.cubes {
      any from in a.cubes { lands_on(from, to, rotation, slide) }
    })
}

pub spec fn is_same_shape(a: Shape, b: Shape) -> Bool {
  opaque
  any rotation: Rotation {
    any slide: Slide { fits(a, b, rotation, slide) }
  }
}

pub proof fn is_same_as_itself(shape: Shape) {
  claim is_same_shape(shape, shape)

  prove every cube in shape.cubes {
    lands_on(cube, cube, grid.no_rotation, Slide { x: 0, y: 0, z: 0 })
  }

  prove fits(shape, shape, grid.no_rotation, Slide { x: 0, y: 0, z: 0 })
}

fn Shape.fits_when_moved(self, other: Shape, rotation: Rotation, offset: Cell) -> Bool {
  claim result == fits(self, other, rotation, Slide { x: offset.x, y: offset.y, z: offset.z })

  moved = @cubes.map(cube => rotation.apply(cube).plus(offset))
  moved.all(cube => other.cubes.has(cube)) and other.cubes.all(cube => moved.has(cube))
}

// Whether this rotation, and then some slide, takes this shape onto the other.
pub fn Shape.turns_into(self, other: Shape, rotation: Rotation) -> Bool {
  claim result == any slide: Slide { fits(self, other, rotation, slide) }

  // The first cube has to land on one of the other's, which leaves only a few slides to try.
  first = rotation.apply(@cubes[0])
  for target in other.cubes {
    if @fits_when_moved(other, rotation, target.minus(first)) { return true }
  }

  false
}

pub fn Shape.matches(self, other: Shape) -> Bool {
  claim result == is_same_shape(self, other)

  // No match is missed, since the list has every rotation.
  prove every rotation: Rotation { grid.rotations.has(rotation) } by {
    grid.every_rotation_is_listed(rotation)
  }

  grid.rotations.any(rotation => @turns_into(other, rotation))
}

// The rotations that leave this shape as it is. Not turning at all is one of them.
pub fn Shape.symmetries(self) -> List<Rotation> {
  claim every rotation: Rotation { result.has(rotation) == @turns_into(self, rotation) }

  grid.rotations.filter(rotation => @turns_into(self, rotation))
}

pub fn Shape.mirrored(self) -> Shape {
  claim result.cubes.size == @cubes.size
  claim every i, cube in @cubes {
    result.cubes[i].x == -cube.x and result.cubes[i].y == cube.y and result.cubes[i].z == cube.z
  }

  Shape { cubes: @cubes.map(cube => Cell { ..cube, x: -cube.x }) }
}

pub fn Shape.equals_its_mirror_image(self) -> Bool { @matches(@mirrored()) }
