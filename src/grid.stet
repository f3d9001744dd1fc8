// The grid that cubes sit on, and the 24 rotations that take it onto itself.

pub data Cell { x: Int, y: Int, z: Int }

pub const origin = Cell { x: 0, y: 0, z: 0 }

pub fn Cell.plus(self, other: Cell) -> Cell {
  Cell { x: @x + other.x, y: @y + other.y, z: @z + other.z }
}

pub fn Cell.minus(self, other: Cell) -> Cell {
  Cell { x: @x - other.x, y: @y - other.y, z: @z - other.z }
}

pub fn Cell.times(self, factor: Int) -> Cell {
  Cell { x: @x * factor, y: @y * factor, z: @z * factor }
}

pub fn Cell.dot(self, other: Cell) -> Int { @x * other.x + @y * other.y + @z * other.z }

pub fn Cell.cross(self, other: Cell) -> Cell {
  Cell {
    x: @y * other.z - @z * other.y,
    y: @z * other.x - @x * other.z,
    z: @x * other.y - @y * other.x,
  }
}

pub table Direction | x: Int | y: Int | z: Int {
  right             | 1      | 0      | 0
  left              | -1     | 0      | 0
  up                | 0      | 1      | 0
  down              | 0      | -1     | 0
  front             | 0      | 0      | 1
  back              | 0      | 0      | -1
}

pub fn Direction.step(self) -> Cell { Cell { x: @x, y: @y, z: @z } }

pub fn Direction.is_square_to(self, other: Direction) -> Bool { @step().dot(other.step()) == 0 }

// The four directions that are at a right angle to this one.
pub fn Direction.bends(self) -> List<Direction> {
  Direction.all.filter(other => @is_square_to(other))
}

// A rotation is given by where it takes the x and y axes. The z axis follows by the right-hand
// rule, so a reflection can't be written.
pub data Rotation { x_to: Direction, y_to: Direction } where x_to.is_square_to(y_to)

pub const no_rotation = Rotation { x_to: :right, y_to: :up }

pub fn Rotation.apply(self, cell: Cell) -> Cell {
  x_axis = @x_to.step()
  y_axis = @y_to.step()
  z_axis = x_axis.cross(y_axis)
  Cell {
    x: cell.x * x_axis.x + cell.y * y_axis.x + cell.z * z_axis.x,
    y: cell.x * x_axis.y + cell.y * y_axis.y + cell.z * z_axis.y,
    z: cell.x * x_axis.z + cell.y * y_axis.z + cell.z * z_axis.z,
  }
}

pub const rotations: List<Rotation> =
  Direction.all.flat_map(x_to => x_to.bends().map(y_to => Rotation { x_to, y_to }))

// A search of `rotations` misses none.
pub proof fn every_rotation_is_listed(rotation: Rotation) {
  claim rotations.size == 24 and rotations.has(rotation)
}
