// Shapes for the tests to share.
import ./grid { Cell }
import ./shape { Shape }

// Builds a chain from its steps: Right, Left, Up, Down, Front and Back.
pub fn walk(steps: Str) -> Shape {
  var at = grid.origin
  var cubes: List<Cell> = [at]
  for letter in steps.bytes {
    match letter {
      'R' => at.x += 1
      'L' => at.x -= 1
      'U' => at.y += 1
      'D' => at.y -= 1
      'F' => at.z += 1
      'B' => at.z -= 1
      else => panic("that isn't a step")
    }

    cubes.push(at)
  }

  Shape { cubes }
}
