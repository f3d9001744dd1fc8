// Grows bent chains of cubes, and moves their arms. A chain lists its cubes from end to end.
import random { Rng }
import ./grid { Cell, Direction }
import ./shape { Shape }

// Fewer cubes make few shapes, and more would be drawn too small.
const fewest_cubes = 9
const most_cubes = 12

// How often a bend leaves the plane of the two arms before it. At even odds, too many chains would
// be flat, and those can't have a mirrored decoy.
const twist_chance = 0.7

pub fn grow(edit rng: Rng) -> Shape {
  loop {
    chain = wander(edit rng)
    if fewest_cubes <= chain.cubes.size <= most_cubes and stays_apart(chain) { return chain }
  }
}

// Makes a chain of four or five arms, which may run into itself.
fn wander(edit rng: Rng) -> Shape {
  directions = arm_directions(edit rng, rng.between(4, 5))
  var tip = grid.origin
  var cubes: List<Cell> = [tip]
  for arm, direction in directions {
    // An inner arm needs two steps to keep the arms on either side of it apart.
    is_inner = 0 < arm < directions.size - 1
    for _ in 0..rng.between(if is_inner { 2 } else { 1 }, 3) {
      tip = tip.plus(direction.step())
      cubes.push(tip)
    }
  }

  Shape { cubes }
}

fn arm_directions(edit rng: Rng, count: Int) -> List<Direction> {
  start = grid.rotations[rng.below(grid.rotations.size)]
  var directions: List<Direction> = [start.x_to, start.y_to]
  for arm in 2..count {
    twists = rng.chance(twist_chance)
    bends = directions[arm - 1].bends()
    options = bends.filter(bend => bend.is_square_to(directions[arm - 2]) == twists)
    directions.push(options[rng.below(options.size)])
  }

  directions
}

// Whether no two cubes touch, even at a corner, apart from neighbors and those around a bend.
fn stays_apart(chain: Shape) -> Bool {
  for i, cube in chain.cubes {
    for j in i + 3..chain.cubes.size {
      gap = chain.cubes[j].minus(cube)
      if gap.x.abs() <= 1 and gap.y.abs() <= 1 and gap.z.abs() <= 1 { return false }
    }
  }

  true
}

// The position of the cube at which the first arm meets the second.
pub fn first_bend(chain: Shape) -> Int {
  cubes = chain.cubes
  for i in 1..cubes.size - 1 {
    if cubes[i + 1].minus(cubes[i]) != cubes[i].minus(cubes[i - 1]) { return i }
  }

  panic("a chain has a bend")
}

// Every chain that's made by swinging one end arm about its bend, to point another way.
pub fn with_one_arm_moved(chain: Shape) -> List<Shape> {
  with_first_arm_moved(chain) + with_first_arm_moved(Shape { cubes: chain.cubes.reversed() })
}

fn with_first_arm_moved(chain: Shape) -> List<Shape> {
  bend = first_bend(chain)
  pivot = chain.cubes[bend]
  second_arm = chain.cubes[bend + 1].minus(pivot)
  var chains = List<Shape>()
  for direction in Direction.all {
    if direction.step().dot(second_arm) != 0 { continue }
    arm = List.filled_by(bend, i => pivot.plus(direction.step().times(bend - i)))
    moved = Shape { cubes: arm + chain.cubes[bend..] }
    if moved != chain and stays_apart(moved) { chains.push(moved) }
  }

  chains
}
