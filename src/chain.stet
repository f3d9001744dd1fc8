// Grows bent chains of cubes, and moves their arms. A chain lists its cubes from end to end.
import random { Rng }
import ./grid { Cell, Direction }
import ./shape { Shape }

// Fewer cubes make few shapes, and more would be drawn too small.
const fewest_cubes = 9
const most_cubes = 12

// How often a bend leaves the plane of the two arms before it. At even odds, too many chains would
// be flat, and those can't have a mirrored decoy.
const twist_chance = 0.7

spec fn share_a_face(a: Cell, b: Cell) -> Bool {
  (a.x - b.x).abs() + (a.y - b.y).abs() + (a.z - b.z).abs() == 1
}

spec fn touch(a: Cell, b: Cell) -> Bool {
  -1 <= a.x - b.x <= 1 and -1 <= a.y - b.y <= 1 and -1 <= a.z - b.z <= 1
}

spec fn never_touches_itself(cubes: [Cell]) -> Bool {
  every i in 0..cubes.size {
    every j in i + 3..cubes.size { not touch(cubes[i], cubes[j]) }
  }
}

spec fn is_straight(a: Cell, b: Cell, c: Cell) -> Bool {
  b.x - a.x == c.x - b.x and b.y - a.y == c.y - b.y and b.z - a.z == c.z - b.z
}

spec fn is_right_angle(a: Cell, b: Cell, c: Cell) -> Bool {
  (b.x - a.x) * (c.x - b.x) + (b.y - a.y) * (c.y - b.y) + (b.z - a.z) * (c.z - b.z) == 0
}

spec fn is_unbroken(cubes: [Cell]) -> Bool {
  every i in 1..cubes.size { share_a_face(cubes[i - 1], cubes[i]) }
}

spec fn never_doubles_back(cubes: [Cell]) -> Bool {
  every i in 2..cubes.size { cubes[i - 2] != cubes[i] }
}

pub spec fn is_chain(shape: Shape) -> Bool {
  opaque
  9 <= shape.cubes.size <= 12
    and is_unbroken(shape.cubes)
    and never_doubles_back(shape.cubes)
    and never_touches_itself(shape.cubes)
}

// Whether the cubes before `bend` are in line with it, and the next one isn't.
spec fn first_arm_ends_at(cubes: [Cell], bend: Int) -> Bool {
  1 <= bend < cubes.size - 1
    and (every i in 1..bend { is_straight(cubes[i - 1], cubes[i], cubes[i + 1]) })
    and not is_straight(cubes[bend - 1], cubes[bend], cubes[bend + 1])
}

// Whether the first arm has swung about `bend` to point another way, and all else has stayed put.
spec fn swings_about(before: [Cell], after: [Cell], bend: Int) -> Bool {
  after.size == before.size
    and first_arm_ends_at(before, bend)
    and first_arm_ends_at(after, bend)
    and (every i in bend..before.size { after[i] == before[i] })
    and (any i in 0..bend { after[i] != before[i] })
    and share_a_face(after[bend - 1], after[bend])
    and is_right_angle(after[bend - 1], after[bend], after[bend + 1])
    and never_touches_itself(after)
}

spec fn has_first_arm_moved(before: [Cell], after: [Cell]) -> Bool {
  opaque
  any bend in 0..before.size { swings_about(before, after, bend) }
}

// `after` lists its cubes from the end that moved.
pub spec fn has_one_arm_moved(before: Shape, after: Shape) -> Bool {
  has_first_arm_moved(before.cubes, after.cubes)
    or has_first_arm_moved(before.cubes.reversed(), after.cubes)
}

pub fn grow(edit rng: Rng) -> Shape {
  claim is_chain(result)

  loop {
    chain = wander(edit rng)
    if fewest_cubes <= chain.cubes.size <= most_cubes and stays_apart(chain) { return chain }
  }
}

spec fn leads(direction: Direction, from: Cell, to: Cell) -> Bool {
  to.x == from.x + direction.x and to.y == from.y + direction.y and to.z == from.z + direction.z
}

// Makes a chain of four or five arms, which may run into itself.
fn wander(edit rng: Rng) -> Shape {
  claim is_unbroken(result.cubes) and never_doubles_back(result.cubes)

  directions = arm_directions(edit rng, rng.between(4, 5))
  var tip = grid.origin
  var cubes: List<Cell> = [tip]
  for arm, direction in directions {
    invariant cubes.last() == tip and is_unbroken(cubes) and never_doubles_back(cubes)
    invariant if arm == 0 {
      cubes.size == 1
    } else {
      cubes.size >= 2 and leads(directions[arm - 1], cubes[cubes.size - 2], tip)
    }

    // An inner arm needs two steps to keep the arms on either side of it apart.
    is_inner = 0 < arm < directions.size - 1
    for done in 0..rng.between(if is_inner { 2 } else { 1 }, 3) {
      invariant cubes.last() == tip and is_unbroken(cubes) and never_doubles_back(cubes)
      invariant if done > 0 {
        cubes.size >= 2 and leads(direction, cubes[cubes.size - 2], tip)
      } else {
        cubes.size == 1 or (arm > 0 and leads(directions[arm - 1], cubes[cubes.size - 2], tip))
      }

      tip = tip.plus(direction.step())
      cubes.push(tip)
    }
  }

  Shape { cubes }
}

fn arm_directions(edit rng: Rng, count: Int) -> List<Direction> {
  claim every i in 1..result.size { result[i - 1].is_square_to(result[i]) }

  start = grid.rotations[rng.below(grid.rotations.size)]
  var directions: List<Direction> = [start.x_to, start.y_to]
  for arm in 2..count {
    twists = rng.chance(twist_chance)
    bends = directions[arm - 1].bends()
    options = bends.filter(bend => bend.is_square_to(directions[arm - 2]) == twists)
    directions.push(options[rng.below(options.size)])
  }

  directions
}

// Whether no two cubes touch, even at a corner, apart from neighbors and those around a bend.
fn stays_apart(chain: Shape) -> Bool {
  claim result == never_touches_itself(chain.cubes)

  for i, cube in chain.cubes {
    for j in i + 3..chain.cubes.size {
      gap = chain.cubes[j].minus(cube)
      if gap.x.abs() <= 1 and gap.y.abs() <= 1 and gap.z.abs() <= 1 { return false }
    }
  }

  true
}

// The position of the cube at which the first arm meets the second.
pub fn first_bend(chain: Shape) -> Int {
  claim first_arm_ends_at(chain.cubes, result)

  cubes = chain.cubes
  for i in 1..cubes.size - 1 {
    if cubes[i + 1].minus(cubes[i]) != cubes[i].minus(cubes[i - 1]) { return i }
  }

  panic("a chain has a bend")
}

// Every chain that's made by swinging one end arm about its bend, to point another way.
pub fn with_one_arm_moved(chain: Shape) -> List<Shape> {
  claim every moved in result { has_one_arm_moved(chain, moved) }

  with_first_arm_moved(chain) + with_first_arm_moved(Shape { cubes: chain.cubes.reversed() })
}

fn with_first_arm_moved(chain: Shape) -> List<Shape> {
  claim every moved in result { has_first_arm_moved(chain.cubes, moved.cubes) }

  bend = first_bend(chain)
  pivot = chain.cubes[bend]
  second_arm = chain.cubes[bend + 1].minus(pivot)
  var chains = List<Shape>()
  for direction in Direction.all {
    if direction.step().dot(second_arm) != 0 { continue }
    arm = List.filled_by(bend, i => pivot.plus(direction.step().times(bend - i)))
    moved = Shape { cubes: arm + chain.cubes[bend..] }
    if moved != chain and stays_apart(moved) {
      // The new arm runs straight out from the pivot.
      prove every i in 0..=bend {
        moved.cubes[i].x == pivot.x + direction.x * (bend - i)
          and moved.cubes[i].y == pivot.y + direction.y * (bend - i)
          and moved.cubes[i].z == pivot.z + direction.z * (bend - i)
      }

      prove swings_about(chain.cubes, moved.cubes, bend)
      chains.push(moved)
    }
  }

  chains
}
