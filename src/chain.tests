import ./samples { walk }

// Each cube shares a face with the next one, and neither a face nor a cell with any other.
fn expect_a_chain(chain: Shape) {
  for i, cube in chain.cubes {
    for j in 0..i {
      gap = cube.minus(chain.cubes[j])
      distance = gap.x.abs() + gap.y.abs() + gap.z.abs()
      expect if j == i - 1 { distance == 1 } else { distance > 1 }
    }
  }
}

fn count_arms(chain: Shape) -> Int {
  var steps = List.filled_by(chain.cubes.size - 1, i => chain.cubes[i + 1].minus(chain.cubes[i]))
  steps.dedup()
  steps.size
}

test "a chain has 9 to 12 cubes in four or five arms" (seed: u64) {
  var rng = random.new(seed)
  chain = grow(edit rng)
  expect_a_chain(chain)
  expect 9 <= chain.cubes.size <= 12
  expect 4 <= count_arms(chain) <= 5
}

test "moving an arm leaves a chain with as many cubes and arms" (seed: u64) {
  var rng = random.new(seed)
  chain = grow(edit rng)
  for moved in with_one_arm_moved(chain) {
    expect_a_chain(moved)
    expect moved.cubes.size == chain.cubes.size and count_arms(moved) == count_arms(chain)

    // The cubes that moved are in one straight line with a cube that didn't.
    arm = moved.cubes.count(cube => not chain.cubes.has(cube))
    expect arm > 0 and count_arms(Shape { cubes: moved.cubes[..arm + 1] }) == 1
    expect moved.cubes[arm..].all(cube => chain.cubes.has(cube))
  }
}

test "each end arm can point three other ways" {
  moved = with_one_arm_moved(walk("RRUUFFR"))
  expected = ["LLUUFFR", "FFUUFFR", "BBUUFFR", "RRUUFFL", "RRUUFFU", "RRUUFFD"]
  expect moved.size == 6
  for steps in expected { expect moved.any(chain => chain.matches(walk(steps))) }
}

test "an arm isn't moved to where it would touch another" {
  moved = with_one_arm_moved(walk("RRUULLF"))
  expect moved.any(chain => chain.matches(walk("RRUULLU")))
  expect not moved.any(chain => chain.matches(walk("RRUULLD")))
}

test "there are hundreds of shapes, and some equal their mirror images" {
  var rng = random.new(1), shapes = List<Shape>()
  for _ in 0..300 {
    chain = grow(edit rng)
    if not shapes.any(seen => seen.matches(chain)) { shapes.push(chain) }
  }

  expect shapes.size > 150
  expect 5 < shapes.count(chain => chain.equals_its_mirror_image()) < shapes.size / 4
}
