import random
import ./chain
import ./grade { Grade }
import ./grid { Cell, Direction }
import ./question

fn expect_a_plain_difference(compared: Comparison, kind: Kind) {
  (first, second) = (compared.reference, compared.decoy)
  expect second.pose.x.cross(second.pose.y).to(second.pose.z).length() < 1e-9
  var unmatched = 0
  for cube in first.shape.cubes {
    at = first.pose.place(cube)
    wanted = if kind == :mirrored { space.Vector { ..at, x: -at.x } } else { at }
    if second.shape.cubes.all(other => second.pose.place(other).to(wanted).length() > 1e-9) {
      unmatched += 1
    }
  }

  expect if kind == :mirrored { unmatched == 0 } else { 1 <= unmatched <= 3 }
}

test "a mirror image is reflected left to right, and a moved arm is all that differs" (
  seed: u64,
  wanted: Grade,
) {
  var rng = random.new(seed)
  asked = question.make(wanted, :mixed, edit rng)
  for decoy in asked.lineup.choices.filter(choice => choice.kind != :same) {
    compared = of(asked.reference, decoy)
    expect_a_plain_difference(compared, decoy.kind)
    if compared.stance != :as_on_the_sheet {
      expect decoy.kind == :moved
      expect view.of(decoy.shape, asked.reference.pose)?.is_clear() != true
      expect asked.reference.pose.tilt_to(compared.reference.pose) >= 25.0
    }
  }
}

// Every way to add this many arms, of one to three steps each. The first goes in `direction`.
fn with_arms(cubes: [Cell], direction: Direction, arm_count: Int) -> List<List<Cell>> {
  var grown = copy cubes, chains = List<List<Cell>>()
  for _ in 0..3 {
    grown.push(grown[grown.size - 1].plus(direction.step()))
    if arm_count == 1 {
      chains.push(grown)
    } else {
      // Any other first bend gives the same chains, rotated.
      bends: List<Direction> = if cubes.size == 1 { [:up] } else { direction.bends() }
      for bend in bends { chains.append(with_arms(grown, bend, arm_count - 1)) }
    }
  }

  chains
}

fn is_apart(cubes: [Cell]) -> Bool {
  every i in 0..cubes.size {
    cubes.last_items(max(cubes.size - i - 3, 0))
      .all(other => other.minus(cubes[i]).dot(other.minus(cubes[i])) > 3)
  }
}

// One rotation of each is enough, since `sides` has all 24.
fn every_chain() -> List<Shape> {
  (with_arms([grid.origin], :right, 4) + with_arms([grid.origin], :right, 5))
    .filter(cubes => 9 <= cubes.size <= 12 and is_apart(cubes))
    .map(cubes => Shape { cubes })
}

test "every chain that can be grown is among those that the comparisons are tried on" (seed: u64) {
  var rng = random.new(seed)
  grown = chain.grow(edit rng)
  expect every_chain()
    .any(listed => listed.cubes.size == grown.cubes.size and listed.matches(grown))
}

// If two sides are 50 degrees apart, then one of them is 25 from the sheet's, wherever that is.
fn has_two_clear_sides(reference: Shape, decoy: Choice) -> Bool {
  var clear = List<Pose>()
  for side in sides {
    if clear_pair(reference, decoy, side) is none { continue }
    if clear.any(other => other.tilt_to(side) > 2.0 * least_tilt + 1.0) { return true }
    clear.push(side)
  }

  false
}

test "every chain can be compared with each of its decoys from another side" {
  set_time_limit(480s)
  for reference in every_chain() {
    expect has_two_clear_sides(reference, Choice { kind: :mirrored, shape: reference.mirrored() })
    for moved in chain.with_one_arm_moved(reference) {
      expect has_two_clear_sides(reference, Choice { kind: :moved, shape: moved })
    }
  }
}
