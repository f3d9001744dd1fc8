import ./samples { walk }

fn pick_for(steps: Str, seed: u64) -> Lineup {
  var rng = random.new(seed)
  pick(walk(steps), :mixed, rng.below(4), edit rng) else panic("this shape has enough decoys")
}

fn Lineup.count(self, kind: Kind) -> Int { @choices.count(choice => choice.kind == kind) }

test "a twisted shape gets both kinds of decoy" (seed: u64) {
  lineup = pick_for("RRUUUFFRR", seed)
  expect lineup.count(:same) == 1 and lineup.choices[lineup.answer].kind == :same
  expect 1 <= lineup.count(:mirrored) <= 2
}

test "a shape that equals its mirror image gets three moved arms" (seed: u64) {
  expect pick_for("RRUURRRUU", seed).count(:moved) == 3
  expect pick_for("RRUUFFFUURR", seed).count(:moved) == 3
}

test "with mirrors only, a twisted shape gets three, and one that equals its mirror image is passed over" {
  var rng = random.new(1)
  answer = each(0..4)
  lineup = pick(walk("RRUUUFFRR"), :mirrors_only, answer, edit rng) else panic("it's twisted")
  expect lineup.count(:mirrored) == 3 and lineup.choices[answer].kind == :same
  expect pick(walk(each("RRUURRRUU", "RRUUFFFUURR")), :mirrors_only, answer, edit rng) is none
}

test "moved arms make decoys that differ from each other" (seed: u64) {
  var rng = random.new(seed)
  reference = chain.grow(edit rng)
  decoys = moved_decoys(reference, edit rng)
  for decoy in decoys {
    expect chain.with_one_arm_moved(reference).has(decoy)
    expect decoys.count(other => other.matches(decoy)) == 1
  }
}

test "an L has no lineup, since moving an arm gives an L again" {
  var rng = random.new(1)
  expect pick(walk("RRUUU"), :mixed, 0, edit rng) is none
}
