// Picks the four shapes that a reference is compared with: one true copy and three decoys.
import random { Rng }
import ./chain { has_one_arm_moved }
import ./shape { Shape, is_same_shape }

pub table Kind | description: Str {
  same         | "the same shape"
  mirrored     | "mirror image"
  moved        | "one arm moved"
}

// Which kinds of decoy a question may have.
pub type Decoys = mixed | mirrors_only

// A choice's position, from 0 for A to 3 for D.
pub type Letter = Int where 0 <= it < 4

pub fn Letter.name(self) -> Str { "ABCD"[self..self + 1] }

pub data Choice { kind: Kind, shape: Shape }

pub type Lineup {
  pub readonly reference: Shape,
  pub readonly choices: List<Choice>,
  pub readonly answer: Letter,
}
  claim @choices.size == 4 and @answer < 4
  // Exactly one choice matches the reference, and it's the answer.
  claim every i, choice in @choices { is_same_shape(@reference, choice.shape) == (i == @answer) }
  claim @choices[@answer].shape == @reference
  // The key says truly what each choice is.
  claim every i, choice in @choices { (choice.kind == :same) == (i == @answer) }
  claim every choice in @choices { is_what_it_says(choice, @reference) }
  // A shape that equals its own mirror image never gets a mirrored decoy.
  claim if is_same_shape(@reference, @reference.mirrored()) {
    every choice in @choices { choice.kind != :mirrored }
  }

// Whether every wrong choice is the reference's mirror image, and is recorded as one.
pub spec fn Lineup.has_only_mirrors(self) -> Bool {
  every i, choice in @choices {
    if i != @answer {
      choice.kind == :mirrored and choice.shape == @reference.mirrored()
    }
  }
}

spec fn is_what_it_says(choice: Choice, reference: Shape) -> Bool {
  match choice.kind {
    :same => choice.shape == reference
    :mirrored => choice.shape == reference.mirrored()
    :moved => has_one_arm_moved(reference, choice.shape)
      and not is_same_shape(reference.mirrored(), choice.shape)
  }
}

spec fn is_decoy(choice: Choice, reference: Shape) -> Bool {
  is_what_it_says(choice, reference) and not is_same_shape(reference, choice.shape)
}

// Returns none if the reference doesn't have three such decoys.
pub fn pick(reference: Shape, decoys: Decoys, answer: Letter, edit rng: Rng) -> Lineup? {
  claim if result is some(lineup) { lineup.reference == reference and lineup.answer == answer }
  claim if decoys == :mirrors_only and result is some(lineup) { lineup.has_only_mirrors() }

  var choices = match decoys {
    :mixed => mixed_decoys(reference, edit rng)
    :mirrors_only => mirrored_decoys(reference)
  }

  if choices.size != 3 { return none }
  choices.insert(answer, Choice { kind: :same, shape: reference })
  proof shape.is_same_as_itself(reference)
  Lineup { reference, choices, answer }
}

// A shape that equals its own mirror image has none.
fn mirrored_decoys(reference: Shape) -> List<Choice> {
  claim every decoy in result { is_decoy(decoy, reference) and decoy.kind == :mirrored }

  if reference.equals_its_mirror_image() { return [] }
  List.filled(3, Choice { kind: :mirrored, shape: reference.mirrored() })
}

// Picks up to three decoys, in a random order.
fn mixed_decoys(reference: Shape, edit rng: Rng) -> List<Choice> {
  claim every decoy in result { is_decoy(decoy, reference) }

  mirror_count = if reference.equals_its_mirror_image() { 0 } else { rng.between(1, 2) }
  mirrored = List.filled(mirror_count, Choice { kind: :mirrored, shape: reference.mirrored() })
  moved = moved_decoys(reference, edit rng).map(decoy => Choice { kind: :moved, shape: decoy })
  prove every decoy in mirrored { is_decoy(decoy, reference) }
  var decoys = mirrored + moved
  decoys.truncate(3)
  rng.shuffle(edit decoys)
  decoys
}

// Moving an arm can give back the reference, its mirror image or an earlier decoy, seen from
// another side. Those are left out.
fn moved_decoys(reference: Shape, edit rng: Rng) -> List<Shape> {
  claim every decoy in result { has_one_arm_moved(reference, decoy) }
  claim every decoy in result {
    not is_same_shape(reference, decoy) and not is_same_shape(reference.mirrored(), decoy)
  }

  var candidates = chain.with_one_arm_moved(reference)
  rng.shuffle(edit candidates)
  mirror_image = reference.mirrored()
  var decoys = List<Shape>()
  for candidate in candidates {
    if reference.matches(candidate) or mirror_image.matches(candidate) { continue }
    if not decoys.any(decoy => decoy.matches(candidate)) { decoys.push(candidate) }
  }

  decoys
}
