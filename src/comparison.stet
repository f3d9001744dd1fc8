// Stands a decoy beside the reference, so that the difference between them is plain.
import ./grid
import ./lineup { Choice, Kind }
import ./shape { Shape }
import ./space { Pose }
import ./view { View, is_fit_for_the_sheet }

// Any nearer than this, another side would hardly look like one.
const least_tilt = 25.0

// The sides to try when the sheet's won't do. Each is seen from a little above, with the cubes
// upright, though the shape may have any side on top.
const sides: List<Pose> = [25.0, 35.0, 45.0, 55.0, 65.0].flat_map(
  yaw => [20.0, 30.0].flat_map(
    pitch => grid.rotations.map(rotation => space.upright(yaw, pitch).after(rotation))
  )
)

// How the reference stands in a comparison. It's tipped over if another of its sides is on top.
pub type Stance = as_on_the_sheet | from_another_side | tipped_over

pub data Comparison { reference: View, decoy: View, stance: Stance }

spec fn compares(reference: View, decoy: View, kind: Kind) -> Bool {
  is_fit_for_the_sheet(reference)
    and is_fit_for_the_sheet(decoy)
    and identical(
      decoy.pose,
      if kind == :mirrored { reference.pose.mirrored() } else { reference.pose },
    )
}

spec fn is_clear_in(shape: Shape, pose: Pose) -> Bool {
  view.of(shape, pose) is some(seen) and is_fit_for_the_sheet(seen)
}

// `on_sheet` is the reference, as the sheet shows it.
pub fn of(on_sheet: View, decoy: Choice) -> Comparison {
  claim result.reference.shape == on_sheet.shape and result.decoy.shape == decoy.shape
  claim compares(result.reference, result.decoy, decoy.kind)

  // The reference stands as on the sheet whenever both pictures are clear that way.
  claim (result.stance == :as_on_the_sheet)
    == (clear_pair(on_sheet.shape, decoy, on_sheet.pose) is not none)
  claim if result.stance == :as_on_the_sheet { identical(result.reference.pose, on_sheet.pose) }

  if clear_pair(on_sheet.shape, decoy, on_sheet.pose) is some((first, second)) {
    return Comparison { reference: first, decoy: second, stance: :as_on_the_sheet }
  }

  // The nearest side is the easiest to recognize.
  for side in sides.sorted_by(side => on_sheet.pose.degrees_to(side)) {
    if on_sheet.pose.tilt_to(side) < least_tilt { continue }
    (first, second) = clear_pair(on_sheet.shape, decoy, side) else continue
    stance: Stance = if tips_over(on_sheet, side) { :tipped_over } else { :from_another_side }
    return Comparison { reference: first, decoy: second, stance }
  }

  panic("a test finds such a side for every chain and each of its decoys")
}

// Whether this pose has another side on top than the sheet has. A symmetric shape looks the same in
// several poses, and isn't tipped over if any of them keeps the sheet's side on top.
fn tips_over(on_sheet: View, pose: Pose) -> Bool {
  on_sheet.shape.symmetries()
    .all(symmetry => pose.after(symmetry).top_side() != on_sheet.pose.top_side())
}

// A moved arm leaves the other cubes in their cells, so the same pose draws them just as before.
fn clear_pair(reference: Shape, decoy: Choice, pose: Pose) -> (View, View)? {
  claim (result is not none)
    == (is_clear_in(reference, pose)
      and is_clear_in(decoy.shape, if decoy.kind == :mirrored { pose.mirrored() } else { pose }))
  claim if result is some((first, second)) {
    first.shape == reference
      and second.shape == decoy.shape
      and identical(first.pose, pose)
      and compares(first, second, decoy.kind)
  }

  first = try view.of(reference, pose)
  second = try view.of(decoy.shape, if decoy.kind == :mirrored { pose.mirrored() } else { pose })
  if first.is_clear() and second.is_clear() { (first, second) } else { none }
}
