# Notes

## Open questions about the spec
- Is a choice turned only by one of the 24 rotations of a cube? Here those decide which shapes are
  the same, and the pictures are turned about any axis, since the spec asks for "new angles".
- Does "any view" include the stages in the key? Here it does.
- Which arm may move? Here it's one of the two end arms, which swings about its bend. Moving an
  inner arm would carry the arms beyond it along.

## Rules that must always hold
1. Exactly one of my four choices is the reference, under the 24 rotations of a cube, and it's the
   one that the key names.
2. Each wrong choice is the reference's mirror image, or the reference with one arm moved.
3. A shape that equals its own mirror image never gets a mirrored decoy.
4. I can see part of every cube in every picture, and never a face that should be hidden.
5. A question's grade goes by the smallest turn that takes the reference to the answer.
6. The key starts at the reference as I saw it, and ends at the answer as I saw it.
