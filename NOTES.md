# Notes

## Open questions about the spec
None.

## Rules that must always hold
1. Exactly one of my four choices is the reference, under the 24 rotations of a cube, and it's the
   one that the key names.
2. Each wrong choice is the reference's mirror image, or the reference with one end arm moved, and
   never both.
3. A shape that equals its own mirror image never gets a mirrored decoy.
4. I can see at least a fifth of a face of every cube in every picture, including each stage of the
   key, and not just its outline. I never see a face that should be hidden.
5. A question's grade goes by the smallest turn that takes the reference to the answer.
6. The key starts at the reference as I saw it, and ends at the answer as I saw it. Its arrow and
   its captions describe the turn that its stages show.
7. Nothing on the sheet but the shapes tells me which choice is right.
8. Turning the paper never makes one mirrored decoy into the other. At least 25° are left between
   them, whichever way around a symmetric shape is compared.
9. Knowing a seed's answers at one grade tells me nothing about its answers at another. Easy,
   medium, hard and no `--grade` all give unrelated questions.

## Other rules
- A chain has 9 to 12 cubes in four or five arms, and doesn't touch itself, even at a corner.
- The 24 rotations decide which shapes are the same, but a picture may be turned about any axis.
- A shape that differs from its mirror image gets one or two mirrored decoys, and both are common at
  every grade. Decoys with a moved arm all differ from each other.
- The reference is upright, and seen from a little above. All four choices are turned from it by the
  same amount, about different axes, and are at least 30° from each other. For two mirror images of a
  symmetric shape, that holds whichever way around they're compared.
- Every turn goes into the page's depth, so turning the paper doesn't solve a question. At least 25°
  are left to do, whichever way around a symmetric shape is compared.
- On the sheet, no side of a cube is nearly edge on, each cube shows at least 0.35 of a face's area,
  arms hide at most one face's area of each other, and no two cubes line up so as to look joined.
- All the pictures in a row have the same scale. Nothing on a page overlaps or is cut off.
- The key shows the turn in four equal steps beside its axis, colors one end arm red, and says what
  each decoy is. Its outlines are half as wide as the sheet's.
- Without `--grade`, the first third of the questions are easy, the next medium and the last hard.
  If another `--questions` moves a question to another grade, it's an unrelated question.
- With `--grade`, a longer quiz begins with a shorter one's questions.
