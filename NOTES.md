# Notes

## Open questions
- **Does a missed break spoil the larger ones above it?** SPEC.md says that smaller breaks must be
  "settled" first, and also that missed shards are left as holes. So a missed break counts as settled
  here: one of its two pieces is lost, and the other goes on to the larger break without it.
- **Is a graze a meeting?** SPEC.md doesn't say how closely pieces must "meet". Any touch on the screen
  counts here, so a piece that's one pat off course still joins about four times in ten.
- **What is a human pace?** Rule 7 takes it to be five keys a second, a quarter of a second behind
  the screen, with a retry allowed.

## Rules that must always hold
1. Every cell of the vase belongs to exactly one piece, from the first moment to the last.
2. Two pieces join only if they came from the same break.
3. Smaller breaks are settled before the larger one that produced them.
4. Matching pieces that meet in time join. Once their moment has passed, they never do.
5. A piece that I've put back on course is never lost.
6. The holes in the vase are exactly the shards that I missed.
7. Every vase can be made whole at a human pace, and none becomes whole by itself.

## Other rules
- When a break is missed, the piece that's further off course is lost, with all that had joined it.
  In a tie, it's the one that broke into fewer shards, or either if those are equal too.
- Matching pieces join wherever they touch, even early, off course or by a lucky ricochet. They touch
  when two of their pixels overlap or share a side. A corner isn't enough.
- No break mends itself. An accident in which one would is replaced before it's shown.
- A pat counts at once, even if the piece is still sliding when its moment comes. Two pieces that
  need the same pats at their moment join, since they're sliding to the same place.
- A pat hits one piece. If several are in reach, it goes to one that it helps, and then the nearest.
- Time runs three times as fast while every piece is on course.
- Time stands still until the cat's first move, and while the window is too small. A move ends a pause.
- Any score leads on to the next vase. A retry replaces that vase's score, and nothing is saved.
- The picture grows in whole steps, so it doubles at 160 by 45.
