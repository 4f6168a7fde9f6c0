# Notes

## Open questions
- **Should the cat keep its cheeks where there's no color?** Its head is five pixels wide, so the blank
  edge takes the cheek that's next to a piece, and that blank eye then runs into the edge. The
  alternatives are to let a cheek touch the piece, or to draw a wider head.

## Rules that must always hold
1. Every cell of the vase belongs to exactly one piece, from the first moment to the last.
2. Two pieces join only if they came from the same break.
3. Smaller breaks are settled before the larger one that produced them. A missed break is settled:
   one of its two pieces is lost, and the other goes on to the larger break without it.
4. Matching pieces that meet in time join. Once their moment has passed, they never do.
5. A piece is never lost while it's on course, though the larger piece that it joins may be.
6. The holes in the vase are exactly the shards that I missed.
7. Every vase can be made whole at a human pace, and none becomes whole by itself. A human pace is five
   keys a second, a quarter of a second behind the screen, with a retry allowed.

## Other rules
- When a break is missed, the piece that's further off course is lost, with all that had joined it.
  In a tie, it's the one that broke into fewer shards, or either if those are equal too.
- Matching pieces join wherever they touch, even early, off course or by a lucky ricochet. They touch
  when two of their pixels overlap or share a side. A corner isn't enough, but a graze is a meeting.
- Nothing joins if the cat does nothing. An accident in which it would is replaced before it's shown.
  Once the smaller breaks are mended, a larger one may mend by luck.
- After a join or a miss, the new piece starts where its cells were, and slides to a nudge of its own.
  If it has holes, its tag and the walls go by the middle of what's left.
- A pat counts at once, even if the piece is still sliding when its moment comes. Two pieces that
  need the same pats at their moment join, since they're sliding to the same place.
- A pat hits one piece. If several are in reach, it goes to one that it helps, and then the nearest.
- Space hits exactly the piece whose tag is marked, and nothing if none is. Marks show before the first
  move, in play and in a pause, with color or without.
- A pat can knock a piece off its course. The paw reaches only what's near it, and a hole can't be patted.
- Both of the cat's eyes show from before the first move until the rewind ends. No tag or spark covers
  one. Facing a wall, the cat is drawn up to five pixels short of where it is, so that its head shows
  and it can still get behind a piece there.
- Pieces, lost ones too, show in front of the cat's body and behind its head, which is its top four rows.
- Tags on one row have at least a column between them, marks included, and each is whole on the screen.
  One that another tag or an eye keeps from its place takes the nearest that's free, sideways or up. A
  row counts as two columns, and a tie goes up.
- Time runs three times as fast while every piece is on course.
- Time stands still at the start and in a pause, until a move or Enter, and while the window is too small.
- The top line says READY before the first move, and PAUSED only in a pause.
- The first vase's card explains the marks and the pat in mid-leap, and covers no piece, tag or part of
  the cat.
- A capital does just what its small letter does, on every screen.
- On a terminal with no color, pieces are solid, and holes and courses have no outlines. The cat has
  blank eyes there, and a blank edge where it would touch a piece. The edge is taken from the cat, even
  from its head, and never from a piece.
- Any score leads on to the next vase. A retry replaces that vase's score, and nothing is saved.
- The picture grows in whole steps, so it doubles at 160 by 45.
