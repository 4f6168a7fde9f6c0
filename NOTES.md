# Notes

## Open questions
None.

## Rules that must always hold
1. Every cell of the vase belongs to exactly one piece, from the first moment to the last.
2. Two pieces join only if they came from the same break.
3. Smaller breaks are settled before the larger one that produced them. A missed break is settled:
   one of its two pieces is lost, and the other goes on to the larger break without it.
4. Matching pieces that meet in time join. Once their moment has passed, they never do.
5. A piece is never lost while it's on course, though the larger piece that it joins may be.
6. The holes in the vase are exactly the shards that I missed.
7. Every vase can be made whole, and none becomes whole by itself. A human pace is enough in the ordinary
   game and on nights 1 and 2. That's five keys a second, a quarter of a second behind the screen, with
   a retry allowed.
8. Lives stay from zero to nine, and change only for a lost shard, a retry or a whole vase. No shard is
   charged twice in one try.
9. A run's points are exactly the sum of its finished vases', each counted once. A vase that's retried is
   unfinished again.
10. A run is recorded once at most, and leaves the file only when five stand ahead of it, even if two
    games end together or one is killed while saving.
11. In a run, a retry costs exactly one life, and never the last.
12. In a run's closing film and on its score card, r is offered exactly when it works.
13. The last screen shows each vase as its latest try left it.
14. A run that I leave with a vase finished is recorded once, or I'm told that it wasn't saved, however
    often I ask to leave. README.md names the ways of stopping that can't be made safe.
15. The reason that I'm given is true.
16. A file that's damaged, or can't be written, is left untouched.

## Other rules
- When a break is missed, the piece that's further off course is lost, with all that had joined it.
  In a tie, it's the one that broke into fewer shards, or either if those are equal too.
- Matching pieces join wherever they touch, even early, off course or by a lucky ricochet. They touch
  when two of their pixels overlap or share a side. A corner isn't enough, but a graze is a meeting.
- Nothing joins if the cat does nothing. An accident in which it would is replaced before it's shown.
  Once the smaller breaks are mended, a larger one may mend by luck.
- After a join or a miss, the new piece starts where its cells were, and slides to a nudge of its own.
  If it has holes, its tag and the walls go by the middle of what's left.
- A pat counts at once, even if the piece is still sliding when its moment comes. Two pieces that
  need the same pats at their moment join, since they're sliding to the same place.
- A pat hits one piece. If several are in reach, it goes to one that it helps, and then the nearest.
- Space hits exactly the piece whose tag is marked, and nothing if none is. Marks show before the first
  move, in play and in a pause, with color or without.
- A pat can knock a piece off its course. The paw reaches only what's near it, and a hole can't be patted.
- Both of the cat's eyes show from before the first move until the rewind ends. No tag or spark covers
  one. Facing a wall, the cat is drawn up to five pixels short of where it is, so that its head shows
  and it can still get behind a piece there.
- Pieces, lost ones too, show in front of the cat's body and behind its head, which is its top four rows.
- Tags on one row have at least a column between them, marks included, and each is whole on the screen.
  One that another tag or an eye keeps from its place takes the nearest that's free, sideways or up. A
  row counts as two columns, and a tie goes up.
- Time runs three times as fast while every piece is on course.
- Time stands still at the start and in a pause, until a move or Enter, and while the window is too small.
- The top line says READY before the first move, and PAUSED only in a pause.
- The first vase's card explains the marks and the pat in mid-leap, and covers no piece, tag or part of
  the cat.
- A capital does just what its small letter does, on every screen.
- On a terminal with no color, pieces are solid, and holes and courses have no outlines. The cat has
  blank eyes there, and its body has a blank edge where it would touch a piece. The edge is never taken
  from its head, or from a piece.
- In the ordinary game, any score leads on to the next vase. A retry is free and replaces that vase's
  score, and nothing is saved. The tally shows the seed.
- The picture grows in whole steps, so it doubles at 160 by 45.

### Nine Lives
- The title shows the seed, and the best score in the file if there is one. Only there does n open the
  card that begins a run.
- A run is five nights of the five vases. Night 1 has the seed's ordinary accidents. Each later night has
  one more break in each vase, up to seven, and 80, 60, 45 and then 35 percent of night 1's time between
  breaks, rounded down to a tick. Accidents depend only on seed, night and vase.
- To keep to a human pace, no piece on night 2 is nudged by more than two pats.
- The card about the marks comes only on night 1.
- A lost piece at once costs a life for each shard still in it, down to zero. The bottom line says how
  many lives it really took, and neither a join nor the closing film cuts that short.
- A whole vase gives a life back when its rewind ends, up to nine.
- r works, and is offered, only with two lives or more: in a rewind or a pause, or if the vase has a hole,
  in its closing film or on its score card. The same accident is READY again, and lost lives stay lost.
- A retry from the film or the card takes that try's points off at once. The new try earns its own, better
  or worse, and can have clean paws.
- At zero lives the vase is still finished and scored. A win is all 25 vases with a life left.
- As its rewind ends, a vase earns its percent times the night's number. That's doubled if it's whole and
  no pat in this try hit a tag marked `! !`, even one that a wall kept from moving.
- A run is recorded as its last rewind ends. But if the 25th vase can still be retried, that waits for the
  last screen, so that the file has the latest try.
- A run is also recorded on leaving with at least one vase finished, by q, Ctrl-C, a signal such as SIGTERM
  or a closed terminal. A save that fails isn't tried again.
- The screen stays up until that save is over. After q or Ctrl-C, a SIGTERM, SIGINT, SIGHUP or SIGQUIT
  waits for it, however slow the disk is. The exit status may be that of either request.
- After a signal and the save, a terminal gets a second and a half to take what's left of the output. The
  game then ends by that signal anyway. After q alone, it waits for the terminal.
- A SIGINT that's sent to a game stopped by Ctrl-Z takes effect once it's back in the foreground.
- The signals that README.md lists end the game even if it was started with them ignored, apart from SIGHUP.
- The best five are kept, most points first, and in a tie the earlier stays ahead. They're read when the
  game starts, and again when a run is recorded.
- A file is damaged unless it has at most five runs, most points first, each with up to 15000 points, 1 to
  25 vases and a seed that `--seed` takes. Blank lines and extra spaces are let through.
- There's no warning at the start about a file that can't be used. The last screen says that the run wasn't
  saved, and so does standard error at the end. The exit status is as usual. A run that only missed the
  best five gets no warning.
- A link to a missing file makes that file, but not its folder.
- A save waits up to three seconds for another game's, and then fails. It makes the usual folder if that's
  missing, but not the folder of a file that `--scores` names.
