# Notes

## Open questions
None.

## Rules that must always hold
1. Every cell of the vase belongs to exactly one piece, from the first moment to the last.
2. Two pieces join only if they came from the same break. Those that meet in time do join, and once their
   moment has passed, they never do.
3. Smaller breaks are settled before the larger one that produced them. A missed break is settled:
   one of its two pieces is lost, and the other goes on to the larger break without it.
4. A piece is never lost while it's on course, though the larger piece that it joins may be.
5. The holes in a vase are exactly the shards that the player missed. The last screen shows each vase as
   its latest try left it.
6. Every vase can be made whole, and none becomes whole by itself. A human pace is enough in the ordinary
   game and on nights 1 and 2. That's five keys a second, a quarter of a second behind the screen, with
   a retry allowed.
7. Lives stay from zero to nine, and change only for a lost shard, a retry or a whole vase. No shard is
   charged twice in one try. A retry costs exactly one life, and never the last.
8. In a run, r is offered exactly when it works.
9. A run's points are exactly the sum of its finished vases', each counted once. A vase that's retried is
   unfinished again.
10. A run that ends, or is left with a vase finished, is recorded once, or else the player is told the
    true reason why it wasn't saved. That holds however often they ask to leave. README.md names the ways
    of stopping that can't be made safe.
11. The scores file never has a run twice, and drops one only when five stand ahead of it, even if two
    games end together or one is killed while saving. A file that's damaged, or can't be written, is left
    untouched.

## Other rules
These are the ones that neither SPEC.md nor README.md gives.

### Pieces and pats
- When a break is missed, the piece that's further off course is lost, with all that had joined it.
  In a tie, it's the one that broke into fewer shards, or either if those are equal too.
- Matching pieces join wherever they touch, even early, off course or by a lucky ricochet. A corner isn't
  enough, but a graze is a meeting. Once the smaller breaks are mended, a larger one may mend by luck.
- After a join or a miss, the new piece slides from where its cells were to a nudge of its own. If it has
  holes, its tag and the walls go by the middle of what's left.
- If several pieces are in reach, a pat goes to one that it helps, and then to the nearest.

### Time and keys
- Time runs three times as fast while every piece is on course.
- Time stands still at the start and in a pause, until a move or Enter, and while the window is too small.
- A capital does just what its small letter does, on every screen.

### The screen
- The top line says READY before the first move of each try, and PAUSED only in a pause.
- The title shows the seed, and the best score in the file if there is one. The ordinary game's last screen
  shows the seed too.
- A card explains the marks and the pat in mid-leap, before the first vase of night 1 only. It covers no
  piece, tag or part of the cat.
- Marks show before the first move, in play and in a pause, with color or without.
- Tags on one row have at least a column between them, marks included, and each is whole on the screen.
  One that another tag or an eye keeps from its place takes the nearest that's free, sideways or up. A
  row counts as two columns, and a tie goes up.
- Both of the cat's eyes show from before the first move until the rewind ends. No tag or spark covers
  one. Facing a wall, the cat is drawn up to five pixels short of where it is, so that its head shows
  and it can still get behind a piece there.
- Pieces, lost ones too, show in front of the cat's body and behind its head, which is its top four rows.
- On a terminal with no color, pieces are solid, and holes and courses have no outlines. The cat has
  blank eyes there, and its body has a blank edge where it would touch a piece. The edge is never taken
  from its head, or from a piece.
- The picture grows in whole steps, so it doubles at 160 by 45.

### Nine Lives
- Each night after the first has one more break in each vase, up to seven, and 80, 60, 45 and then 35
  percent of night 1's time between breaks, rounded down to a tick.
- Accidents depend only on the seed, the night and the vase.
- To keep to a human pace, no piece on night 2 is nudged by more than two pats.
- A lost piece at once costs a life for each shard still in it, down to zero. The bottom line says how
  many lives it really took, and neither a join nor the closing film cuts that short.
- A vase earns its points as its rewind ends.
- A pat on a tag marked `! !` spoils clean paws, even if a wall keeps the piece from moving.

### The scores file
- The best runs are read when the game starts, and again when a run is recorded.
- A file is damaged unless it has at most five runs, most points first, each with up to 15000 points, 1 to
  25 vases and a seed that `--seed` takes. Blank lines and extra spaces are let through.
- There's no warning at the start about a file that can't be used. If a run isn't saved, its last screen
  says so, and the exit status doesn't. A run that only missed the best five gets no warning.
- A save waits up to three seconds for another game's, and then fails. One that fails isn't tried again.
- A save makes the usual folder if that's missing, but not the folder of a file that `--scores` names. A
  link to a missing file makes that file, but not its folder.

### Leaving
- The screen stays up until the save is over. After two requests to leave, the exit status may be either's.
- After a signal and the save, a terminal gets a second and a half to take what's left of the output. The
  game then ends by that signal anyway. After q alone, it waits for the terminal.
- A SIGINT that's sent to a game stopped by Ctrl-Z takes effect once it's back in the foreground.
- The signals that README.md lists end the game even if it was started with them ignored, apart from SIGHUP.
