# Unbreak the Vase
You are the cat who pushed the vase off the shelf. Now time is running backward: the shards stir,
bounce higher and fly together. But they've been nudged off course, so pat them back before each
break's moment passes. The round ends by playing the accident forward, with a hole for each piece
that you missed. There are five vases, in three to eight shards.

    stet build
    tmp/main
    tmp/main --seed 3         # start with the same accidents every time
    tmp/main --scores FILE    # keep the best runs of Nine Lives there

It needs a terminal of at least 80 by 24, and looks best in true color. A new game from the last screen
goes on to the next seed, even with `--seed`.

## Playing
| Key | What it does |
|-|-|
| ← → or a d | Dart. Hold it to run |
| ↑ or w | Leap |
| Space | Pat the marked piece one step, the way you're facing |
| Enter | Go on, or skip a film |
| n | At the title, start Nine Lives |
| p, r, q | Pause, retry this vase, quit |

A tag such as `A>>` says that the piece came from break A and needs two pats to the right. `A✓` is
on course, and another pat would knock it off again. The two A pieces must meet before the dot on
the timeline gets back to A, and then come B, C and so on. A joined piece gets a new letter and a
nudge of its own, so stay close.

The piece that Space would hit now has its tag marked. Square brackets, as in `[A>>]`, say that the
pat would bring it nearer its course. `!A✓!` or `!<A!` says that it wouldn't. With nothing in reach,
no tag is marked.

The last break is worth about half the vase, and often needs a pat in mid-leap: press ↑, and then
Space when the tag is in square brackets.

## Nine Lives
The humans are away for five nights, each with the five vases. Night 1 has the seed's ordinary
accidents. Each later one has new ones, with more breaks and less time, and from night 3 they may
need quick hands.

- **Lives.** You start with nine. Each shard that you lose costs one, and a whole vase gives one back,
  up to nine. At zero you finish that vase, and the run is over. Finish all 25 with a life left to win.
- **Retries.** If you have two lives or more, r starts the same accident again for one life. It works in
  a rewind or a pause, and if the vase has a hole, also in the closing film and on the score card. That
  try's points come off, and the new one earns its own, better or worse. Lost lives stay lost.
- **Points.** A vase earns its percent times the night's number. "Clean paws" doubles that: the vase
  is whole, and no pat in this try hit a tag marked `! !`. A perfect run makes 15000.
- **Best runs.** A run is recorded as it ends, or when you leave with a vase finished. If the 25th
  vase can be retried, the run ends when you go on from its score card. The best five are kept, each as
  a line of points, vases finished and seed, such as `79 3 24`.

Without `--scores`, the file is `~/.local/share/unbreak/scores`. If XDG_DATA_HOME is set, or else
Windows' LOCALAPPDATA, it's `unbreak/scores` in that folder. It may be a link to a file anywhere else, and
stays a link. The ordinary game saves nothing.

A file that's damaged, or can't be read or written, is left alone. When the game ends, standard error has
a line for each run that couldn't be saved, oldest first, so that you can keep it by hand:

    unbreak: this run wasn't saved (points 79, vases 3, seed 24): the scores file is damaged

It's safe to leave by q, Ctrl-C or closing the terminal, and to ask more than once. So is SIGTERM, SIGINT,
SIGHUP, SIGQUIT, SIGUSR1, SIGUSR2, SIGALRM, SIGVTALRM, SIGPROF or SIGXCPU, even if the terminal has hung.
These can still lose a run that isn't yet recorded, or the line about one that couldn't be:
- SIGKILL, any other signal that ends a program (such as SIGABRT, SIGPWR or a real-time one), a crash or
  a power cut.
- A disk so slow that the save isn't done five seconds after a signal or the terminal's closing. But
  once you've left by q or Ctrl-C, a closed terminal and the first four of those signals wait for the save.
- If standard error is a terminal that has closed or hung, the line can't be shown. `2>>FILE` keeps it.

## What's proved
Of the vase, in src/repair.stet, which is the only code that can move a cell between pieces:
- Every cell belongs to exactly one piece, and that piece exists.
- Two pieces can be joined exactly when they came from the same break and both are in play.
- A break can't be settled while a smaller one below it isn't.
- A cell is a hole exactly when its shard was lost, alone or as a part of a larger piece.
- The score is 100% exactly when there are no holes.

Of one try at a vase, however the cat moves, in src/round.stet and src/referee.stet:
- Each tick of the game takes time back by one to three steps, until the rewind ends.
- Every break is mended or missed by the time its moment has come.
- What's joined stays joined, and what's lost stays lost.
- A piece is never lost before its moment, or while it's on course. The larger piece that it joins may be.
- Only a pat changes how many pats a piece needs, and only for the piece that it hits. That piece
  needs one fewer exactly when the pat is toward its course.
- A pat hits only a loose piece with a cell in the paw's reach, and a hole isn't a cell. If there's
  such a piece, on course or not, it hits one, unless that's the finished vase. The paw reaches from
  a pixel below the cat's feet to 11 above them, at most.
- A pat doesn't move its piece until the next tick.
- Whenever the game checks two matching pieces, they join exactly if it finds them touching, or if
  it's their moment and they need the same pats. So a pat counts while its piece is still sliding.

Of a run of Nine Lives, in src/game.stet, src/run.stet, src/best.stet and src/main.stet:
- Lives stay from zero to nine. A lost shard takes one, just once in a try, and a whole vase gives one
  back as its rewind ends. Nothing else changes them but a retry.
- A retry needs two lives or more. It then works in a rewind or a pause, and if the vase has a hole, in
  its closing film or on its score card. Anywhere else it does nothing.
- A retry takes exactly one life, so never the last. You keep your place in the run, and lose that
  vase's points and no others.
- A run's points are the sum of its finished vases', each counted once. A vase earns its percent times
  the night's number. That's doubled only if it's whole and every pat that hit a piece helped it.
- The last screen is given the vases of the run's last night, each as it was when you went on from its
  score card.
- Once a run has ended and no retry is left, nothing changes its lives or points.
- The best runs are five at most, with the most points first. A new one goes behind all that have as
  many, and an old one leaves only if it was fifth and the new one beats it.
- The step that records a run never tries to save it a second time. It adds that run to the end of the
  list of unsaved ones exactly if the save failed, and no move in the game changes that list.

The proofs stop short of these jobs, which are only tested:
- **The percent** of a vase with holes. It's only proved not to be 100.
- **Starting and ending a try:** that a retry deals the same accident afresh, that each try starts with
  clean paws, that the game keeps ticking, and that a rewind doesn't end before its last break.
- **Touching:** where a piece's pixels are, that pieces are checked at each instant, and the shortcut that
  skips pairs which are far apart. Given the pixels, it's proved that they touch just when they overlap
  or share a side.
- **Patting:** the rest of the paw's reach, which of several pieces a pat picks, and that it can knock
  one off its course.
- **Saving:** that a run is saved at all, when it is, what reaches the file, and that the list of unsaved
  runs is printed, with true reasons.
- **The keys, and all that's drawn,** including the last screen and when r is offered.

## What's only tested
- **Meeting.** At each tick of generated rounds, pieces join just when their pixels meet, and a real
  pat in the last ticks saves a piece.
- **What you see.** Screens of 80 by 24 are read back, and their pieces, tags, cat and timeline are
  compared with the round. The closing film, the score and the tally show just the missed shards,
  with color or without.
- **Marks.** In generated rounds, a pat hits just the piece whose tag is marked, and helps it just
  when that's in square brackets.
- **Nothing hidden.** Both of the cat's eyes show, and pieces are in front of its body. Without color,
  its head is whole and its body has a blank edge. Tags are whole, apart and as near as they can be. The
  first card covers none of these.
- **Pieces with holes.** After any mix of joins and misses, a new piece starts where its cells were,
  and the cat can reach it by a wall.
- **A human pace.** The player in src/helpers/human.tests sees only the screen, reacts a quarter of a second
  late and presses five keys a second. It makes 40 fixed accidents' vases whole at the first try, and
  generated ones with one retry at most, on night 1 or 2. On later nights, a player with no
  delay and a key at every tick makes generated ones whole. Nothing proves that of every accident.
- **Runs.** Lives, points and the last screen's vases match a plain account in generated runs, with
  retries. That a run starts with nine lives, its nights, how it ends and its screens are only tested.
- **The scores file.** Its lines read back as they were written. On a simulated disk, no run is lost or
  doubled when two games leave together, one is killed, the power fails or the disk is full. Links are
  followed from each usual place, and a folder, a pipe or the like is left alone and named truly.
- **Leaving.** On a simulated machine, with each pair of q, Ctrl-C, a closed terminal and the four usual
  signals, a run is saved once or has one warning. So it does after a signal on a hung terminal. Scripts
  try a second Ctrl-C and a hung terminal in the built program.
- The cracks, the flights, the cat's moves and the keys.

## What's checked at run time
- No vase mends itself. Each accident is first played with no moves, and replaced if anything joins.
- A round's clock starts later than every break, which the proof about moments relies on.
- Indexes and arithmetic that aren't proved safe. The proofs don't rule out a panic.
