# Unbreak the Vase
Unbreak the Vase is a game for the terminal. You are the cat who pushed the vase off the shelf, and now
time is running backward. The shards stir, bounce higher and fly together. But they've been nudged off
course, so you have to pat them back before each break's moment passes. A round ends by playing the
accident forward, with a hole for each piece that you missed.

## Starting
You need the Stet toolchain, and a terminal of at least 80 columns by 24 rows. In this folder, build the
game and start it:

    stet build
    tmp/main --seed 3

Press Enter, and watch the vase fall. When the top line says READY, three shards lie on the floor, with
these tags above them:

    B>    [A>>]    <<A

Press Space twice, and the middle tag becomes `!A✓!`, since that shard is now back on course. To mend your
first break, run right until you're past `<<A`, turn around, and pat that one twice too. Press q to quit.

A seed always gives the same accidents, and without `--seed` the game picks one at random. A new game from
the last screen goes on to the next seed, even with `--seed`.

The game looks best in true color. With only 16 colors, the outlines of courses and holes are lost, and
the key hints are dim.

## Playing
| Key | What it does |
|-|-|
| ← → or a d | The cat darts. Hold the key to run. |
| ↑ or w | The cat leaps. |
| Space | The cat pats the marked piece one step, the way that it's facing. |
| Enter | The game goes on, or skips a film. |
| n | At the title, a run of Nine Lives starts. |
| p | The rewind pauses. |
| r | You retry this vase. |
| q | You quit. |

A tag such as `A>>` says that the piece came from break A and needs two pats to the right. `A✓` is
on course, and another pat would knock it off again. The two A pieces must meet before the dot on
the timeline gets back to A, and then come B, C and so on. A joined piece gets a new letter and a
nudge of its own, so stay close.

The piece that Space would hit now has its tag marked. Square brackets, as in `[A>>]`, say that the
pat would bring it nearer its course. `!A✓!` or `!<A!` says that it wouldn't. With nothing in reach,
no tag is marked.

The last break is worth about half the vase, and often needs a pat in mid-leap. Press ↑, and then
Space when the tag is in square brackets.

The ordinary game has five vases, in three to eight shards. Any score leads on to the next vase. A retry
is free and replaces that vase's score, and nothing is saved.

## Nine Lives
Nine Lives is a longer game. The humans are away for five nights, and each night has the five vases. Night 1
has the seed's ordinary accidents. Each later night has new ones, with more breaks and less time, and from
night 3 they may need quick hands.

- **Lives.** You start with nine. Each shard that you lose costs one, and a whole vase gives one back,
  up to nine. At zero you finish that vase, which still earns its points, and the run is over. Finish all
  25 vases with a life left to win.
- **Retries.** If you have two lives or more, r starts the same accident again for one life. It works in
  a rewind or a pause, and if the vase has a hole, also in the closing film and on the score card. That
  try's points come off at once, and the new one earns its own, better or worse. Lost lives stay lost.
- **Points.** A vase earns its percent times the night's number. "Clean paws" doubles that, which means
  that the vase is whole, and no pat in this try hit a tag marked `! !`. A perfect run makes 15000.
- **Best runs.** A run is recorded as its last rewind ends, or when you leave with a vase finished. If the
  25th vase can be retried, recording waits until you go on from its score card, or leave.

## Saving
The best five runs are kept in a file, each as a line of its points, its finished vases and its seed, such
as `79 3 24`. You can name that file with `--scores FILE`. Otherwise it's `~/.local/share/unbreak/scores`,
unless XDG_DATA_HOME or else Windows' LOCALAPPDATA is set, when it's `unbreak/scores` in that folder. It may
be a link to a file anywhere else, and it stays a link.

A file that's damaged, or can't be read or written, is left alone. When the game ends, standard error has
a line for each run that couldn't be saved, oldest first, so that you can keep it by hand:

    unbreak: this run wasn't saved (points 79, vases 3, seed 24): the scores file is damaged

It's safe to leave by q, by Ctrl-C or by closing the terminal, and to ask more than once. It's also safe to
send SIGTERM, SIGINT, SIGHUP, SIGQUIT, SIGUSR1, SIGUSR2, SIGALRM, SIGVTALRM, SIGPROF or SIGXCPU, even if the
terminal has hung. But a run that isn't yet recorded, or the line about one that couldn't be, can still be lost:
- Nothing is saved or printed after SIGKILL, any other signal that ends a program (such as SIGABRT, SIGPWR or
  a real-time one), a crash or a power cut.
- On a very slow disk, the save is cut off five seconds after a signal or the terminal's closing. But once
  you've left by q or Ctrl-C, a closed terminal, SIGTERM, SIGINT, SIGHUP and SIGQUIT all wait for the save.
- If standard error is a terminal that has closed or hung, the line can't be shown. `2>>FILE` keeps it.

## What's proved
`stet prove` shows that these rules hold for every input.

These are proved of the vase, in src/repair.stet, which is the only code that can move a cell between pieces:
- Every cell belongs to exactly one piece, and that piece exists.
- Two pieces can be joined exactly when they came from the same break and both are in play.
- A break can't be settled while a smaller one below it isn't.
- A cell is a hole exactly when its shard was lost, alone or as a part of a larger piece.
- The score is 100% exactly when there are no holes.

These are proved of one try at a vase, however the cat moves, in src/round.stet and the modules that it uses:
- Each tick of the game takes time back by one to three steps, until the rewind ends.
- Every break is mended or missed by the time its moment has come.
- What's joined stays joined, and what's lost stays lost.
- A piece is never lost before its moment, or while it's on course. The larger piece that it joins may be.
- Only a pat changes how many pats a piece needs, and only for the piece that it hits. That piece
  needs one fewer exactly when the pat is toward its course.
- A pat hits only a loose piece with a cell in the paw's reach, and a hole isn't a cell. If there's
  such a piece, on course or not, it hits one, unless that's the finished vase. The paw reaches from
  a pixel below the cat's feet to 11 above them, at most.
- A pat doesn't move its piece until the next tick.
- Whenever the game checks two matching pieces, they join exactly if it finds them touching, or if
  it's their moment and they need the same pats. So a pat counts while its piece is still sliding.
- Two sets of pixels are found to touch just when they overlap or share a side.

These are proved of a run of Nine Lives, in src/game.stet, src/run.stet, src/best.stet and src/main.stet:
- Lives stay from zero to nine. A lost shard takes one, just once in a try, and a whole vase gives one
  back as its rewind ends. Nothing else changes them but a retry.
- A retry needs two lives or more. It then works in a rewind or a pause, and if the vase has a hole, in
  its closing film or on its score card. Anywhere else it does nothing.
- A retry takes exactly one life, so never the last. You keep your place in the run, and lose that
  vase's points and no others.
- A run's points are the sum of its finished vases', each counted once. A vase earns its percent times
  the night's number. That's doubled only if it's whole and every pat that hit a piece helped it.
- The last screen is given the vases of the run's last night, each as it was when you went on from its
  score card.
- Once a run has ended and no retry is left, nothing changes its lives or points.
- The best runs are five at most, with the most points first. A new one goes behind all that have as
  many, and an old one leaves only if it was fifth and the new one beats it.
- The step that records a run never tries to save it a second time. It adds that run to the end of the
  list of unsaved ones exactly if the save failed, and no move in the game changes that list.

## What's only tested
The proofs stop short of everything below, which `stet test --scripts` tries on fixed and generated cases.
- **Accidents and moves.** The cracks, the flights, the cat's moves and the keys each have their own tests.
- **The percent.** A vase with holes is only proved not to score 100. Tests count its cells.
- **Starting and ending a try.** A retry deals the same accident afresh, each try starts with clean paws,
  the game keeps ticking, and a rewind doesn't end before its last break.
- **Meeting.** The proofs leave out where a piece's pixels are, that pieces are checked at each instant, and
  the shortcut that skips pairs which are far apart. At each tick of generated rounds, pieces join just when
  their pixels meet, and a real pat in the last ticks saves a piece.
- **Patting.** Tests cover the rest of the paw's reach, which of several pieces a pat picks, and that it can
  knock one off its course. In generated rounds, a pat hits just the piece whose tag is marked, and helps it
  just when that's in square brackets.
- **Pieces with holes.** After any mix of joins and misses, a new piece starts where its cells were,
  and the cat can reach it by a wall.
- **What you see.** Nothing that's drawn is proved, including the last screen and when r is offered. Screens
  of 80 by 24 are read back, and their pieces, tags, cat and timeline are compared with the round. The closing
  film, the score card and the last screen show just the missed shards, with color or without.
- **Nothing hidden.** Both of the cat's eyes show, and pieces are in front of its body. Without color,
  its head is whole and its body has a blank edge. Tags are whole, apart and as near as they can be. The
  first card covers none of these.
- **A human pace.** The player in src/helpers/human.tests sees only the screen, reacts a quarter of a second
  late and presses five keys a second. It makes 40 fixed accidents' vases whole at the first try. On nights 1
  and 2, it makes generated ones whole with one more careful try at most. On later nights, a player with no
  delay and a key at every tick makes generated ones whole. Nothing proves that of every accident.
- **Runs.** Lives, points and the last screen's vases match a plain account in generated runs, with
  retries. That covers a run's starting with nine lives, its nights and how it ends.
- **Saving.** It isn't proved that a run is saved at all, when it is, or what reaches the file. In tests, its
  lines read back as they were written. On a simulated disk, no run is lost or doubled when two games leave
  together, one is killed, the power fails or the disk is full. Links are followed from each usual place.
- **Warnings.** The list of unsaved runs is printed, with true reasons. A folder, a pipe or the like is left
  alone and called what it is.
- **Leaving.** On a simulated machine, a run is saved once or has one warning, after any two of q, Ctrl-C, a
  closed terminal, SIGTERM, SIGINT, SIGHUP and SIGQUIT, and after a signal on a hung terminal. Scripts try a
  second Ctrl-C, a hung terminal and Ctrl-Z in the built program.

## What's checked at run time
- No vase mends itself. Each accident is first played with no moves, and replaced if anything joins.
- A round's clock starts later than every break, which the proof about moments relies on.
- Indexes and arithmetic are checked wherever they aren't proved safe, so the proofs don't rule out a panic.

## Changing the game
AGENTS.md says where the code and the tests are, and NOTES.md has the rules that a change has to keep.
