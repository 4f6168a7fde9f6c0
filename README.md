# Unbreak the Vase
You are the cat who pushed the vase off the shelf. Now time is running backward: the shards stir,
bounce higher and fly together. But they've been nudged off course, so pat them back before each
break's moment passes. The round ends by playing the accident forward, with a hole for each piece
that you missed. There are five vases, in three to eight shards.

    stet build
    tmp/main
    tmp/main --seed 3    # the same five accidents every time

It needs a terminal of at least 80 by 24, and looks best in true color.

## Playing
| Key | What it does |
|-|-|
| ← → or a d | Dart. Hold it to run |
| ↑ or w | Leap |
| Space | Pat a piece one step, the way you're facing |
| Enter | Go on, or skip a film |
| p, r, q | Pause, retry this vase, quit |

A tag such as `A>>` says that the piece came from break A and needs two pats to the right. `A✓` is
on course, and another pat would knock it off again. The two A pieces must meet before the dot on
the timeline gets back to A, and then come B, C and so on. A joined piece gets a new letter and a
nudge of its own, so stay close.

## What's proved
In src/repair.stet, which is the only code that can move a cell from one piece to another:
- Every cell belongs to exactly one piece, and that piece exists.
- Two pieces can be joined exactly when they came from the same break and both are in play.
- A break can't be settled while a smaller one below it isn't.
- Losing a piece makes holes of just its cells, and joining neither makes a hole nor fills one.
- The score is 100% exactly when there are no holes.

In src/referee.stet: pieces that touch are joined, nothing is lost before its moment, a break is
always decided at its moment, and a piece that's on course is never the one that's lost. Working out
whether pieces touch and when the moment is, and acting on the decision, are only tested.

## What's only tested
The cracks, the flights, the cat, the films, the screens and the keys. On generated accidents, a
simple player that presses five keys a second makes every vase whole, and one that does nothing never
does. Indexes and arithmetic that aren't proved safe are checked at run time.
