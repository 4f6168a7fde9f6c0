# Reviews

## 2027-01-08, of 838d5d3
I found two small bugs, both about the scores file, and none in the play or the new retry.

### Bugs, worst first
In both, start with `--seed 24`, press n and then Enter three times, wait for `Points 33`, and press q.

1. **No run is saved if the usual scores file is a link to a file in another folder,** as when it's kept
   with dotfiles or in a synced folder.
   - Input: `~/.local/share/unbreak/scores` is a symbolic link to a file outside that folder, which the
     player can read and write. Its lines are `900 6 1`, `500 4 2`, `79 3 7`, `60 2 8` and `20 1 9`.
   - Right answer: the title shows `Best score 900`, and `33 1 24` takes fifth place. README.md gives up
     only on a file that's damaged, or can't be read or written. That's also what happens if `--scores`
     names such a link anywhere else, or if the `unbreak` folder is the link.
   - It did: the title had no best score, and the run was lost, with `this run wasn't saved: "…/scores":
     access is denied`. The file was unchanged. Naming that same link by `--scores` fails the same way.
2. **A folder is called a pipe, a socket or a device.**
   - Input: `mkdir s`, and `--scores s`.
   - Right answer: the run isn't saved, and the reason given is true: `s` is a folder, or isn't a file.
   - It did: `this run wasn't saved: "s": it's a pipe, a socket or a device that can't be used here`.

### A test that can fail by chance
In src/game.tests, "a person who goes by the screen can make any vase whole, with one retry at most" is
false for index 3 and seed 300170: both of its tries save 87%. That was one of 10,000 accidents on night 1.
Rule 7 holds there, since the same player gets 100% with the care that it takes in night 2's retries.

### For the owner to decide
Each of these is as NOTES.md has it, and I saw each in the built program.
- **Should the game warn at the start that it can't save?** With a damaged file, or `--scores` in a missing
  folder, you hear only once the run is over. The message on standard error doesn't give its points.
- **Should standard error repeat the last screen's warning?** With a damaged file, holding Enter from a lost
  run's closing film shows "This run wasn't saved." for an instant. Nothing says so again, even after q.
- **May a finished run be lost on the 25th vase's card?** If that vase can be retried, nothing is saved
  yet, however long the card stays up. A `kill -9` there lost a run of 14250 points. Closing the terminal
  there saved the run. Pressing r and then q turned 13750 points and 25 vases into `13500 24 3`.

### What I tried
- **Retries, in the built program on a terminal:** the ticket's cases 3, 5 and 6, r and R in the film and on
  the card, r held down, r on the last life and in too small a window, and a second run in one sitting. A bot
  played four runs to the 25th vase. One retried it and made it whole, and the file and last screen had that try.
- **The scores file, in about 50 settings:** links, a pipe, 5 GB, cut short, CR LF, a twin run, odd names, odd or
  missing HOME and XDG_DATA_HOME, and a file or folder replaced in mid-run. Eight games that left at once
  kept the right five runs. Ctrl-C, SIGHUP, SIGINT, SIGQUIT, SIGTERM and a closed terminal each saved the run.
- **The terminal:** 1 by 1 and 480 by 135, true color, 256, 16 and none, 4,000 keys at once, a paste, the
  largest seed, and the game piped into itself. In 16 colors, a course's outline can't be seen against the wall.
- **Accidents, through a caller that isn't committed:** the quick test player made all 25 vases whole with clean
  paws on each of seeds 0 to 5099. Keys mashed through 20,000 rounds caused no panic. The human-paced player
  missed 5 of 20,000 accidents of nights 1 and 2 at the first try, and could mend each in another.
- **What's called proved:** in a copy, I made five slips at once, and all 105 claims were still proved. Every
  vase with a hole scored 7%, every try began as fumbled, the rewind ended before the last break, a retry dealt
  night 1's first vase, and a run was recorded with 0 points. So those jobs are only tested.

## 2027-01-08, of 692b5e8: a second review
I looked where the review above didn't, and found two ways to lose a run on leaving. I found no bug in the
play or the drawing. No code has changed since that review, so its two bugs and three questions still stand.

### Bugs, worst first
In both, start with `--seed 24 --scores s`, where s is missing. Press n and then Enter three times, and wait
for `Points 33`. NOTES.md says that a run is recorded on leaving by q, Ctrl-C, a signal or a closed terminal,
and that the player is told if it wasn't saved. So the right answer is that s holds `33 1 24`.

1. **A signal loses the run if the terminal has stopped taking output,** as when a connection hangs in
   mid-play and you kill the game from another one.
   - Input: play in tmux, and press Enter four more times, so that vase 2 is rewinding. Stop the tmux
     server by `kill -STOP`, wait 15 seconds, and send the game SIGTERM.
   - It did: it ended 14 seconds later, and made no file. With tmux left running, it saved the run and ended at once.
   - On a terminal that nobody read, SIGHUP, SIGINT and SIGQUIT lost the run too, and so did SIGTERM on one
     that was read at 1,000 bytes a second. If the terminal came back before the game ended, it showed the
     runtime's stack traces. Closing a stalled terminal did save the run.
2. **A second Ctrl-C loses the run without a word, if it comes during the save on leaving.**
   - Input: press Enter for the score card. While the disk is busy, as with `dd if=/dev/zero of=big bs=1M
     count=1000 conv=fsync` in a loop, press Ctrl-C twice, 150 ms apart.
   - It did: in 4 of 8 tries it died by SIGINT with no s and no message, and left a hidden `.s.….saving~`
     file. A single Ctrl-C saved the run in all 4 tries. On an idle disk, only a gap of 1 ms lost it.
   - To see it every time, hold a POSIX lock (Python's `fcntl.lockf`) on that hidden file, as if another game
     were saving. Press q, press Ctrl-C 0.3 seconds later, and let go a second after that. A SIGTERM or a closed
     terminal in place of that Ctrl-C loses the run too. With q alone, or SIGTERM twice, it's saved.

### For the owner to decide
- **Should a new game keep the seed that `--seed` gave?** Enter on the last screen goes on to the next seed,
  which the title shows, so you have to quit to play the same accidents again. README.md says "the same
  accidents every time", and neither it nor NOTES.md gives this rule.

### What I tried
- **Leaving, under a real shell:** Ctrl-Z, and then `fg`, `bg`, `kill %1`, `exit` or closing the terminal. Each
  saved the run. So did q on a stalled terminal once that came back or closed, a SIGTERM while a lost run's save
  waited for its turn, and a save beside a leftover hidden file.
- **The terminal:** TERM unset, dumb and vt100, LANG=C, and the other codes that terminals send for keys.
  Shift with an arrow does nothing. An idle rewind took 26.2 seconds at each of four sizes from 80 by 24 to
  400 by 108. Seed 4294967295 fits the last screen and the file, and is followed by seed 0.
- **Odd play, through a caller that isn't committed:** 12,000 rounds, of every night and vase, in which the cat
  herded pieces to a wall, held Space, or mended and spoiled by turns. In 800,000 screens at scales 1 to 4, each
  tag was whole, apart and rightly marked, both eyes showed, no loose piece was even half off the screen, and no
  mates touched without joining. Each rewind settled every break, and its percent matched a count of the cells.
- **The lines of text:** in 100 runs with lapses and retries, the lives, points, advice and offer of r were whole
  and right, and the timeline's dot never passed an open break. The first card stayed clear of the tags and the
  floor on 5,000 seeds, at scales 1 to 3.
- **Not tried:** Windows, a Mac, and a real file that the player may not write.
