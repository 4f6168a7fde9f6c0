# Reviews

## 2027-01-08, of 838d5d3
I found two small bugs, both about the scores file, and none in the play or the new retry.

### Bugs, worst first
In both, start with `--seed 24`, press n and then Enter three times, wait for `Points 33`, and press q.

1. **No run is saved if the usual scores file is a link to a file in another folder,** as when it's kept
   with dotfiles or in a synced folder.
   - Input: `~/.local/share/unbreak/scores` is a symbolic link to a file outside that folder, which the
     player can read and write. Its lines are `900 6 1`, `500 4 2`, `79 3 7`, `60 2 8` and `20 1 9`.
   - Right answer: the title shows `Best score 900`, and `33 1 24` takes fifth place. README.md gives up
     only on a file that's damaged, or can't be read or written. That's also what happens if `--scores`
     names such a link anywhere else, or if the `unbreak` folder is the link.
   - It did: the title had no best score, and the run was lost, with `this run wasn't saved: "…/scores":
     access is denied`. The file was unchanged. Naming that same link by `--scores` fails the same way.
2. **A folder is called a pipe, a socket or a device.**
   - Input: `mkdir s`, and `--scores s`.
   - Right answer: the run isn't saved, and the reason given is true: `s` is a folder, or isn't a file.
   - It did: `this run wasn't saved: "s": it's a pipe, a socket or a device that can't be used here`.

### A test that can fail by chance
In src/game.tests, "a person who goes by the screen can make any vase whole, with one retry at most" is
false for index 3 and seed 300170: both of its tries save 87%. That was one of 10,000 accidents on night 1.
Rule 7 holds there, since the same player gets 100% with the care that it takes in night 2's retries.

### For the owner to decide
Each of these is as NOTES.md has it, and I saw each in the built program.
- **Should the game warn at the start that it can't save?** With a damaged file, or `--scores` in a missing
  folder, you hear only once the run is over. The message on standard error doesn't give its points.
- **Should standard error repeat the last screen's warning?** With a damaged file, holding Enter from a lost
  run's closing film shows "This run wasn't saved." for an instant. Nothing says so again, even after q.
- **May a finished run be lost on the 25th vase's card?** If that vase can be retried, nothing is saved
  yet, however long the card stays up. A `kill -9` there lost a run of 14250 points. Closing the terminal
  there saved the run. Pressing r and then q turned 13750 points and 25 vases into `13500 24 3`.

### What I tried
- **Retries, in the built program on a terminal:** the ticket's cases 3, 5 and 6, r and R in the film and on
  the card, r held down, r on the last life and in too small a window, and a second run in one sitting. A bot
  played four runs to the 25th vase. One retried it and made it whole, and the file and last screen had that try.
- **The scores file, in about 50 settings:** links, a pipe, 5 GB, cut short, CR LF, a twin run, odd names, odd or
  missing HOME and XDG_DATA_HOME, and a file or folder replaced in mid-run. Eight games that left at once
  kept the right five runs. Ctrl-C, SIGHUP, SIGINT, SIGQUIT, SIGTERM and a closed terminal each saved the run.
- **The terminal:** 1 by 1 and 480 by 135, true color, 256, 16 and none, 4,000 keys at once, a paste, the
  largest seed, and the game piped into itself. In 16 colors, a course's outline can't be seen against the wall.
- **Accidents, through a caller that isn't committed:** the quick test player made all 25 vases whole with clean
  paws on each of seeds 0 to 5099. Keys mashed through 20,000 rounds caused no panic. The human-paced player
  missed 5 of 20,000 accidents of nights 1 and 2 at the first try, and could mend each in another.
- **What's called proved:** in a copy, I made five slips at once, and all 105 claims were still proved. Every
  vase with a hole scored 7%, every try began as fumbled, the rewind ended before the last break, a retry dealt
  night 1's first vase, and a run was recorded with 0 points. So those jobs are only tested.
