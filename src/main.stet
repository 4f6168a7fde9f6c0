// unbreak [--seed N] [--scores FILE]
//
// Runs the game on the terminal until the player quits.
import cli
import io
import screen_io { ScreenIo }
import system
import tasks
import terminal
import extra/term_ui as ui
import ./best { Best, Entry }
import ./game { Game, UnsavedRun }
import ./outlet { Backlog, Outlet }
import ./score_file { ScoreFile }
import ./stopping
import ./view

// Unbreak the Vase: bat the shards together while time runs backward.
data Options {
  seed: u32?,         // play the same accidents as any other game with this number
  scores: cli.File?,  // keep the best runs of Nine Lives in this file
}

Options is cli.Cli { scores as "--scores FILE" }

// With a save's wait for its turn, this has to fit in the time_to_stop of stopping.stet.
const time_for_terminal = 1500ms

// While the screen is up, lines for the same terminal are held back, and only 4 KB of them are
// kept. This leaves room for the runtime's own.
const max_held_bytes = 3000

// Plays until the player leaves, and returns the exit status. The order of the steps is what keeps
// a run safe.
pub fn play(take game: Game, file: ScoreFile) -> u8 {
  var must_warn_later = false
  status = stopping.on_full_screen(screen => with Backlog = outlet.Unsent.new() {
    // 1. Play until a key, a signal or the terminal's closing ends the view.
    ending = run_view(edit game, file, screen)

    // 2. Save before anything waits for the terminal, which may have hung, and while signals are
    // still caught. Asking to leave again doesn't cut the save short.
    was_signaled = stopping.hold_off(() => record_run(edit game, file))

    // 3. Warn now for the same reasons, unless some of the lines would be dropped.
    if can_warn_on_screen(game.unsaved_runs) {
      warn(game.unsaved_runs)
    } else {
      must_warn_later = true
    }

    // 4. Send the terminal the rest of the view's output, which has to come before the shell's
    // screen is put back.
    finish_drawing(was_signaled)
    exit_status(ending)
  }) catch e {
    io.report(1, "unbreak: can't use the terminal: {e}")
  }

  // 5. The shell's screen is back, so any number of lines can be shown.
  if must_warn_later { warn(game.unsaved_runs) }
  status
}

// The view draws through the backlog, so that it can end even if the terminal has hung.
fn run_view(edit game: Game, file: ScoreFile, screen: terminal.Screen) -> ui.Ending {
  with ScreenIo = screen.io(), ScreenIo = Outlet { screen } {
    has_color = ScreenIo.palette() is not :plain | :no_color
    ui.run_with_hand_over(
      edit game,
      ui.Options { uses_mouse: false },
      (edit draft, edit provider) => with ui.View = edit provider {
        view.show(edit draft, has_color)
      },
      on_hand_over: (edit current) => record_run(edit current, file),
    )
  }
}

// A save that fails isn't tried again, since it may have failed after the file was replaced.
fn record_run(edit game: Game, file: ScoreFile) {
  claim ScoreFile.add.calls.size <= 1
  claim if (old game).record is not :pending { ScoreFile.add never called }
  claim if ScoreFile.add called { game.record is not :pending }

  // A run is listed as unsaved exactly if its save failed.
  spec earlier = (old game).unsaved_runs
  claim if ScoreFile.add failed {
    game.unsaved_runs.size == earlier.size + 1
      and game.unsaved_runs[..earlier.size] == earlier
      and game.unsaved_runs[earlier.size].entry == (old game).unrecorded_run()
  } else {
    game.unsaved_runs == earlier
  }

  entry = game.unrecorded_run() else return
  (best, place) = as_cleanup(() => file.add(entry)) catch e {
    return game.note_unsaved(entry, "{e}")
  }

  game.note_ranked(best, place)
}

fn can_warn_on_screen(runs: [UnsavedRun]) -> Bool {
  not Terminal.is_terminal(:error) or runs.sum(run => warning(run).size + 1) <= max_held_bytes
}

fn warn(runs: [UnsavedRun]) {
  for run in runs { Log.line(system.unquoted_line(warning(run))) }
}

fn warning(unsaved: UnsavedRun) -> Text {
  Entry { points, vases, seed } = unsaved.entry
  "unbreak: this run wasn't saved (points {points}, vases {vases}, seed {seed}): {unsaved.reason}"
}

// Waits for the terminal, though not for long after a signal. If it has hung, the program ends here
// by that signal, since giving the screen back would block.
fn finish_drawing(was_signaled: Bool) {
  // A signal cancels this first wait, unless it's one that hold_off took during the save.
  if not was_signaled and outlet.flush() { return }
  if not tasks.uncanceled(time_for_terminal, outlet.flush) { tasks.quit(exit_status(:interrupted)) }
}

table exit_status(ending: ui.Ending) -> u8 {
  :quit        => 0
  :interrupted => 130  // as a shell reports Ctrl-C
}

pub fn main() -> u8 {
  options = cli.read<Options>("unbreak") catch e { return cli.report(e) }
  file: ScoreFile = if options.scores is some(named) { :named(named.path()) } else { :usual }

  // A bad file doesn't stop the game. The player hears of it if a run can't be saved.
  best = file.read() catch _ { Best.new() }
  play(Game.new(options.seed else u32(Random.below(1 << 32)), best), file)
}
