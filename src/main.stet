// unbreak [--seed N] [--scores FILE]
//
// Runs the game on the terminal until the player quits.
import cli
import io
import screen_io { ScreenIo }
import system
import tasks
import terminal
import extra/term_ui as ui
import ./best { Best, Entry }
import ./game { Game, UnsavedRun }
import ./outlet { Backlog, Outlet }
import ./score_file { ScoreFile }
import ./stopping
import ./view

// Unbreak the Vase: bat the shards together while time runs backward.
data Options {
  seed: u32?,         // play the same accidents as any other game with this number
  scores: cli.File?,  // keep the best runs of Nine Lives in this file
}

Options is cli.Cli { scores as "--scores FILE" }

// How long the program has to finish after a signal such as SIGTERM.
const time_to_stop = 5s

// With a save's wait for its turn, this has to fit in time_to_stop.
const time_for_terminal = 1500ms

// While the screen is up, lines for the same terminal are held back, and only 4 KB of them are
// kept. This leaves room for the runtime's own.
const max_held_bytes = 3000

// Takes over the terminal, runs the view until it ends, records the run, and then puts the terminal
// back. It leaves in `warnings` those that it couldn't give.
fn run_on_screen(edit game: Game, file: ScoreFile, edit warnings: List<Text>) -> ui.Ending {
  (ending, received) = terminal.full_screen(time_to_stop, screen => stopping.until_signal(() => {
    with Backlog = outlet.Unsent.new() {
      ending = with ScreenIo = screen.io(), ScreenIo = Outlet { screen } {
        run_view(edit game, file)
      }

      // This can't wait until the screen has been given back, when a signal would end the program.
      was_signaled = stopping.hold_off(() => record_run(edit game, file))
      warnings = game.unsaved_runs.map(warning)
      if can_warn_on_screen(warnings) { warn(replace(edit warnings, [])) }
      finish_drawing(was_signaled)
      ending
    }
  }))

  // If a signal stopped the program, it exits by that signal once main has returned.
  if received is some(signal) { Signals.exit_with_signal(signal) }
  ending
}

// Waits for the terminal, though not for long after a signal. If it has hung, the program ends here
// by that signal, since full_screen would block as it gave the screen back.
fn finish_drawing(was_signaled: Bool) {
  if not was_signaled and outlet.flush() { return }
  if not tasks.uncanceled(time_for_terminal, outlet.flush) { tasks.quit(exit_status(:interrupted)) }
}

fn run_view(edit game: Game, file: ScoreFile) -> ui.Ending {
  has_color = ScreenIo.palette() is not :plain | :no_color
  ui.run_with_hand_over(
    edit game,
    ui.Options { uses_mouse: false },
    (edit draft, edit provider) => with ui.View = edit provider {
      view.show(edit draft, has_color)
    },
    on_hand_over: (edit current) => record_run(edit current, file),
  )
}

// A save that fails isn't tried again, since it may have failed after the file was replaced.
fn record_run(edit game: Game, file: ScoreFile) {
  claim ScoreFile.add.calls.size <= 1
  claim if (old game).record is not :pending { ScoreFile.add never called }
  claim if ScoreFile.add called { game.record is not :pending }

  // A run is listed as unsaved exactly if its save failed.
  spec earlier = (old game).unsaved_runs
  claim if ScoreFile.add failed {
    game.unsaved_runs.size == earlier.size + 1
      and game.unsaved_runs[..earlier.size] == earlier
      and game.unsaved_runs[earlier.size].entry == (old game).unrecorded_run()
  } else {
    game.unsaved_runs == earlier
  }

  entry = game.unrecorded_run() else return
  (best, place) = as_cleanup(() => file.add(entry)) catch e {
    return game.note_unsaved(entry, "{e}")
  }

  game.note_ranked(best, place)
}

fn warning(unsaved: UnsavedRun) -> Text {
  Entry { points, vases, seed } = unsaved.entry
  "unbreak: this run wasn't saved (points {points}, vases {vases}, seed {seed}): {unsaved.reason}"
}

fn can_warn_on_screen(warnings: [Text]) -> Bool {
  not Terminal.is_terminal(:error) or warnings.sum(line => line.size + 1) <= max_held_bytes
}

fn warn(warnings: [Text]) {
  for line in warnings { Log.line(system.unquoted_line(line)) }
}

// Plays until the player leaves, and returns the exit status.
pub fn play(take game: Game, file: ScoreFile) -> u8 {
  var warnings = List<Text>()
  status = exit_status(run_on_screen(edit game, file, edit warnings)) catch e {
    io.report(1, "unbreak: can't use the terminal: {e}")
  }

  warn(warnings)
  status
}

table exit_status(ending: ui.Ending) -> u8 {
  :quit        => 0
  :interrupted => 130  // as a shell reports Ctrl-C
}

pub fn main() -> u8 {
  options = cli.read<Options>("unbreak") catch e { return cli.report(e) }
  file: ScoreFile = if options.scores is some(named) { :named(named.path()) } else { :usual }

  // A bad file doesn't stop the game. The player hears of it if a run can't be saved.
  best = file.read() catch _ { Best.new() }
  play(Game.new(options.seed else u32(Random.below(1 << 32)), best), file)
}
