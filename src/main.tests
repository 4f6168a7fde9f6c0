// These tests run the real main on a fake terminal. Time is simulated, so waiting takes no time.
import sockets { FakeSignals }
import system { FakeEnv, FakeLog, FakeStdin, FakeStdout }
import unix { FakeTerminal }
import extra/tui

with Env = FakeEnv.new(),
  Log = FakeLog.new(),
  Signals = FakeSignals.new(),
  Stdin = FakeStdin { input: [], stays_open: true },
  Stdout, Console = FakeStdout.new(),
  Terminal = FakeTerminal.new()

test "q quits, and the terminal is put back" {
  // If the q were lost, the program would rightly keep running.
  run_as_written()
  Stdin.after(100ms, "\r\r")
  Stdin.after(200ms, "q")
  expect main() == 0 and Terminal.mode is :normal
  expect Stdout.out.contains("A>")
}

// Returns what the terminal showed just before the program gave it back.
fn shown() -> Text {
  var screen = tui.Pane.new(80, 24, 0)
  _ = screen.push(Stdout.out.cut_bytes("\x1b[?1049l").0)
  screen.frame(0).text()
}

test "with no color, a whole vase is drawn solid" {
  run_as_written()
  (name, value) = each(("NO_COLOR", "1"), ("TERM", "dumb"))
  Env.vars["TERM"] = "xterm-256color"
  Env.vars[name] = value
  Stdin.after(200ms, "q")
  expect main() == 0 and shown().contains("█████████████▀")  // the jug's widest row
}

test "with color, a vase has its pattern" {
  run_as_written()
  Env.vars["TERM"] = each("xterm", "xterm-256color")
  Stdin.after(200ms, "q")
  expect main() == 0 and shown().contains("▀▀▀▀▀▀▀▀▀▀▀▀")  // the jug's band of trim
}

test "Ctrl-C isn't a success" {
  run_as_written()
  Stdin.after(200ms, "\x03")
  expect main() == 130
}

test "the terminal is put back after SIGTERM" {
  run_as_written()  // If the signal were lost, the program would rightly keep running.
  Signals.after(200ms, :term)
  _ = main()
  expect Terminal.mode is :normal and Signals.exit_signal == :term
}

test "it says so if there's no terminal" {
  Terminal.attached = false
  expect main() == 1 and Stdout.out.is_empty()
  expect Log.lines is [line] and line.starts_with("unbreak: can't use the terminal:")
}
