// Runs the built program on a terminal of its own, for the scripts beside this file.
import exec
import tasks
import unix
import extra/tui

// `screen` is a terminal emulator, which plays the program's output.
pub type Window { child: exec.Child, screen: tui.Pane }

pub fn Window.open(command: exec.Command) -> Window {
  options = exec.Start {
    input: :terminal,
    output: :terminal,
    error: :terminal,
    rows: 24,
    columns: 80,
    input_permit: exec.any_input(),
  }

  :started(child) = exec.start(command, options) else panic("it didn't start")
  Window { child, screen: tui.Pane.new(80, 24, 0) }
}

// Opens the game on seed 24, whose first vase earns 33 points with no pats.
pub fn Window.open_game(scores: Path) -> Window {
  program = Env.get("PROGRAM") else panic("PROGRAM isn't set")
  Window.open("{program} --seed 24 --scores {exec.any_argument(scores)}")
}

pub fn Window.press(self, keys: Str) {
  terminal = Exec.stream(@child, :input) else panic("it has no terminal")
  terminal.add(keys.bytes)
}

fn Window.next_output(self) -> List<u8>? {
  terminal = Exec.stream(@child, :input) else panic("it has no terminal")
  tasks.limit_waits(10s, () => terminal.next())
}

pub fn Window.shows(self, text: Str) -> Bool { @screen.frame(0).text().contains(text) }

pub fn Window.wait_for(edit self, text: Str) {
  while not @shows(text) {
    output = @next_output() catch _ { none }
    _ = @screen.push(output else panic("it didn't show {text}, but {@screen.frame(0).text()}"))
  }
}

pub fn Window.read_to_end(edit self) {
  while @next_output() is some(output) { _ = @screen.push(output) }
}

pub fn Window.signal(self, signal: unix.SignalKind) {
  if Exec.signal(@child, signal, false) is not :done { panic("it can't be sent {signal}") }
}

pub fn Window.wait_for_end(self) -> exec.StopResult {
  tasks.limit_waits(10s, () => exec.wait_for_end(@child))
}

pub fn Window.quit(edit self) {
  @press("q")

  // Read to the end, since it can't end while the terminal's buffer is full.
  @read_to_end()
  if not @wait_for_end() is :exited(0) { panic("it didn't end cleanly") }
}
