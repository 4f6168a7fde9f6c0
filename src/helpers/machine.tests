// A simulated machine, on which games run as processes and share a disk.
import io
import tasks
import unix
import extra/tui
import server/scenarios { HostProcess, main_host, start_command, wait }
import /test/other_game
import ../main
import ./head_start { HeadStart }

pub fn on_machine(setting: Str = "HOME=/home/cat", story: fn()) {
  scenarios.run(main.main, autostart: false, settings: [setting], other_programs: play_from, story)
}

// A hanging terminal takes just the first screen.
pub table TerminalKind | hangs_after: Duration {
  working              | forever
  hanging              | 100ms
}

// Beside main, the machine has a program for each HeadStart, which saves to the file "scores".
fn play_from(name: Str) -> u8 {
  start = HeadStart.from_name(name) else panic("there's no program {name}")
  kind = TerminalKind.from_name(Env.args()[0]) else panic("its argument is a TerminalKind")
  hangs_at = Clock.monotonic() + kind.hangs_after
  with Stdout = Hanging { hangs_at } { main.play(start.game(), :named("scores")) }
}

// A terminal that stops taking output for good.
type Hanging { hangs_at: MonotonicTime }

Hanging is Stdout {
  forward flush

  // This would block the whole program, so that it could do nothing more.
  fn write(self, data: [u8]) {
    if Clock.monotonic() >= @hangs_at { tasks.quit(99) }
    Stdout.write(data)
  }

  fn write_unbuffered(self, data: [u8], more_ms: Int) -> Stdout.write_unbuffered {
    if Clock.monotonic() < @hangs_at or data.size < 2 {
      return Stdout.write_unbuffered(data, more_ms)
    }

    _ = tasks.sleep(forever)
    _ = tasks.uncanceled(forever, () => tasks.sleep(Duration.from_ms(more_ms)))
    :torn(1)
  }
}

// A game on a terminal of 80 by 24.
pub data Window { process: HostProcess }

pub fn Window.open(arguments: Str, program: Str = "main") -> Window {
  process = start_command(arguments, program, has_terminal: true)
  wait(200ms)
  Window { process }
}

pub fn Window.at(start: HeadStart, terminal: TerminalKind = :working) -> Window {
  Window.open(terminal.name, program: start.name)
}

pub fn Window.shows(self, text: Str) -> Bool {
  var screen = tui.Pane.new(80, 24, 0)
  _ = screen.push(@process.terminal_output().bytes)
  screen.frame(0).text().words().list().join(" ").contains(text)
}

pub fn Window.press(self, keys: Str) {
  @process.type_text(keys)
  wait(200ms)
}

pub fn Window.leave(self, request: Request = :key("q")) -> Int? {
  expect @process.exit_code() is none
  @ask(request)
  @process.wait_for_exit(10s)
}

// What a player or the system can ask of a game.
pub type Request = key(Text) | signal(unix.SignalKind) | close

// Returns the exit status after this request to leave.
pub fn Request.status(self) -> Int {
  match self {
    :key(key) => if key == "q" { 0 } else { 130 }
    :signal(signal) => signal.exit_code()
    :close => 129
  }
}

pub fn Window.ask(self, request: Request) {
  if @process.exit_code() is not none { return }
  match request {
    :key(key) => @process.type_text(key)
    :signal(signal) => @process.signal(signal)
    :close => {
      @process.close_input()
      @process.signal(:hup)
    }
  }
}

// Returns the lines that the game has logged. Unlike a real terminal, a scene's gets each at once,
// even while the screen is up.
pub fn Window.last_words(self) -> List<Text> {
  logged = @process.terminal_output().split_text("unbreak: ").list()
  logged[1..].map(rest => "unbreak: {rest.lines()[0]}")
}

pub fn warning(points: Int, vases: Int, seed: Int, reason: Str) -> Text {
  "unbreak: this run wasn't saved (points {points}, vases {vases}, seed {seed}): {reason}"
}

// Takes the turn to save, as another game would, until the result is dropped.
pub fn take_turn() -> io.File { main_host().run_function(() => other_game.take_turn(".")) }

// Why a run isn't saved if the other game keeps its turn.
pub const busy = `"scores": it's busy`
