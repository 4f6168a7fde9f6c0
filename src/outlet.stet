// Stands between the view and the terminal, so that a terminal which has stopped taking output
// can't keep the view from ending. Output goes into a backlog, and any wait to send it can be
// canceled.
import screen_io { ScreenIo }
import terminal

pub shared port Backlog = Unsent { add, contents, remove_first }

pub type Unsent { bytes: List<u8> = [] }

pub fn Unsent.new() -> Unsent { Unsent {} }

fn Unsent.add(edit self, data: [u8]) { @bytes.extend(data) }

fn Unsent.contents(self) -> List<u8> { @bytes }

fn Unsent.remove_first(edit self, count: Size) { @bytes.remove_range(0, count) }

// Waits for the terminal to take the backlog, and returns false if that wait was cut short.
pub fn flush() -> Bool {
  unsent = Backlog.contents()
  taken = match Stdout.write_unbuffered(unsent, 0) {
    // Nothing more can be shown on one that has failed.
    :done | :failed(_) | :malformed => unsent.size
    :torn(count) => count
    :canceled | :timed_out => 0
  }

  Backlog.remove_first(taken)
  taken == unsent.size
}

// Provide this inside `with ScreenIo = screen.io()`.
pub data Outlet { screen: terminal.Screen }

pub Outlet is ScreenIo {
  forward size, palette, is_full_screen, hold, release, read

  fn write(self, text: Str) { Backlog.add(text) }

  fn draw(self, text: Str) -> ScreenIo.draw {
    Backlog.add(text)
    _ = flush()
    :done
  }

  // This writes too, to take the screen back after SIGCONT. A draw follows it.
  fn wait_for_resize(self) -> ScreenIo.wait_for_resize {
    with Stdout = IntoBacklog {}, ScreenIo = @screen.io() { ScreenIo.wait_for_resize() }
  }

  fn suspend(self) -> ScreenIo.suspend {
    if flush() { ScreenIo.suspend() } else { :canceled }
  }
}

type IntoBacklog {}

IntoBacklog is Stdout {
  forward write_unbuffered

  fn write(self, data: [u8]) { Backlog.add(data) }

  fn flush(self) -> Stdout.flush { :done }
}
