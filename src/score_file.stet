// The file that the best runs are kept in.
import io
import settings
import ./best { Best, Entry }

pub type ScoreFile = named(Path) | usual

pub type Damaged {}

pub Damaged is Shown {
  fn text(self) -> LogLine { "the scores file is damaged" }
}

pub type BrokenLink {}

pub BrokenLink is Shown {
  fn text(self) -> LogLine { "it's a link to a file that's missing and can't be made" }
}

// Five runs take 100 bytes at most, so a huge file that was named by mistake needn't be read.
const max_bytes = 65_536

// The screen is frozen during a save, so it doesn't wait forever for a game that has been stopped.
const wait_for_turn = 3s

pub fn ScoreFile.read(self) -> Best {
  saved = io.read(@path(), max_bytes) catch io.Error { reason: :missing, .. } { [] }
  Best.decode(saved) else fail Damaged {}
}

// Returns the best runs, with any that other games have added, and this one's position among them.
pub fn ScoreFile.add(self, entry: Entry) -> (Best, Size?) {
  if self is :usual { io.make_folders(usual_folder()) }
  var best = Best.new(), place: Size? = none
  path = @path()
  io.update(path, max_bytes, wait_for_turn, contents => {
    saved = contents else []
    best = Best.decode(saved) else fail Damaged {}
    place = best.add(entry)
    if place is none { copy saved } else { best.encode() }
  }) catch io.Error(e) {
    // A save says that access is denied even if a link only leads into a missing folder.
    if e.reason is :denied and is_broken_link(path) { fail BrokenLink {} }
    fail e
  }

  (best, place)
}

fn ScoreFile.path(self) -> Path {
  path: Path = match self {
    :named(named) => named
    :usual => "{usual_folder()}/scores"
  }

  // Reading a pipe or a terminal would hold up the game for good.
  if io.stat(path) is some(found) and found.kind is not :file {
    fail io.error(path, if found.kind is :folder { :is_folder } else { :not_file })
  }

  path
}

fn is_broken_link(path: Path) -> Bool {
  io.stat(path) is none and io.stat_no_follow(path) is not none
}

fn usual_folder() -> Path {
  settings.path("XDG_DATA_HOME/unbreak")
    else settings.path("LOCALAPPDATA/unbreak")
    else settings.path("HOME/.local/share/unbreak")
    else fail settings.invalid("HOME", "it isn't set")
}
