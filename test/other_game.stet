// Stands in for another game that's in the middle of a save, on a real disk or a simulated one.
import io

// io.update takes its turn by locking these two bytes of a hidden file, which has this name for a
// file that's called scores. Neither is documented, so a new toolchain may change them.
const hidden_name = ".scores.01986b0b27400fb2.saving~"
const lock_offset = 1 << 62

// Takes the turn to save the folder's scores, and keeps it until the result is dropped.
pub fn take_turn(folder: Path) -> io.File {
  hidden = io.open_to_write("{folder}/{hidden_name}")
  :done = Disk.lock(hidden.handle, lock_offset, 2, :exclusive) else panic("it's locked already")
  hidden
}
