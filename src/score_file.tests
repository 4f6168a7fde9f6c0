import file_details
import system { FakeDisk, FakeEnv }
import tasks
import ./best { five }

with Env = FakeEnv.new(), Fs, Disk, FileInfo, FileControl = FakeDisk.new()

const idle_run = Entry { points: 79, vases: 3, seed: 24 }
const five_with_idle_run = "900 6 1\n500 4 2\n79 3 7\n79 3 24\n60 2 8\n"

fn file() -> ScoreFile { :named("scores") }

test "a missing or empty file has no runs, until one is added" {
  if each(true, false) { io.save("scores", "") }
  expect file().read() == Best.new()
  (best, place) = file().add(idle_run)
  expect place == 0 and file().read() == best and io.read_text("scores") == "79 3 24\n"
}

test "a run that isn't among the best doesn't even tidy the file" {
  io.save("scores", "{five}\n")
  expect file().add(Entry { ..idle_run, points: 33 }).1 is none
  expect io.read_text("scores") == "{five}\n"
}

test "a damaged file is left as it is" {
  io.save("scores", "hello")
  expect file().read() fails Damaged {}
  expect file().add(idle_run) fails Damaged {}
  expect io.read_text("scores") == "hello"
}

test "a file that can't be read or written is left as it is" {
  io.save("scores", five)
  if each(true, false) { Fs.denied = ["scores"] } else { Fs.free_bytes = 0 }
  expect file().add(idle_run) fails io.Error { .. }
  expect Fs.files.get("scores") == five.bytes
}

test "a device isn't read, since it might never answer" {
  device: ScoreFile = :named("/dev/null")
  expect device.read() fails io.Error { reason: :not_file, .. }
  expect device.add(idle_run) fails io.Error { reason: :not_file, .. }
}

// All that can stand in the way of a save, and what the player should hear of it.
table Obstacle | reason: Str {
  folder       | "it's a folder"
  pipe         | "it's a pipe, a socket or a device"
  device       | "it's a pipe, a socket or a device"
  damaged      | "the scores file is damaged"
  huge         | "too large"
  unreadable   | "access is denied"
  read_only    | "access is denied"
  no_folder    | "no such file or folder"
  in_a_file    | "isn't a folder"
}

fn Obstacle.make(self) -> Path {
  match self {
    :folder => io.make_folders("it")
    :pipe => file_details.make_pipe("it", 0o600)
    :device => return "/dev/null"
    :damaged => io.save("it", "hello")
    :huge => io.save("it", five.repeat(10_000))
    :unreadable | :read_only => {
      io.save("it", five)
      file_details.chmod("it", if self is :read_only { 0o400 } else { 0 })
    }
    :no_folder => return "it/scores"
    :in_a_file => {
      io.save("it", five)
      return "it/scores"
    }
  }

  "it"
}

test "whatever is in the way, even behind a link, is named truly and left as it is" {
  obstacle = each(Obstacle.all)
  var path = obstacle.make(), true_reason = obstacle.reason
  if each(false, true) {
    file_details.make_symlink(path, "link")
    path = "link"
    if obstacle is :no_folder { true_reason = "it's a link to a file that's missing" }
  }

  files = copy Fs.files
  reason = {
    _ = ScoreFile.named(path).add(idle_run)
    "it was saved"
  } catch e {
    "{e}"
  }

  expect reason.contains(true_reason) and Fs.files == files
}

test "the usual place follows XDG_DATA_HOME or else HOME, and only a save makes its folder" {
  Env.vars["HOME"] = "/home/cat"
  (data_home, folder) = each(("/data", "/data/unbreak"), ("", "/home/cat/.local/share/unbreak"))
  Env.vars["XDG_DATA_HOME"] = data_home
  expect ScoreFile.usual.read() == Best.new() and not Fs.is_folder(folder)
  _ = ScoreFile.usual.add(idle_run)
  expect Fs.files.get("{folder}/scores") == "79 3 24\n".bytes
}

test "runs that are added at once are all kept, each in a place of its own" {
  places = simulate(only: [], () => tasks.map_index(3, _ => file().add(idle_run).1))
  expect places.has(0) and places.has(1) and places.has(2)
  expect io.read_text("scores") == "79 3 24\n".repeat(3)
}

test "a power cut during a save leaves the old five or the new" {
  io.save("scores", five)
  Disk.power_loss_after = each(0..12)
  _ = file().add(idle_run) catch _ {}
  Disk.restart(each(0..6))
  expect [five, five_with_idle_run].has(io.read_text("scores"))
}
