// These tests run games as processes on a simulated machine, where they share a disk.
import file_details
import io
import unix
import server/scenarios { main_host, read_file, wait, write_file }
import ./best { five }
import ./helpers/head_start { HeadStart, damaged }
import ./helpers/machine { Request, Window, busy, on_machine, take_turn, warning }

test "a run goes in the named file or the usual one, and is the next game's best" with scenarios {
  set_time_limit(120s)
  (option, path) = each(("--scores mine", "mine"), ("", "/home/cat/.local/share/unbreak/scores"))
  on_machine(() => {
    game = Window.open("--seed 24 {option}")
    game.press("n\r\r\r")
    wait(31s)
    expect game.leave() == 0 and read_file(path) == "33 1 24\n"
    expect Window.open(option).shows("Best score 33")
  })
}

test "nothing is saved of an ordinary game, or of a run with no finished vase" with scenarios {
  set_time_limit(120s)
  (keys, delay) = each(("\r\r\r", 31s), ("n\r\r\r", 1s))
  on_machine(() => {
    game = Window.open("--seed 24 --scores scores")
    game.press(keys)
    wait(delay)
    expect game.leave() == 0 and read_file("scores") is none
  })
}

test "a run is recorded as its last rewind ends, and not again" with scenarios {
  (keys, text) =
    each(("", "Points 79"), ("\r\r", "1 79 3 24 < this run"), ("\r\r\r", "Seed 25 Best score 79"))
  on_machine(() => {
    game = Window.at(:nearly_lost)
    expect game.shows("Lives 0 Points 58 <<<< REWIND") and read_file("scores") is none
    wait(500ms)
    expect game.shows("PLAY >") and read_file("scores") == "79 3 24\n"
    game.press(keys)
    expect game.shows(text)
    expect game.leave() == 0 and read_file("scores") == "79 3 24\n"
  })
}

test "q or Ctrl-C records the finished vases, and nothing for a half-played one" with scenarios {
  (key, status) = each(("q", 0), ("\x03", 130))
  on_machine(() => {
    game = Window.at(:clean_paws)
    expect game.leave(:key(key)) == status and read_file("scores") == "200 1 3\n"
  })
}

test "a signal records the run too" with scenarios {
  on_machine(() => {
    game = Window.at(:clean_paws)
    game.process.signal(:term)
    expect game.process.wait_for_exit(10s) == 143 and read_file("scores") == "200 1 3\n"
  })
}

test "a run that ties the fifth changes nothing, and a better one is marked" with scenarios {
  on_machine(() => {
    write_file("scores", five)
    expect Window.open("--scores scores").shows("Best score 900")
    tied = Window.at(:one_vase_in)
    expect tied.leave() == 0 and read_file("scores") == five and tied.last_words().is_empty()

    game = Window.at(:nearly_lost)
    wait(500ms)
    game.press("\r\r")
    expect game.shows("4 79 3 24 < this run")
    expect read_file("scores") == "900 6 1\n500 4 2\n79 3 7\n79 3 24\n60 2 8\n"
  })
}

test "a game lists the run of another that was open at the same time" with scenarios {
  on_machine(() => {
    games = [Window.at(:nearly_lost), Window.at(:nearly_lost)]
    wait(500ms)
    games[1].press("\r\r")
    expect games[1].shows("2 79 3 24 < this run") and read_file("scores") == "79 3 24\n79 3 24\n"
  })
}

test "with a damaged file, standard error says so, and so does the last screen" with scenarios {
  (delay, keys, is_on_last_screen) =
    each((0s, "", false), (500ms, "\r", false), (500ms, "\r\r", true))
  on_machine(() => {
    write_file("scores", "hello")
    expect Window.open("--scores scores").shows("n for Nine Lives")
    game = Window.at(:nearly_lost)
    wait(delay)
    game.press(keys)
    expect game.shows("This run wasn't saved.") == is_on_last_screen
    expect game.leave() == 0 and read_file("scores") == "hello"
    (points, vases) = if delay == 0s { (58, 2) } else { (79, 3) }
    expect game.last_words() == [warning(points, vases, 24, damaged)]
  })
}

test "whatever fails as two games leave together, no run is lost or doubled" with scenarios {
  set_time_limit(120s)
  on_machine(() => {
    write_file("scores", "900 6 1\n20 1 9\n")
    games = [Window.at(:one_vase_in), Window.at(:one_vase_in)]
    statuses = simulate(() => {
      for game in games { game.process.type_text("q") }
      games.map(game => game.process.wait_for_exit(1m))
    })

    said_saved = [0, 1].count(index => {
      statuses[index] == 0 and not games[index].process.terminal_output().contains("wasn't saved")
    })

    saved = read_file("scores") else panic("the file is gone")
    count = saved.count("33 1 24")
    expect said_saved <= count <= 2 and saved == "900 6 1\n{"33 1 24\n".repeat(count)}20 1 9\n"
  })
}

test "a vase that's retried from its card is left out of the file" with scenarios {
  (start, saved) = each<(HeadStart, Text?)>((:one_vase_in, none), (:two_vases_in, "33 1 24\n"))
  on_machine(() => {
    game = Window.at(start)
    game.press("r")
    expect game.shows("READY") and game.leave() == 0 and read_file("scores") == saved
  })
}

test "a run that's lost in a retry has that vase in the file once" with scenarios {
  set_time_limit(120s)
  on_machine(() => {
    game = Window.at(:two_vases_in)
    game.press("r\r")
    wait(30s)
    expect game.shows("Lives 0 Points 58") and read_file("scores") == "58 2 24\n"
    expect game.leave() == 0 and read_file("scores") == "58 2 24\n"
  })
}

// Stops in the 25th vase's closing film, with two lives.
fn window_before_last_card() -> Window {
  game = Window.at(:last_vase_holed)
  wait(500ms)
  expect game.shows("Points 14060 PLAY >") and game.shows("r retry for a life")
  expect read_file("scores") is none
  game
}

test "a win that could be retried is recorded as the last screen comes" with scenarios {
  set_time_limit(120s)
  on_machine(() => {
    game = window_before_last_card()
    game.press("\r")
    expect game.shows("r retry for a life") and read_file("scores") is none
    game.press(each("\r", "\r\r\r"))  // The extra keys mustn't start a new game before the save.
    expect game.shows("1 14060 25 24 < this run") and read_file("scores") == "14060 25 24\n"
    expect game.leave() == 0 and read_file("scores") == "14060 25 24\n"
  })
}

test "leaving records the 25th vase, unless it's being retried" with scenarios {
  set_time_limit(120s)
  (keys, saved) = each(("", "14060 25 24\n"), ("\r", "14060 25 24\n"), ("r", "14000 24 24\n"))
  on_machine(() => {
    game = window_before_last_card()
    game.press(keys)
    expect game.leave() == 0 and read_file("scores") == saved
  })
}

test "a retry of the 25th vase can lose the run, which is recorded once" with scenarios {
  set_time_limit(120s)
  on_machine(() => {
    game = window_before_last_card()
    game.press("r\r")
    wait(16s)
    expect game.shows("Lives 0 Points 14060 PLAY >") and read_file("scores") == "14060 25 24\n"
    game.press("\r\r")
    expect game.shows("You lost.") and game.leave() == 0 and read_file("scores") == "14060 25 24\n"
  })
}

test "nothing is saved of an ordinary game after a retry from its score card" with scenarios {
  set_time_limit(120s)
  on_machine(() => {
    game = Window.open("--seed 24 --scores scores")
    game.press("\r\r\r")
    wait(31s)
    game.press("\r")
    expect game.shows("You saved 33%")
    game.press("r")
    expect game.shows("READY") and game.leave() == 0 and read_file("scores") is none
  })
}

test "a folder that --scores names is called a folder, and left empty" with scenarios {
  on_machine(() => {
    main_host().run_function(() => io.make_folders("scores"))
    game = Window.at(:one_vase_in)
    expect game.leave() == 0
      and game.last_words() == [warning(33, 1, 24, `"scores": it's a folder`)]
    expect main_host().run_function(() => io.list_names("scores")).is_empty()
  })
}

fn link(target: Path, at: Path) {
  main_host().run_function(() => file_details.make_symlink(target, at))
}

fn is_link(path: Path) -> Bool {
  main_host().run_function(() => io.stat_no_follow(path)?.kind == :link)
}

test "the usual file may be a link to another folder, and stays one" with scenarios {
  set_time_limit(120s)
  usual: Path = "/home/cat/.local/share/unbreak/scores"
  (option, is_damaged) = each(("", false), ("--scores {usual.display()}", false), ("", true))
  on_machine(() => {
    write_file(
      "/dotfiles/best",
      if is_damaged { "hello" } else { "900 6 1\n500 4 2\n79 3 7\n60 2 8\n20 1 9\n" },
    )
    main_host().run_function(() => io.make_folders("/home/cat/.local/share/unbreak"))
    link("/dotfiles/best", usual)
    game = Window.open("--seed 24 {option}")
    expect game.shows("Best score 900") != is_damaged
    game.press("n\r\r\r")
    wait(31s)
    expect game.leave() == 0 and is_link(usual)
    expect read_file("/dotfiles/best")
      == if is_damaged { "hello" } else { "900 6 1\n500 4 2\n79 3 7\n60 2 8\n33 1 24\n" }
    expect game.process.terminal_output().contains("the scores file is damaged") == is_damaged
  })
}

// The ways in which a player's links can lead from the usual place to /dotfiles/scores.
type Linking = file | missing_file | chain | folder

test "wherever the usual place is, a run goes where its links lead, and nowhere else"
    with scenarios {
  set_time_limit(120s)
  (setting, parent) = each<(Str, Path)>(
    ("HOME=/home/cat", "/home/cat/.local/share"),
    ("XDG_DATA_HOME=/data", "/data"),
    ("LOCALAPPDATA=/local", "/local"),
  )
  linking = each(Linking.all)
  on_machine(setting, () => {
    write_file("/dotfiles/other", "mine")
    earlier = if linking is :missing_file { "" } else { "900 6 1\n" }
    if linking is not :missing_file { write_file("/dotfiles/scores", earlier) }
    (folder, usual): (Path, Path) = ("{parent}/unbreak", "{parent}/unbreak/scores")
    main_host()
      .run_function(() => io.make_folders(if linking is :folder { parent } else { folder }))
    match linking {
      :file | :missing_file => link("/dotfiles/scores", usual)
      :chain => {
        link("dotfiles/scores", "/current")
        link("/current", usual)
      }
      :folder => link("/dotfiles", folder)
    }

    game = Window.open("--seed 24")
    game.press("n\r\r\r")
    wait(31s)
    expect game.leave() == 0 and read_file("/dotfiles/scores") == "{earlier}33 1 24\n"
    expect is_link(if linking is :folder { folder } else { usual })
    expect read_file("/dotfiles/other") == "mine"
  })
}

test "each run that wasn't saved is listed at the end, oldest first" with scenarios {
  set_time_limit(120s)
  on_machine(() => {
    write_file("scores", "hello")
    game = Window.at(:nearly_lost)
    wait(500ms)
    game.press("\r\r\r")
    expect game.shows("Seed 25")
    game.press("n\r\r\r")
    wait(31s)
    game.press("\r")
    expect game.leave() == 0 and read_file("scores") == "hello"
    expect game.last_words() == [
      "unbreak: this run wasn't saved (points 79, vases 3, seed 24): the scores file is damaged",
      "unbreak: this run wasn't saved (points 34, vases 1, seed 25): the scores file is damaged",
    ]
  })
}

test "wherever and however I leave, there's one line just if my run couldn't be saved"
    with scenarios {
  set_time_limit(120s)
  better_five = "80 3 1\n".repeat(5)
  (before, after) = each(("hello", "hello"), ("", "79 3 24\n"), (better_five, better_five))

  // These lead to the film, the card, the last screen, the title, an ordinary game and a new run.
  keys = each("", "\r", "\r\r", "\r\r\r", "\r\r\r\r", "\r\r\rn\r")
  request = each<Request>(:key("q"), :key("\x03"), :signal(:term))
  on_machine(() => {
    write_file("scores", before)
    game = Window.at(:nearly_lost)
    wait(500ms)
    game.press(keys)
    expect game.leave(request) == request.status() and read_file("scores") == after
    expect game.last_words() == if before == "hello" { [warning(79, 3, 24, damaged)] } else { [] }
  })
}

test "asking again doesn't cut short a save that's waiting for its turn" with scenarios {
  (first, second) = each<(Request, Request)>(
    (:key("q"), :key("\x03")),
    (:key("\x03"), :key("\x03")),
    (:key("q"), :signal(:term)),
    (:key("q"), :close),
  )
  is_in_time = each(true, false)
  on_machine(() => {
    game = Window.at(:one_vase_in)
    turn = take_turn()
    game.ask(first)
    wait(300ms)
    game.ask(second)
    wait(if is_in_time { 1s } else { 3700ms })
    _ = take turn
    expect game.process.wait_for_exit(1s) is some(status)
      and [first.status(), second.status()].has(status)
    expect read_file("scores") == if is_in_time { "33 1 24\n" } else { none }
    expect game.last_words() == if is_in_time { [] } else { [warning(33, 1, 24, busy)] }
  })
}

const requests: List<Request> = [
  :key("q"),
  :key("\x03"),
  :close,
  :signal(:term),
  :signal(:int),
  :signal(:hup),
  :signal(:quit),
]

// Makes one request, and then repeats another until the game has ended. If another game has its
// turn, it gives that up after `busy_for`.
fn Window.pester(self, first: Request, second: Request, take turn: io.File?, busy_for: Duration) {
  gap = 250ms
  @ask(first)
  for count in 1..=24 {
    wait(gap)
    if gap * count >= busy_for { turn = none }
    @ask(second)
  }
}

test "however often I ask to leave, my run is recorded once or I'm told" with scenarios {
  set_time_limit(120s)
  (first, second) = (each(requests), each(requests))

  // The second of these is already saving when it's first asked.
  (start, points, vases) = each<(HeadStart, Int, Int)>((:one_vase_in, 33, 1), (:nearly_lost, 79, 3))
  busy_for = each(1s, 4s)
  on_machine(() => {
    turn = take_turn()
    game = Window.at(start)
    wait(500ms)
    game.pester(first, second, turn, busy_for)
    expect game.process.exit_code() is some(status)
      and [first.status(), second.status()].has(status)
    if busy_for < 3s {
      expect read_file("scores") == "{points} {vases} 24\n" and game.last_words().is_empty()
    } else {
      expect read_file("scores") is none and game.last_words() == [warning(points, vases, 24, busy)]
    }
  })
}

test "any signal that's commonly used to end a program records the run" with scenarios {
  signal =
    each<unix.SignalKind>(:term, :int, :hup, :quit, :usr1, :usr2, :alrm, :vtalrm, :prof, :xcpu)
  on_machine(() => {
    game = Window.at(:one_vase_in)
    game.process.signal(signal)
    expect game.process.wait_for_exit(1s) == signal.exit_code()
      and read_file("scores") == "33 1 24\n"
  })
}

test "every warning reaches the terminal, however many there are" with scenarios {
  on_machine(() => {
    game = Window.at(:long_sitting)
    expect game.leave() == 0
    expect game.last_words() == List.filled_by(100, seed => warning(79, 3, seed, damaged))

    // That's more than would be held back for it, so they have to follow the screen.
    expect not game.process.terminal_output().cut_text("\x1b[?1049l").0.contains("unbreak: ")
  })
}

test "on a slow disk, a signal after q doesn't cut the save short" with scenarios {
  signal = each<unix.SignalKind>(:term, :int, :hup, :quit)
  on_machine(() => {
    game = Window.at(:one_vase_in)
    scenarios.set_disk_fault(:slow(8s))
    game.press("q")
    game.ask(:signal(signal))
    expect game.process.wait_for_exit(1m) == signal.exit_code()
      and read_file("scores") == "33 1 24\n"
  })
}

test "a signal records the run as it stands, though the terminal has hung" with scenarios {
  set_time_limit(120s)
  signal = each<unix.SignalKind>(:term, :hup, :int, :quit)
  (start, saved) = each<(HeadStart, Text?)>(
    (:clean_paws, "200 1 3\n"),
    (:retrying_second, "33 1 24\n"),
    (:retrying_first, none),
  )
  on_machine(() => {
    game = Window.at(start, terminal: :hanging)
    wait(15s)
    game.process.signal(signal)
    expect game.process.wait_for_exit(5s) == signal.exit_code() and read_file("scores") == saved
  })
}

test "whatever the game was doing as the terminal hung, a signal saves the run or tells me"
    with scenarios {
  set_time_limit(120s)

  // The second of these ends after the hang.
  (start, points, vases) = each<(HeadStart, Int, Int)>((:one_vase_in, 33, 1), (:nearly_lost, 79, 3))

  // Each request makes it write in a different way.
  before = each<Request?>(
    none,
    :key("\r"),
    :key("q"),
    :key("\x03"),
    :key("\x1a"),
    :signal(:winch),
    :signal(:cont),
  )
  signal = each<unix.SignalKind>(:term, :int, :usr1)
  is_busy = each(false, true)
  on_machine(() => {
    turn = if is_busy { some(take_turn()) } else { none }
    game = Window.at(start, terminal: :hanging)
    wait(1s)
    if before is some(request) { game.ask(request) }
    wait(1s)
    game.process.signal(signal)
    expect game.process.wait_for_exit(4900ms) == signal.exit_code()
    expect read_file("scores") == if is_busy { none } else { "{points} {vases} 24\n" }
    expect game.last_words() == if is_busy { [warning(points, vases, 24, busy)] } else { [] }
    _ = take turn
  })
}
