// When a run is recorded and what reaches the file, on a simulated machine.
import server/scenarios { read_file, run_command, wait, write_file }
import ./best { five }
import ./helpers/head_start { HeadStart }
import ./helpers/machine { Window, on_machine }

// Stops in the 25th vase's closing film, with two lives.
fn window_before_last_card() -> Window {
  game = Window.at(:last_vase_holed)
  wait(500ms)
  expect game.shows("Points 14060 PLAY >") and game.shows("r retry for a life")
  expect read_file("scores") is none
  game
}

test "a run goes in the named file or the usual one, and is the next game's best" with scenarios {
  set_time_limit(120s)
  (option, path) = each(("--scores mine", "mine"), ("", "/home/cat/.local/share/unbreak/scores"))
  on_machine(() => {
    game = Window.open("--seed 24 {option}")
    game.press("n\r\r\r")
    wait(31s)
    expect game.leave() == 0 and read_file(path) == "33 1 24\n"
    expect Window.open(option).shows("Best score 33")
  })
}

test "a run is recorded as its last rewind ends, and not again" with scenarios {
  (keys, text) =
    each(("", "Points 79"), ("\r\r", "1 79 3 24 < this run"), ("\r\r\r", "Seed 25 Best score 79"))
  on_machine(() => {
    game = Window.at(:nearly_lost)
    expect game.shows("Lives 0 Points 58 <<<< REWIND") and read_file("scores") is none
    wait(500ms)
    expect game.shows("PLAY >") and read_file("scores") == "79 3 24\n"
    game.press(keys)
    expect game.shows(text)
    expect game.leave() == 0 and read_file("scores") == "79 3 24\n"
  })
}

test "the largest seed is shown and recorded whole, and seed 0 follows it" with scenarios {
  on_machine(() => {
    game = Window.at(:largest_seed)
    wait(500ms)
    game.press("\r\r")
    expect game.shows("1 79 3 4294967295 < this run") and read_file("scores") == "79 3 4294967295\n"
    game.press("\r")
    expect game.shows("Seed 0 Best score 79")
  })
}

test "a run that ties the fifth changes nothing, and a better one is marked" with scenarios {
  on_machine(() => {
    write_file("scores", five)
    expect Window.open("--scores scores").shows("Best score 900")
    tied = Window.at(:one_vase_in)
    expect tied.leave() == 0 and read_file("scores") == five and tied.last_words().is_empty()

    game = Window.at(:nearly_lost)
    wait(500ms)
    game.press("\r\r")
    expect game.shows("4 79 3 24 < this run")
    expect read_file("scores") == "900 6 1\n500 4 2\n79 3 7\n79 3 24\n60 2 8\n"
  })
}

test "nothing is saved of an ordinary game, or of a run with no finished vase" with scenarios {
  set_time_limit(120s)
  (keys, delay) = each(("\r\r\r", 31s), ("n\r\r\r", 1s))
  on_machine(() => {
    game = Window.open("--seed 24 --scores scores")
    game.press(keys)
    wait(delay)
    expect game.leave() == 0 and read_file("scores") is none
  })
}

test "nothing is saved of an ordinary game after a retry from its score card" with scenarios {
  set_time_limit(120s)
  on_machine(() => {
    game = Window.open("--seed 24 --scores scores")
    game.press("\r\r\r")
    wait(31s)
    game.press("\r")
    expect game.shows("You saved 33%")
    game.press("r")
    expect game.shows("READY") and game.leave() == 0 and read_file("scores") is none
  })
}

test "nothing is saved if there's no terminal" with scenarios {
  on_machine(() => {
    expect run_command("--seed 24 --scores scores").exit_code == 1 and read_file("scores") is none
  })
}

test "a vase that's retried from its card is left out of the file" with scenarios {
  (start, saved) = each<(HeadStart, Text?)>((:one_vase_in, none), (:two_vases_in, "33 1 24\n"))
  on_machine(() => {
    game = Window.at(start)
    game.press("r")
    expect game.shows("READY") and game.leave() == 0 and read_file("scores") == saved
  })
}

test "a run that's lost in a retry has that vase in the file once" with scenarios {
  set_time_limit(120s)
  on_machine(() => {
    game = Window.at(:two_vases_in)
    game.press("r\r")
    wait(30s)
    expect game.shows("Lives 0 Points 58") and read_file("scores") == "58 2 24\n"
    expect game.leave() == 0 and read_file("scores") == "58 2 24\n"
  })
}

test "a win that could be retried is recorded as the last screen comes" with scenarios {
  set_time_limit(120s)
  on_machine(() => {
    game = window_before_last_card()
    game.press("\r")
    expect game.shows("r retry for a life") and read_file("scores") is none
    game.press(each("\r", "\r\r\r"))  // The extra keys mustn't start a new game before the save.
    expect game.shows("1 14060 25 24 < this run") and read_file("scores") == "14060 25 24\n"
    expect game.leave() == 0 and read_file("scores") == "14060 25 24\n"
  })
}

test "leaving records the 25th vase, unless it's being retried" with scenarios {
  set_time_limit(120s)
  (keys, saved) = each(("", "14060 25 24\n"), ("\r", "14060 25 24\n"), ("r", "14000 24 24\n"))
  on_machine(() => {
    game = window_before_last_card()
    game.press(keys)
    expect game.leave() == 0 and read_file("scores") == saved
  })
}

test "a retry of the 25th vase can lose the run, which is recorded once" with scenarios {
  set_time_limit(120s)
  on_machine(() => {
    game = window_before_last_card()
    game.press("r\r")
    wait(16s)
    expect game.shows("Lives 0 Points 14060 PLAY >") and read_file("scores") == "14060 25 24\n"
    game.press("\r\r")
    expect game.shows("You lost.") and game.leave() == 0 and read_file("scores") == "14060 25 24\n"
  })
}

test "a game lists the run of another that was open at the same time" with scenarios {
  on_machine(() => {
    games = [Window.at(:nearly_lost), Window.at(:nearly_lost)]
    wait(500ms)
    games[1].press("\r\r")
    expect games[1].shows("2 79 3 24 < this run") and read_file("scores") == "79 3 24\n79 3 24\n"
  })
}

test "whatever fails as two games leave together, no run is lost or doubled" with scenarios {
  set_time_limit(120s)
  on_machine(() => {
    write_file("scores", "900 6 1\n20 1 9\n")
    games = [Window.at(:one_vase_in), Window.at(:one_vase_in)]
    statuses = simulate(() => {
      for game in games { game.process.type_text("q") }
      games.map(game => game.process.wait_for_exit(1m))
    })

    said_saved = [0, 1].count(index => {
      statuses[index] == 0 and not games[index].process.terminal_output().contains("wasn't saved")
    })

    saved = read_file("scores") else panic("the file is gone")
    count = saved.count("33 1 24")
    expect said_saved <= count <= 2 and saved == "900 6 1\n{"33 1 24\n".repeat(count)}20 1 9\n"
  })
}
