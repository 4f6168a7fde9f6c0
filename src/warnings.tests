// What the player is told of a run that wasn't saved, on a simulated machine.
import io
import server/scenarios { main_host, read_file, wait, write_file }
import ./helpers/head_start { damaged }
import ./helpers/machine { Request, Window, on_machine, warning }

test "with a damaged file, standard error says so, and so does the last screen" with scenarios {
  (delay, keys, is_on_last_screen) =
    each((0s, "", false), (500ms, "\r", false), (500ms, "\r\r", true))
  on_machine(() => {
    write_file("scores", "hello")
    expect Window.open("--scores scores").shows("n for Nine Lives")
    game = Window.at(:nearly_lost)
    wait(delay)
    game.press(keys)
    expect game.shows("This run wasn't saved.") == is_on_last_screen
    expect game.leave() == 0 and read_file("scores") == "hello"
    (points, vases) = if delay == 0s { (58, 2) } else { (79, 3) }
    expect game.last_words() == [warning(points, vases, 24, damaged)]
  })
}

test "a folder that --scores names is called a folder, and left empty" with scenarios {
  on_machine(() => {
    main_host().run_function(() => io.make_folders("scores"))
    game = Window.at(:one_vase_in)
    expect game.leave() == 0
      and game.last_words() == [warning(33, 1, 24, `"scores": it's a folder`)]
    expect main_host().run_function(() => io.list_names("scores")).is_empty()
  })
}

test "each run that wasn't saved is listed at the end, oldest first" with scenarios {
  set_time_limit(120s)
  on_machine(() => {
    write_file("scores", "hello")
    game = Window.at(:nearly_lost)
    wait(500ms)
    game.press("\r\r\r")
    expect game.shows("Seed 25")
    game.press("n\r\r\r")
    wait(31s)
    game.press("\r")
    expect game.leave() == 0 and read_file("scores") == "hello"
    expect game.last_words() == [
      "unbreak: this run wasn't saved (points 79, vases 3, seed 24): the scores file is damaged",
      "unbreak: this run wasn't saved (points 34, vases 1, seed 25): the scores file is damaged",
    ]
  })
}

test "wherever and however I leave, there's one line just if my run couldn't be saved"
    with scenarios {
  set_time_limit(120s)
  better_five = "80 3 1\n".repeat(5)
  (before, after) = each(("hello", "hello"), ("", "79 3 24\n"), (better_five, better_five))

  // These lead to the film, the card, the last screen, the title, an ordinary game and a new run.
  keys = each("", "\r", "\r\r", "\r\r\r", "\r\r\r\r", "\r\r\rn\r")
  request = each<Request>(:key("q"), :key("\x03"), :signal(:term))
  on_machine(() => {
    write_file("scores", before)
    game = Window.at(:nearly_lost)
    wait(500ms)
    game.press(keys)
    expect game.leave(request) == request.status() and read_file("scores") == after
    expect game.last_words() == if before == "hello" { [warning(79, 3, 24, damaged)] } else { [] }
  })
}

test "a damaged file gets its one line after a signal on a hung terminal" with scenarios {
  on_machine(() => {
    write_file("scores", "hello")
    game = Window.at(:one_vase_in, terminal: :hanging)
    game.press("\r\r\r")
    wait(15s)
    game.process.signal(:term)
    expect game.process.wait_for_exit(5s) == 143 and read_file("scores") == "hello"
    expect game.last_words() == [warning(33, 1, 24, damaged)]
  })
}

test "every warning reaches the terminal, however many there are" with scenarios {
  on_machine(() => {
    game = Window.at(:long_sitting)
    expect game.leave() == 0
    expect game.last_words() == List.filled_by(100, seed => warning(79, 3, seed, damaged))

    // That's more than would be held back for it, so they have to follow the screen.
    expect not game.process.terminal_output().cut_text("\x1b[?1049l").0.contains("unbreak: ")
  })
}
