// Scores files that are links, on a simulated machine.
import file_details
import io
import server/scenarios { main_host, read_file, wait, write_file }
import ./helpers/machine { Window, on_machine, warning }

// The ways in which a player's links can lead from the usual place to /dotfiles/scores.
type Linking = file | missing_file | chain | folder

fn link(target: Path, at: Path) {
  main_host().run_function(() => file_details.make_symlink(target, at))
}

fn is_link(path: Path) -> Bool {
  main_host().run_function(() => io.stat_no_follow(path)?.kind == :link)
}

test "the usual file may be a link to another folder, and stays one" with scenarios {
  set_time_limit(120s)
  usual: Path = "/home/cat/.local/share/unbreak/scores"
  (option, is_damaged) = each(("", false), ("--scores {usual.display()}", false), ("", true))
  on_machine(() => {
    write_file(
      "/dotfiles/best",
      if is_damaged { "hello" } else { "900 6 1\n500 4 2\n79 3 7\n60 2 8\n20 1 9\n" },
    )
    main_host().run_function(() => io.make_folders("/home/cat/.local/share/unbreak"))
    link("/dotfiles/best", usual)
    game = Window.open("--seed 24 {option}")
    expect game.shows("Best score 900") != is_damaged
    game.press("n\r\r\r")
    wait(31s)
    expect game.leave() == 0 and is_link(usual)
    expect read_file("/dotfiles/best")
      == if is_damaged { "hello" } else { "900 6 1\n500 4 2\n79 3 7\n60 2 8\n33 1 24\n" }
    expect game.process.terminal_output().contains("the scores file is damaged") == is_damaged
  })
}

test "wherever the usual place is, a run goes where its links lead, and nowhere else"
    with scenarios {
  set_time_limit(120s)
  (setting, parent) = each<(Str, Path)>(
    ("HOME=/home/cat", "/home/cat/.local/share"),
    ("XDG_DATA_HOME=/data", "/data"),
    ("LOCALAPPDATA=/local", "/local"),
  )
  linking = each(Linking.all)
  on_machine(setting, () => {
    write_file("/dotfiles/other", "mine")
    earlier = if linking is :missing_file { "" } else { "900 6 1\n" }
    if linking is not :missing_file { write_file("/dotfiles/scores", earlier) }
    (folder, usual): (Path, Path) = ("{parent}/unbreak", "{parent}/unbreak/scores")
    main_host()
      .run_function(() => io.make_folders(if linking is :folder { parent } else { folder }))
    match linking {
      :file | :missing_file => link("/dotfiles/scores", usual)
      :chain => {
        link("dotfiles/scores", "/current")
        link("/current", usual)
      }
      :folder => link("/dotfiles", folder)
    }

    game = Window.open("--seed 24")
    game.press("n\r\r\r")
    wait(31s)
    expect game.leave() == 0 and read_file("/dotfiles/scores") == "{earlier}33 1 24\n"
    expect is_link(if linking is :folder { folder } else { usual })
    expect read_file("/dotfiles/other") == "mine"
  })
}

test "a link to a missing file makes that file, but not its folder" with scenarios {
  has_folder = each(true, false)
  on_machine(() => {
    if has_folder { main_host().run_function(() => io.make_folders("/dotfiles")) }
    link("/dotfiles/best", "scores")
    game = Window.at(:one_vase_in)
    expect game.leave() == 0 and is_link("scores")
    if has_folder {
      expect read_file("/dotfiles/best") == "33 1 24\n" and game.last_words().is_empty()
    } else {
      expect not main_host().run_function(() => io.exists("/dotfiles"))
      expect game.last_words()
        == [warning(33, 1, 24, "it's a link to a file that's missing and can't be made")]
    }
  })
}
