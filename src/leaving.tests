// No way of leaving costs a run, on a simulated machine. That goes for a key or a signal, for
// asking more than once, and for a terminal that has hung.
import io
import unix
import server/scenarios { read_file, wait }
import ./helpers/head_start { HeadStart }
import ./helpers/machine { Request, Window, busy, on_machine, take_turn, warning }

const usual_requests: List<Request> = [
  :key("q"),
  :key("\x03"),
  :close,
  :signal(:term),
  :signal(:int),
  :signal(:hup),
  :signal(:quit),
]

// Makes one request, and then repeats another until the game has ended. If another game has its
// turn, it gives that up after `busy_for`.
fn Window.pester(self, first: Request, second: Request, take turn: io.File?, busy_for: Duration) {
  gap = 250ms
  @ask(first)
  for count in 1..=24 {
    wait(gap)
    if gap * count >= busy_for { turn = none }
    @ask(second)
  }
}

test "q, Ctrl-C or a signal records the finished vases, and nothing for a half-played one"
    with scenarios {
  request = each<Request>(
    :key("q"),
    :key("\x03"),
    :signal(:term),
    :signal(:int),
    :signal(:hup),
    :signal(:quit),
    :signal(:usr1),
    :signal(:usr2),
    :signal(:alrm),
    :signal(:vtalrm),
    :signal(:prof),
    :signal(:xcpu),
  )
  (start, saved) = each<(HeadStart, Str)>((:one_vase_in, "33 1 24\n"), (:clean_paws, "200 1 3\n"))
  on_machine(() => {
    game = Window.at(start)
    game.ask(request)
    expect game.process.wait_for_exit(1s) == request.status() and read_file("scores") == saved
  })
}

// Unlike the next test, this one stops asking, so the game has to end promptly by itself.
test "asking again doesn't cut short a save that's waiting for its turn" with scenarios {
  (first, second) = each<(Request, Request)>(
    (:key("q"), :key("\x03")),
    (:key("\x03"), :key("\x03")),
    (:key("q"), :signal(:term)),
    (:key("q"), :close),
  )
  is_in_time = each(true, false)
  on_machine(() => {
    game = Window.at(:one_vase_in)
    turn = take_turn()
    game.ask(first)
    wait(300ms)
    game.ask(second)
    wait(if is_in_time { 1s } else { 3700ms })
    _ = take turn
    expect game.process.wait_for_exit(1s) is some(status)
      and [first.status(), second.status()].has(status)
    expect read_file("scores") == if is_in_time { "33 1 24\n" } else { none }
    expect game.last_words() == if is_in_time { [] } else { [warning(33, 1, 24, busy)] }
  })
}

test "however often I ask to leave, my run is recorded once or I'm told" with scenarios {
  set_time_limit(120s)
  (first, second) = (each(usual_requests), each(usual_requests))

  // The second of these is already saving when it's first asked.
  (start, points, vases) = each<(HeadStart, Int, Int)>((:one_vase_in, 33, 1), (:nearly_lost, 79, 3))
  busy_for = each(1s, 4s)
  on_machine(() => {
    turn = take_turn()
    game = Window.at(start)
    wait(500ms)
    game.pester(first, second, turn, busy_for)
    expect game.process.exit_code() is some(status)
      and [first.status(), second.status()].has(status)
    if busy_for < 3s {
      expect read_file("scores") == "{points} {vases} 24\n" and game.last_words().is_empty()
    } else {
      expect read_file("scores") is none and game.last_words() == [warning(points, vases, 24, busy)]
    }
  })
}

test "on a slow disk, a signal after q doesn't cut the save short" with scenarios {
  signal = each<unix.SignalKind>(:term, :int, :hup, :quit, :xcpu)
  on_machine(() => {
    game = Window.at(:one_vase_in)
    scenarios.set_disk_fault(:slow(8s))
    game.press("q")
    game.ask(:signal(signal))
    expect game.process.wait_for_exit(1m) == signal.exit_code()
      and read_file("scores") == "33 1 24\n"
  })
}

test "a signal records the run as it stands, though the terminal has hung" with scenarios {
  set_time_limit(120s)
  signal = each<unix.SignalKind>(:term, :hup, :int, :quit)
  (start, saved) = each<(HeadStart, Text?)>(
    (:clean_paws, "200 1 3\n"),
    (:retrying_second, "33 1 24\n"),
    (:retrying_first, none),
  )
  on_machine(() => {
    game = Window.at(start, terminal: :hanging)
    wait(15s)
    game.process.signal(signal)
    expect game.process.wait_for_exit(5s) == signal.exit_code() and read_file("scores") == saved
  })
}

test "whatever the game was doing as the terminal hung, a signal saves the run or tells me"
    with scenarios {
  set_time_limit(120s)

  // The second of these ends after the hang.
  (start, points, vases) = each<(HeadStart, Int, Int)>((:one_vase_in, 33, 1), (:nearly_lost, 79, 3))

  // Each request makes it write in a different way.
  before = each<Request?>(
    none,
    :key("\r"),
    :key("q"),
    :key("\x03"),
    :key("\x1a"),
    :signal(:winch),
    :signal(:cont),
  )
  signal = each<unix.SignalKind>(:term, :int, :usr1)
  is_busy = each(false, true)
  on_machine(() => {
    turn = if is_busy { some(take_turn()) } else { none }
    game = Window.at(start, terminal: :hanging)
    wait(1s)
    if before is some(request) { game.ask(request) }
    wait(1s)
    game.process.signal(signal)
    expect game.process.wait_for_exit(4900ms) == signal.exit_code()
    expect read_file("scores") == if is_busy { none } else { "{points} {vases} 24\n" }
    expect game.last_words() == if is_busy { [warning(points, vases, 24, busy)] } else { [] }
    _ = take turn
  })
}
