// Takes only as many bytes as it has room for.
shared type SlowTerminal { room: Size = 0, shown: List<u8> = [] }

fn SlowTerminal.make_room(edit self, room: Size) { @room = room }

SlowTerminal is Stdout {
  fn write(self, _data: [u8]) { panic("this would block") }

  fn flush(self) -> Stdout.flush { panic("this would block") }

  fn write_unbuffered(edit self, data: [u8], _more_ms: Int) -> Stdout.write_unbuffered {
    taken = min(data.size, @room)
    @shown.extend(data[..taken])
    if taken == data.size { :done } else if taken == 0 { :canceled } else { :torn(taken) }
  }
}

test "however often its waits are cut short, the terminal gets each byte once and in order" (
  steps: List<(List<u8>, u8)>,
) with Stdout = SlowTerminal {}, Backlog = Unsent.new() {
  var sent = List<u8>()
  for (data, room) in steps {
    Backlog.add(data)
    sent.extend(data)
    Stdout.make_room(room % 8)
    is_flushed = flush()
    expect is_flushed == (Stdout.shown == sent)
      and concat([Stdout.shown, Backlog.contents()]) == sent
  }
}
