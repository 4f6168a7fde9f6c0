// A full scores file. Other modules' tests use this and `decoded` too.
pub const five = "900 6 1\n500 4 2\n79 3 7\n60 2 8\n33 1 9\n"

pub fn decoded(text: Str) -> Best { Best.decode(text) else panic("it's damaged") }

test "a run that only ties the fifth isn't kept, and a better one goes behind its equals" {
  var best = decoded(five)
  expect best.add(Entry { points: 33, vases: 1, seed: 24 }) is none
  expect best.encode() == five.bytes
  expect best.add(Entry { points: 79, vases: 3, seed: 24 }) == 3
  expect best.encode() == "900 6 1\n500 4 2\n79 3 7\n79 3 24\n60 2 8\n".bytes
}

test "after any runs, the best five are kept and read back" (runs: List<Entry>, has_ties: Bool) {
  var best = Best.new(), all = List<Entry>()
  for run in runs {
    entry = Entry { ..run, points: if has_ties { run.points % 3 } else { run.points } }
    ahead = all.count(other => other.points >= entry.points)
    place = best.add(entry)
    if ahead < 5 { expect place == ahead } else { expect place is none }
    all.push(entry)
    expect best.entries == all.sorted_by(other => -other.points).first_items(5)
    expect Best.decode(best.encode()) == best
  }
}

test "nothing at all means no runs, and spacing doesn't matter" {
  expect decoded(each("", "\n")) == Best.new()
  expect decoded(each("79 3 24", "79 3 24\r\n", "\n 79  3\t24\n\n")).encode() == "79 3 24\n".bytes
}

test "anything else is damaged" {
  text = each(
    "hello",
    "79 3 24\nhello\n",
    "79 3\n",
    "79 3 24 1\n",
    "-79 3 24\n",
    "15001 25 24\n",
    "99999999999999999999 3 24\n",
    "79 0 24\n",
    "79 26 24\n",
    "79 3 4294967296\n",
    "33 1 9\n79 3 24\n",
    "6 1 1\n5 1 1\n4 1 1\n3 1 1\n2 1 1\n1 1 1\n",
  )
  expect Best.decode(text) is none and Best.decode([0xff]) is none
}
