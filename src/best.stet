// The best runs of Nine Lives, and how they're written down.
import ./run { vase_count }

const kept_count = 5

// What clean paws on every vase come to.
const max_points = 15_000

pub type Points = Int where 0 <= it <= max_points
pub type VaseCount = Int where 1 <= it <= vase_count

pub data Entry { points: Points, vases: VaseCount, seed: u32 }

// The most points come first.
pub type Best { pub readonly entries: List<Entry> = [] }
  claim @entries.size <= 5
  claim every place, entry in @entries {
    every ahead in @entries[..place] { ahead.points >= entry.points }
  }

pub fn Best.new() -> Best { Best {} }

// Returns the run's position, or none if it isn't among the best.
pub fn Best.add(edit self, entry: Entry) -> Size? {
  // It goes behind all that have as many points, unless there are five of those.
  spec ahead = (old @entries).count(other => other.points >= entry.points)
  claim if ahead < 5 { result == ahead } else { result is none and @entries == old @entries }
  claim if result is some(place) { @entries[place] == entry }
  claim @entries.size == min((old @entries).size + 1, 5)

  // An earlier run leaves only if it was fifth, and this one beats it.
  claim every place, was in old @entries {
    if was.points >= entry.points {
      @entries[place] == was
    } else {
      place == 4 or @entries[place + 1] == was
    }
  }

  place = @entries.find_where(other => other.points < entry.points) else @entries.size
  if place == kept_count { return none }
  @entries.insert(place, entry)
  @entries.truncate(kept_count)
  place
}

pub fn Best.encode(self) -> List<u8> {
  @entries.map(entry => "{entry.points} {entry.vases} {entry.seed}\n").join("").into_bytes()
}

// Returns none if this isn't a list that the game could have kept.
pub fn Best.decode(saved: [u8]) -> Best? {
  text = try saved.utf8()
  var best = Best.new()
  for line in text.lines() {
    if line.is_blank() { continue }
    last_place = best.entries.size
    if best.add(try parse_entry(line)) != last_place { return none }
  }

  best
}

fn parse_entry(line: Str) -> Entry? {
  [points, vases, seed] = line.words().list() else return none
  Entry {
    points: try Points.of(try points.parse_digits(10)),
    vases: try VaseCount.of(try vases.parse_digits(10)),
    seed: try u32.of(try seed.parse_digits(10)),
  }
}
