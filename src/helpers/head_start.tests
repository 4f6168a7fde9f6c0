// Runs that are already under way, since drawing a whole one is slow.
import ../best { Entry }
import ../game { Game }
import ./player

// These are on seed 24, unless they name another.
pub type HeadStart =
  | one_vase_in      // on the first score card, with 33 points
  | two_vases_in     // on the second, with 58
  | retrying_first   // in the rewind of a retry from the first card
  | retrying_second  // the same from the second card
  | nearly_lost      // half a second before the run is lost, with 79 points
  | largest_seed     // the same on seed 4294967295
  | clean_paws       // in the second rewind of seed 3, with 200 points
  | last_vase_holed  // half a second before the 25th vase is left with a hole
  | long_sitting     // after 100 runs that couldn't be saved

pub const damaged = "the scores file is damaged"

table seed_of(start: HeadStart) -> u32 {
  :clean_paws   => 3
  :largest_seed => 4_294_967_295
  else          => 24
}

pub fn HeadStart.game(self) -> Game {
  var game = player.nine_lives(seed_of(self))
  match self {
    :one_vase_in => {
      player.sit_through(edit game)
      game.go_on()
    }
    :two_vases_in => {
      for _ in 0..2 { player.sit_through(edit game) }
      game.go_on()
    }
    :retrying_first | :retrying_second => {
      if self is :retrying_second { player.sit_through(edit game) }
      player.sit_through(edit game)
      game.go_on()
      game.retry()
      player.start_rewind(edit game)
    }
    :nearly_lost | :largest_seed => {
      for _ in 0..2 { player.sit_through(edit game) }
      player.start_rewind(edit game)
      while game.round.time() > -0.5 { game.tick() }  // Half a second is left.
    }
    :clean_paws => {
      player.mend(edit game)
      player.start_rewind(edit game)
    }
    :last_vase_holed => {
      for _ in 0..24 { player.mend(edit game) }
      player.start_rewind(edit game)
      while game.round.time() > -0.5 { game.tick() }
    }
    :long_sitting => for seed in 0..u32(100) {
      game.note_unsaved(Entry { points: 79, vases: 3, seed }, damaged)
    }
  }

  game
}
