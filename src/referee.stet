// Decides what becomes of the two pieces of a break.

// What the referee sees of the two pieces. A drift is how many pats a piece is from its course, and
// is negative if it's to the left. `is_due` says that this is the moment of their break.
pub data Standing { are_touching: Bool, is_due: Bool, first_drift: Int, second_drift: Int }

pub type Verdict = wait | join | lose_first | lose_second

pub fn verdict(standing: Standing) -> Verdict {
  claim if standing.are_touching { result is :join }
  claim if not standing.are_touching and not standing.is_due { result is :wait }
  claim if standing.is_due { result is not :wait }
  claim if result is :join {
    standing.are_touching or standing.first_drift == standing.second_drift
  }

  // Of two that miss, the one that's nearer its course is kept.
  claim if result is :lose_first { standing.first_drift.abs() >= standing.second_drift.abs() }
  claim if result is :lose_second { standing.second_drift.abs() >= standing.first_drift.abs() }

  // A piece that's on course is never lost.
  claim if standing.first_drift == 0 { result is not :lose_first }
  claim if standing.second_drift == 0 { result is not :lose_second }

  if standing.are_touching { return :join }
  if not standing.is_due { return :wait }

  // A pat at the last instant counts, although its piece is still sliding.
  if standing.first_drift == standing.second_drift { return :join }
  if standing.first_drift.abs() > standing.second_drift.abs() { :lose_first } else { :lose_second }
}
