// The one ranking that both tables and the picture's lanes go by.

// The score of one run, or of a rover's trials. It's rounded to what's shown, so that no unseen
// digit decides a place.
pub data Score {
  distance: Size,  // mm from the start line to the furthest that an axle got, or the mean of those
  finishes: Size,  // how many of the runs finished, so 0 or 1 for a single run
  tilt: Size,      // the body's greatest, in tenths of a degree
}

// A row of either table, or an entry in the picture's race.
pub trait Scored { ranked_by(self) -> Score uses nothing }

pub spec fn beats(a: Score, b: Score) -> Bool {
  if a.distance != b.distance { return a.distance > b.distance }
  if a.finishes != b.finishes { return a.finishes > b.finishes }
  a.tilt < b.tilt
}

// A lower key is better.
pub fn Score.key(self) -> (Int, Int, Int) { (-@distance, -@finishes, @tilt) }

// Equal rows stay in the order that they were given.
pub fn best_first<T: Scored + Copy>(rows: [T]) -> List<T> {
  rows.sorted_by(row => row.ranked_by().key())
}

// Returns 1 for the winner. Equal scores share a place.
pub fn place<T: Scored>(row: T, field: [T]) -> Int {
  claim result == 1 + field.count(other => beats(other.ranked_by(), row.ranked_by()))

  1 + field.count(other => other.ranked_by().key() < row.ranked_by().key())
}

// Going further always earns a better place, whatever the tilt and the finishes.
pub proof fn further_is_better<T: Scored>(field: [T], ahead: Int, behind: T) {
  require 0 <= ahead < field.size
  require field[ahead].ranked_by().distance > behind.ranked_by().distance
  claim place(field[ahead], field) < place(behind, field)
}
