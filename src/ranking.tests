data Named { name: Text, score: Score }

Named is Scored {
  fn ranked_by(self) -> Score { @score }
}

fn scored(name: Str, distance: Size, finishes: Size, tilt: Size) -> Named {
  Named { name, score: Score { distance, finishes, tilt } }
}

test "distance comes first, then finishes, then tilt, and ties share a place" {
  // The finishes are those of single runs, and then those of trials.
  (short, most, fewer) = each((0, 1, 0), (9, 5, 4))
  rows = best_first([
    scored("short and level", 899, short, 0),
    scored("first twin", 900, most, 300),
    scored("stuck on the line", 900, fewer, 10),
    scored("second twin", 900, most, 300),
    scored("steady", 900, most, 299),
  ])
  expect rows.map(row => "{place(row, rows)} {row.name}").join(", ")
    == "1 steady, 2 first twin, 2 second twin, 4 stuck on the line, 5 short and level"
}
