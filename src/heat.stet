// Races a whole lineup over one ground, and keeps the poses only of the rovers that are drawn.
import parallel
import ./drive { Step }
import ./ground { Ground }
import ./lineup { Lineup }
import ./race { Outcome, Race }
import ./ranking { beats, best_first }

// The rows go from best to worst, with equal ones in the file's order. The race that's shown has
// each design's highest row.
pub data Heat { rows: List<Outcome>, shown: Race }

pub fn hold(entered: Lineup, course: Ground, step: Step) -> Heat {
  // Each rover has one row, which is from the run that it would have alone.
  claim result.rows.size == entered.rovers.size
  claim every rover in entered.rovers {
    any row in result.rows { identical(row, race.alone(rover, course, step)) }
  }

  claim every row in result.rows {
    any rover in entered.rovers { identical(row, race.alone(rover, course, step)) }
  }

  claim every i in 0..result.rows.size {
    every j in i + 1..result.rows.size { not beats(result.rows[j].score, result.rows[i].score) }
  }

  claim identical(result.shown.course, course)

  // If every rover will be drawn, none has to be driven twice.
  if entered.design_names().size == entered.rovers.size {
    shown = race.race(entered.rovers, course, step)
    return Heat { rows: shown.entries.map(entry => entry.outcome), shown }
  }

  rows = best_first(parallel.map(entered.rovers, rover => race.alone(rover, course, step)))
  Heat { rows, shown: race.race(entered.leaders(rows.map(row => row.rover)), course, step) }
}
