// Races a whole lineup over many seeded grounds, and sums up each rover's runs as they end.
import parallel
import ./design { Design }
import ./drive { Ending, Step }
import ./ground { Ground }
import ./lineup { Lineup }
import ./race { Outcome, Race }
import ./terrain

pub type Count = Int where 1 <= it <= 1000, "has to be between 1 and 1000"

// The grounds of `count` seeds in a row.
pub data Series { first_seed: Int, count: Count, length: terrain.Length, rocks: terrain.RockSize }

pub fn Series.ground(self, seed: Int) -> Ground { terrain.generate(seed, @length, @rocks) }

// What stopped a run. A joint's two limits are one cause.
pub type Cause = belly | arm(beam: Int) | limit(beam: Int) | unsolvable

// One rover's runs, in the units of a run's score.
pub data Row {
  rover: Design,
  finishes: Int,
  distance: Int,   // the mean
  tilt: Int,       // the greatest
  clearance: F64,  // the least
  worst_seed: Int,
  stops: Map<Cause, Int>,
}

// The rows go from best to worst, with equal ones in the file's order. The race that's shown has
// each design's highest row, on the top row's worst seed.
pub data Trials { series: Series, rows: List<Row>, shown: Race }

pub fn hold(entered: Lineup, series: Series, step: Step) -> Trials {
  rows =
    parallel.map(entered.rovers, rover => tally(rover, series, step)).sorted_by(row => row.key())
  leaders = entered.leaders(rows.map(row => row.rover))
  Trials { series, rows, shown: race.race(leaders, series.ground(rows[0].worst_seed), step) }
}

fn tally(rover: Design, series: Series, step: Step) -> Row {
  var total = 0, finishes = 0, tilt = 0, clearance = F64.infinity(), stops = Map<Cause, Int>()
  var worst: race.Score? = none, worst_seed = series.first_seed
  for i in 0..series.count {
    run = trial(rover, series, i, step)
    total += run.score.distance
    tilt = max(tilt, run.score.tilt)
    if run.clearance < clearance { clearance = run.clearance }
    match cause_of(run.ending) {
      some(cause) => stops.increment(cause)
      none => finishes += 1
    }

    if worst is some(score) and not (score.key() < run.score.key()) { continue }
    worst = run.score
    worst_seed = series.first_seed + i
  }

  Row { rover, finishes, distance: mean(total, series.count), tilt, clearance, worst_seed, stops }
}

fn trial(rover: Design, series: Series, index: Int, step: Step) -> Outcome {
  race.alone(rover, series.ground(series.first_seed + index), step)
}

fn cause_of(ending: Ending) -> Cause? {
  match ending {
    :finished => none
    :unsolvable(_) => :unsolvable
    :blocked(:belly_scrape(_), _) => :belly
    :blocked(:arm_scrape(beam, _), _) => :arm(beam)
    :blocked(:joint_limit(joint), _) => :limit(joint.beam)
  }
}

// A half is rounded up.
fn mean(total: Int, count: Count) -> Int { (2 * total + count).floor_div(2 * count) }

// A lower key is better.
fn Row.key(self) -> (Int, Int, Int) { (-@distance, -@finishes, @tilt) }

// Returns 1 for the winner. Rows that are equal in all that ranks them share a place.
pub fn Trials.place(self, row: Row) -> Int { 1 + @rows.count(other => other.key() < row.key()) }
