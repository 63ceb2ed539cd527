// Races a whole lineup over many seeded grounds, and sums up each rover's runs as they end.
import parallel
import ./design { Design }
import ./drive { Ending, Step }
import ./ground { Ground }
import ./lineup { Lineup }
import ./race { Outcome, Race }
import ./ranking { Score, Scored, beats, best_first }
import ./terrain

pub type Count = Int where 1 <= it <= 1000, "has to be between 1 and 1000"

// A rover's trials are shared among the cores this many at a time, so that memory doesn't grow.
const batch_size = 128

// The grounds of `count` seeds in a row.
pub data Series { first_seed: Int, count: Count, length: terrain.Length, rocks: terrain.RockSize }

pub fn Series.ground(self, seed: Int) -> Ground { terrain.generate(seed, @length, @rocks) }

// What stopped a run. A joint's two limits are one cause.
pub type Cause = belly | arm(beam: Int) | limit(beam: Int) | unsolvable

// One rover's runs, summed up.
pub data Row {
  rover: Design,
  score: Score,
  clearance: F64,  // the least
  worst_seed: Int,
  stops: Map<Cause, Int>,
}

pub Row is Scored {
  fn ranked_by(self) -> Score { @score }
}

// The rows go from best to worst, with equal ones in the file's order. The race that's shown has
// each design's highest row, on the top row's worst seed.
pub data Trials { series: Series, rows: List<Row>, shown: Race }

pub fn hold(entered: Lineup, series: Series, step: Step) -> Trials {
  // Each rover has one row, which sums up its own runs and depends on no other rover.
  claim result.rows.size == entered.rovers.size and result.series == series
  claim every rover in entered.rovers {
    any row in result.rows { identical(row, tally(rover, series, step)) }
  }

  claim every row in result.rows {
    any rover in entered.rovers { identical(row, tally(rover, series, step)) }
  }

  claim every i in 0..result.rows.size {
    every j in i + 1..result.rows.size { not beats(result.rows[j].score, result.rows[i].score) }
  }

  claim result.rows.size > 0
    and identical(result.shown.course, series.ground(result.rows[0].worst_seed))

  claim before race.race(leaders, _, _) {
    if design.all_apart(entered.rovers) { design.all_apart(leaders) }
  }

  rows = best_first(parallel.map(entered.rovers, rover => tally(rover, series, step)))
  ranked = rows.map(row => row.rover)
  prove every rover in ranked {
    any own in entered.rovers { identical(rover, own) }
  }

  leaders = entered.leaders(ranked)
  Trials { series, rows, shown: race.race(leaders, series.ground(rows[0].worst_seed), step) }
}

fn tally(rover: Design, series: Series, step: Step) -> Row {
  // The row counts one run for each seed, and no other.
  spec runs = range_list(0, series.count).map(i => trial(rover, series, i, step))
  claim identical(result.rover, rover)
  claim is_mean(result.score.distance, runs.sum(run => run.score.distance), series.count)
  claim result.score.finishes == runs.count(run => run.ending is :finished)
  claim counts_stops(result.stops, runs)
  claim is_greatest_tilt(result.score.tilt, runs) and is_least_clearance(result.clearance, runs)
  claim is_first_worst(result.worst_seed - series.first_seed, runs)

  var total = 0, finishes = 0, tilt = 0, clearance = F64.infinity(), stops = Map<Cause, Int>()
  var worst: Score? = none, worst_seed = series.first_seed
  var batch = List<Outcome>(), first = 0
  for i in 0..series.count {
    // The batch holds the runs from `first` on, and is used up before the next one is driven.
    invariant 0 <= first <= i <= first + batch.size <= series.count
    invariant every k in 0..batch.size { identical(batch[k], runs[first + k]) }
    invariant total == runs[..i].sum(run => run.score.distance)
    invariant finishes == runs[..i].count(run => run.ending is :finished)
    invariant counts_stops(stops, runs[..i])
    invariant is_greatest_tilt(tilt, runs[..i]) and is_least_clearance(clearance, runs[..i])
    invariant match worst {
      none => i == 0
      some(score) => is_first_worst(worst_seed - series.first_seed, runs[..i])
        and score == runs[worst_seed - series.first_seed].score
    }

    if i == first + batch.size {
      first = i
      size = min(batch_size, series.count - i)
      batch = parallel.filled_by(size, k => trial(rover, series, i + k, step))
    }

    run = batch[i - first]
    prove identical(run, runs[i])
    total += run.score.distance
    tilt = max(tilt, run.score.tilt)
    if run.clearance < clearance { clearance = run.clearance }
    match cause_of(run.ending) {
      some(cause) => stops.increment(cause)
      none => finishes += 1
    }

    if worst is some(score) and not (score.key() < run.score.key()) { continue }
    worst = run.score
    worst_seed = series.first_seed + i
  }

  score = Score { distance: mean(total, series.count), finishes, tilt }
  Row { rover, score, clearance, worst_seed, stops }
}

// It's less than a half below the exact mean, or at most a half above it.
spec fn is_mean(shown: Int, total: Int, count: Int) -> Bool {
  -count <= 2 * (total - shown * count) < count
}

spec fn counts_stops(stops: Map<Cause, Int>, runs: [Outcome]) -> Bool {
  every cause: Cause {
    (stops.get(cause) else 0) == runs.count(run => cause_of(run.ending) == cause)
  }
}

spec fn is_greatest_tilt(tilt: Int, runs: [Outcome]) -> Bool {
  (every run in runs { run.score.tilt <= tilt })
    and (tilt == 0 or any run in runs { run.score.tilt == tilt })
}

spec fn is_least_clearance(clearance: F64, runs: [Outcome]) -> Bool {
  (every run in runs { not (run.clearance < clearance) })
    and (clearance == F64.infinity() or any run in runs { run.clearance == clearance })
}

// No run is worse than this one, and every earlier one is better.
spec fn is_first_worst(at: Int, runs: [Outcome]) -> Bool {
  0 <= at < runs.size and every i, run in runs {
    not beats(runs[at].score, run.score) and (i >= at or beats(run.score, runs[at].score))
  }
}

fn trial(rover: Design, series: Series, index: Int, step: Step) -> Outcome {
  spec course = terrain.generate(series.first_seed + index, series.length, series.rocks)
  claim identical(result, race.alone(rover, course, step))

  race.alone(rover, series.ground(series.first_seed + index), step)
}

fn cause_of(ending: Ending) -> Cause? {
  match ending {
    :finished => none
    :unsolvable(_) => :unsolvable
    :blocked(:belly_scrape(_), _) => :belly
    :blocked(:arm_scrape(beam, _), _) => :arm(beam)
    :blocked(:joint_limit(joint), _) => :limit(joint.beam)
  }
}

fn mean(total: Int, count: Count) -> Int {
  claim is_mean(result, total, count)

  (2 * total + count).floor_div(2 * count)
}
