// Puts a race's results into words.
import unicode
import ./design { Design }
import ./heat { Heat }
import ./lineup { Skipped }
import ./pose
import ./race { Outcome }
import ./ranking
import ./trials { Cause, Trials }

const footer: Text =
  "Every wheel was within {pose.wheel_tolerance} mm of the ground in every pose.\n"

pub fn heat_table(result: Heat) -> Text {
  var rows: List<List<Text>> = [["place", "design", "distance", "tilt", "clearance", "result"]]
  for row in result.rows {
    rows.push([
      "{ranking.place(row, result.rows)}",
      row.rover.name,
      distance(row.score.distance),
      tilt(row.score.tilt),
      clearance(row.clearance),
      ending(row),
    ])
  }

  unicode.format_table(rows, [:right, :left, :right, :right, :right, :left]) + footer
}

pub fn trials_table(result: Trials) -> Text {
  var rows: List<List<Text>> = [
    ["place", "design", "finished", "distance", "tilt", "clearance", "worst seed", "stops"],
  ]
  for row in result.rows {
    rows.push([
      "{ranking.place(row, result.rows)}",
      row.rover.name,
      "{row.score.finishes}/{result.series.count}",
      distance(row.score.distance),
      tilt(row.score.tilt),
      clearance(row.clearance),
      "{row.worst_seed}",
      stops(row.rover, row.stops),
    ])
  }

  unicode.format_table(rows, [:right, :left, :right, :right, :right, :right, :right, :left])
    + footer
}

fn stops(rover: Design, counts: Map<Cause, Int>) -> Text {
  if counts.is_empty() { return "none" }
  counts
    .map((cause, count) => (count, cause_name(rover, cause)))
    .sorted_by(((count, name)) => (-count, bare_letters(name), name))
    .map(((count, name)) => "{count} {name}")
    .join(", ")
}

fn cause_name(rover: Design, cause: Cause) -> Text {
  match cause {
    :belly => "belly"
    :arm(beam) => "arm of {rover.beams[beam].name}"
    :limit(beam) => "limit of {rover.beams[beam].name}"
    :unsolvable => "unsolvable"
  }
}

// Drops the case and the accents, which alphabetical order ignores.
fn bare_letters(name: Str) -> List<Char> {
  unicode.nfd(unicode.lower(name)).char_list().filter(c => unicode.char_width(c) > 0)
}

// As a table of one column, these show a name's control characters as the ranking does.
pub fn skips(skipped: [Skipped]) -> Text {
  unicode.format_table(skipped.map(variant => ["Skipped {variant.name}: {variant.reason}"]), [
    :left,
  ])
}

pub fn distance(mm: Int) -> Text { "{mm} mm" }
pub fn tilt(tenths: Int) -> Text { "{tenths / 10}.{tenths % 10}°" }
pub fn clearance(mm: F64) -> Text { "{mm.to_fixed(0)} mm" }

pub fn ending(outcome: Outcome) -> Text {
  beams = outcome.rover.beams
  match outcome.ending {
    :finished => "finished"
    :unsolvable(_) => "unsolvable pose: can't go forward with every wheel down"
    :blocked(:belly_scrape(at), _) => "scrape: belly at x = {at.x.to_fixed(0)}"
    :blocked(:arm_scrape(beam, at), _) =>
      "scrape: arm of {beams[beam].name} at x = {at.x.to_fixed(0)}"
    :blocked(:joint_limit(joint), ruled_out) => {
      limit = if ruled_out.pose.bend(joint) > 0.0 {
        "{joint.up}° nose up"
      } else {
        "{joint.down}° nose down"
      }

      "joint limit: {beams[joint.beam].name} at {limit}"
    }
  }
}
