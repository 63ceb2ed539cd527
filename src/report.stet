// Puts a race's results into words.
import unicode
import ./lineup { Skipped }
import ./pose
import ./race { Entry, Race }

pub fn ranking(result: Race) -> Text {
  var rows: List<List<Text>> = [["place", "design", "distance", "tilt", "clearance", "result"]]
  for entry in result.entries {
    rows.push([
      "{result.place(entry)}",
      entry.rover.name,
      distance(entry),
      tilt(entry),
      clearance(entry),
      outcome(entry),
    ])
  }

  unicode.format_table(rows, [:right, :left, :right, :right, :right, :left])
    + "Every wheel was within {pose.wheel_tolerance} mm of the ground in every pose.\n"
}

// As a table of one column, these show a name's control characters as the ranking does.
pub fn skips(skipped: [Skipped]) -> Text {
  unicode.format_table(skipped.map(variant => ["Skipped {variant.name}: {variant.reason}"]), [
    :left,
  ])
}

pub fn distance(entry: Entry) -> Text { "{entry.score.distance} mm" }
pub fn tilt(entry: Entry) -> Text { "{entry.score.tilt / 10}.{entry.score.tilt % 10}°" }
pub fn clearance(entry: Entry) -> Text { "{entry.clearance.to_fixed(0)} mm" }

pub fn outcome(entry: Entry) -> Text {
  beams = entry.rover.beams
  match entry.run.ending {
    :finished => "finished"
    :unsolvable(_) => "unsolvable pose: can't go forward with every wheel down"
    :blocked(:belly_scrape(at), _) => "scrape: belly at x = {at.x.to_fixed(0)}"
    :blocked(:arm_scrape(beam, at), _) =>
      "scrape: arm of {beams[beam].name} at x = {at.x.to_fixed(0)}"
    :blocked(:joint_limit(joint), ruled_out) => {
      limit = if ruled_out.pose.bend(joint) > 0.0 {
        "{joint.up}° nose up"
      } else {
        "{joint.down}° nose down"
      }

      "joint limit: {beams[joint.beam].name} at {limit}"
    }
  }
}
