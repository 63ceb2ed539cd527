// Lays out the race as one animated SVG, with a lane for each design in the order of the ranking.
import markup
import ./design { Design }
import ./geometry { Point, point }
import ./keyframes
import ./motion { Timeline, number, shifted }
import ./overview
import ./panel { Panel }
import ./pose { Pose }
import ./race { Entry, Race }
import ./ranking
import ./report
import ./rover_art
import ./scenery
import ./tires { Thickness }

// In pixels.
const page_width = 1200.0
const edge = 20.0
const header_height = 72.0
const view_width = page_width - panel.width - 2.0 * edge
const lane_gap = 10.0

const pixels_per_second = 130.0
const pause_seconds = 4.0  // before the race starts again
const style: Html = embed "style.html"

// What all the lanes share. `pen` is how many millimeters a pixel covers.
type Stage { timeline: Timeline, pen: F64, lane_height: F64 }

// `thickness` is that of the tires that the rovers have on. `worst_seed` is given if the race is
// one of many trials.
pub fn draw(result: Race, thickness: Thickness = 0.0, worst_seed: Int? = none) -> Text {
  stage = Stage(result)
  map = overview.draw(result, stage.timeline, view_width)
  top = header_height + overview.height(result) + lane_gap
  var lanes = List<Html>()
  for i, entry in result.entries {
    corner = point(edge, top + F64(i) * (stage.lane_height + lane_gap))
    place = ranking.place(entry, result.entries)
    lanes.push(shifted(corner, lane(entry, place, overview.color_class(i), stage)))
  }

  height = number(top + F64(lanes.size) * (stage.lane_height + lane_gap) + edge - lane_gap)
  page: Html = """
    <svg xmlns='http://www.w3.org/2000/svg' viewBox='0 0 {page_width} {height}'>
    <title>Six Wheels Over Craters</title>{style}
    <defs>{rover_art.definitions}{scenery.definitions}
    <clipPath id='panel'><rect width='{panel.width}' height='{stage.lane_height}'/></clipPath>
    <clipPath id='view'><rect width='{view_width}' height='{stage.lane_height}'/></clipPath>
    {scenery.draw(result.course, 2.0 * view_width * stage.pen, stage.pen)}</defs>
    <rect width='100%' height='100%' fill='#14151f'/>
    <text class='title' x='{edge}' y='42'>Six Wheels Over Craters</text>{seed_note(worst_seed)}
    <text class='quiet' x='{edge}' y='63'>One course of {number(result.course.length())} mm{tire_note(thickness)}, ranked by distance and then by tilt. Wheels are solved to within {pose.wheel_tolerance} mm of the ground.</text>
    {shifted(point(edge + panel.width, header_height), map)}
    {lanes}</svg>

    """
  page.xml()
}

fn tire_note(thickness: Thickness) -> Text {
  if thickness == 0.0 { "" } else { ", {tires.caption(thickness)}" }
}

fn seed_note(worst_seed: Int?) -> Html {
  seed = worst_seed else return ""
  "<text class='right' x='{page_width - edge}' y='42'>This race is on seed {seed}, the worst seed of the table's top row.</text>"
}

// Every lane has the same scale, at which each rover stays in view however it tilts.
fn Stage.new(result: Race) -> Stage {
  var pen = 0.0, rolled = 0.0, lane_height = 0.0
  for entry in result.entries {
    rover = entry.outcome.rover
    (low, high) = rover.bounds()
    pen = max(pen, (high.x - low.x) / (0.6 * view_width))
    for stance in entry.stances {
      pen = max(pen, vertical_reach(rover, stance.pose) / (panel.least_height / 2.0 - 24.0))
    }

    rolled = max(rolled, entry.last().rolled)
    lane_height = max(lane_height, Panel(entry, ranking.place(entry, result.entries)).height())
  }

  speed = pixels_per_second * pen
  length = rolled + pause_seconds * speed
  Stage { timeline: Timeline { length, seconds: length / speed }, pen, lane_height }
}

// Returns the box around a rover's body, pivots and wheels.
fn bounds(rover: Design, now: Pose) -> (Point, Point) {
  var points = now.pivots + rover.body.map(corner => now.on_body(rover, corner))
  for i, wheel in rover.wheels {
    rim = point(wheel.radius, wheel.radius)
    points.extend([now.axles[i].minus(rim), now.axles[i].plus(rim)])
  }

  geometry.bounds(points)
}

fn vertical_reach(rover: Design, now: Pose) -> F64 {
  (low, high) = bounds(rover, now)
  (high.y - low.y) / 2.0
}

fn lane(entry: Entry, place: Int, color: Str, stage: Stage) -> Html {
  frames = keyframes.choose(entry.outcome.rover, entry.stances)
  cues = stage.timeline.cues(frames.map(frame => frame.rolled))
  rover = rover_art.draw(entry.outcome.rover, frames, cues, stage.pen)
  end = entry.last().rolled
  spot = stage.timeline.shown_from(end, trouble_spot(entry, stage.pen))
  """
    <g class='{color}'>
    <g clip-path='url(#panel)'>{Panel(entry, place).draw(stage.lane_height)}</g>
    <g transform='translate({panel.width})' clip-path='url(#view)'>
    {followed(entry, stage, "<use href='#ground'/>{rover}{spot}")}
    {stage.timeline.shown_from(end, banner(entry))}</g></g>

    """
}

// Shows the world through a camera that follows the rover. It only looks up now and then, so that
// the rover jolts and the ground doesn't.
fn followed(entry: Entry, stage: Stage, world: Html) -> Html {
  glances = keyframes.spaced(entry.stances, 60.0 * stage.pen)
  cues = stage.timeline.cues(glances.map(glance => glance.rolled))
  centers = glances.map(glance => {
    (low, high) = bounds(entry.outcome.rover, glance.pose)
    low.toward(high, 0.5)
  })

  // The far hills slide by more slowly than the ground does.
  drifts = centers.map(center => point((centers[0].x - center.x) / stage.pen / 5.0, 0.0))
  (least, most) = geometry.bounds(drifts)
  hills: Html = "<rect x='{number(-most.x)}' width='{number(view_width + most.x - least.x)}' height='{stage.lane_height}' fill='url(#hills)'/>"
  zoom = number(1.0 / stage.pen, 8)
  """
    <rect width='{view_width}' height='{stage.lane_height}' fill='url(#sky)'/>{cues.moved(drifts, hills)}
    <g transform='translate({number(0.42 * view_width)},{stage.lane_height / 2.0 - 2.0}) scale({zoom},-{zoom})'>
    {cues.moved(centers.map(center => center.scaled(-1.0)), world)}</g>
    """
}

// Rings the place that scraped, or the joint that ran out of travel.
fn trouble_spot(entry: Entry, pen: F64) -> Html {
  at = match entry.outcome.ending {
    :finished | :unsolvable(_) => return ""
    :blocked(:belly_scrape(scraped), _) | :blocked(:arm_scrape(_, scraped), _) => scraped
    :blocked(:joint_limit(joint), ruled_out) => ruled_out.pose.pivots[joint.beam]
  }

  scenery.upright(at, pen, "<circle class='spot' r='15' stroke-width='2.5'/>")
}

fn banner(entry: Entry) -> Html {
  words = report.ending(entry.outcome)
  width = 8.0 * F64(words.char_count()) + 28.0
  fill = if entry.outcome.is_finished() { "#1f7a48" } else { "#b3262e" }
  """
    <rect x='{view_width - 12.0 - width}' y='12' width='{width}' height='28' rx='14' fill='{fill}'/>
    <text class='middle' x='{view_width - 12.0 - width / 2.0}' y='31'>{words}</text>
    """
}
