// The panel beside a lane, with a rover's name, its results and the lengths of its arms.
import markup
import ./lettering
import ./motion { number }
import ./race { Entry }
import ./report

// In pixels.
pub const width = 330.0
pub const least_height = 230.0
const margin = 16.0
const room = width - margin - 4.0
const pitch = 22.0

// The title and each beam's arms are broken into rows.
pub type Panel { title: List<Text>, facts: List<(Text, Text)>, beams: List<List<Text>> }

pub fn Panel.new(entry: Entry, place: Int) -> Panel {
  rover = entry.outcome.rover
  Panel {
    title: lettering.wrap("{place}. {rover.name}", 19.0, room),
    facts: [
      ("Distance", report.distance(entry.outcome.score.distance)),
      ("Greatest tilt", report.tilt(entry.outcome.score.tilt)),
      ("Least belly clearance", report.clearance(entry.outcome.clearance)),
    ],
    beams: rover.beams.map(beam => {
      arms =
        beam.ends.map(end => "{number(rover.arm(beam, end).length(), 0)} to {rover.name_of(end)}")
      lettering.wrap("{beam.name}: {arms.join(", ")}", 12.0, room)
    }),
  }
}

// It grows by each row that a long name adds.
pub fn Panel.height(self) -> F64 {
  least_height + @drop() + (@arm_pitch() * F64(@beams.sum(rows => rows.size - 1))).ceil()
}

// Returns how far the title pushes the rest down.
fn Panel.drop(self) -> F64 { pitch * F64(@title.size - 1) }

fn Panel.arm_pitch(self) -> F64 { min(18.0, 66.0 / F64(@beams.size)) }

pub fn Panel.draw(self, height: F64) -> Html {
  var rows = List<Html>()
  for i, (label, value) in @facts {
    y = 70.0 + @drop() + pitch * F64(i)
    rows.push(
      "<text x='{margin}' y='{y}'>{label}</text><text class='right' x='{width - margin}' y='{y}'>{value}</text>\n"
    )
  }

  var above = 0
  for arms in @beams {
    y = 160.0 + @drop() + F64(above) * @arm_pitch()
    rows.push(
      "<text class='quiet' x='{margin}' y='{number(y)}'>{lettering.stacked(arms, margin, @arm_pitch())}</text>\n"
    )
    above += arms.size
  }

  """
    <rect width='{width}' height='{height}' fill='#20222f'/>
    <rect width='5' height='{height}' fill='currentColor'/>
    <text class='name' x='{margin}' y='36'>{lettering.stacked(@title, margin, pitch)}</text>
    <text class='quiet' x='{margin}' y='{142.0 + @drop()}'>Arm lengths, in mm</text>{rows}
    """
}
