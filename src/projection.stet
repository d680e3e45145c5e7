// Flattens the sky onto a disc of radius 1, stereographically. The zenith is the centre and the
// horizon the rim. North is at the top and east on the right, as on a site plan.
import math { tau }
import ./shapes { Crown, Panel, Shape }
import ./vector { Vector }

// As in SVG, y grows downward.
pub data Mark { x: F64, y: F64 }

pub fn Mark.distance(self, other: Mark) -> F64 { (@x - other.x).hypot(@y - other.y) }

// The direction may have any length.
pub fn project(direction: Vector) -> Mark {
  scale = direction.length() + direction.up
  Mark { x: direction.east / scale, y: -direction.north / scale }
}

// Closed loops that together cover the sky that the shape hides. They all turn the same way, so
// they can be filled as one path.
pub fn outline(shape: Shape) -> List<List<Mark>> {
  match shape {
    :panels(panels) => panels.map(panel => panel_outline(panel.anticlockwise()))
    :crown(crown) => [crown_outline(crown)]
  }
}

fn panel_outline(panel: Panel) -> List<Mark> {
  Panel { from, to, height } = panel
  corners = [from.raised(0.0), to.raised(0.0), to.raised(height), from.raised(height)]
  var marks = List<Mark>()
  for index, start in corners {
    end = corners[(index + 1) % 4]
    marks.append(follow(1, along => start.times(1.0 - along).plus(end.times(along))))
  }

  marks
}

fn crown_outline(crown: Crown) -> List<Mark> {
  // A multiple of 4 steps lands on the top, the bottom and both sides, however thin the crown is.
  follow(32, along => crown.grazing_ray(along * tau))
}

const longest_step = 0.02

// Projects a curve that runs from 0 to 1, in at least `steps` steps. Something close to the spot
// sweeps across the sky unevenly, so each step is halved until it's short on the chart.
fn follow(steps: Int, curve: fn(F64) -> Vector) -> List<Mark> {
  var ahead = List.filled_by(steps, index => F64(steps - index) / F64(steps))
  var reached = 0.0, marks: List<Mark> = [project(curve(0.0))]
  while ahead.pop() is some(next) {
    mark = project(curve(next))
    halfway = (reached + next) / 2.0
    if mark.distance(marks[marks.size - 1]) > longest_step and reached < halfway < next {
      ahead.extend([next, halfway])
    } else {
      marks.push(mark)
      reached = next
    }
  }

  marks
}
