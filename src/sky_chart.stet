// The circular chart: obstacles, and over them the sun's arcs and hour lines.
import markup
import ./calendar { Month }
import ./garden { Garden }
import ./light { Obstacle }
import ./palette { colour_class, draw_stroke }
import ./projection { Mark }
import ./spells
import ./sun { Latitude }
import ./svg { Pixel }
import ./vector { Vector, direction }

pub const centre = Pixel { x: 470.0, y: 550.0 }
pub const radius = 380.0

fn on_page(mark: Mark) -> Pixel {
  Pixel { x: centre.x + mark.x * radius, y: centre.y + mark.y * radius }
}

pub fn pixel(toward: Vector) -> Pixel { on_page(projection.project(toward)) }

// A point that's `gap` pixels outside the horizon.
pub fn beyond_rim(bearing: F64, gap: F64) -> Pixel {
  outward = direction(bearing, 0.0).times(radius + gap)
  Pixel { x: centre.x + outward.east, y: centre.y - outward.north }
}

pub fn draw(garden: Garden) -> Html {
  sky = svg.circle("sky", centre, radius)
  obstacles = garden.obstacles.map(draw_obstacle)
  hours = List.filled_by(24, hour => draw_hour_line(garden.latitude, hour))
  arcs = Month.all.map(month => draw_arc(garden, month))
  horizon = svg.circle("horizon", centre, radius)
  "{sky}{draw_grid()}{obstacles}{hours}{arcs}{horizon}"
}

fn draw_grid() -> Html {
  var parts = List<Html>()
  for altitude in 10..90 by 10 {
    parts.push(svg.circle("grid", centre, centre.y - pixel(direction(0.0, F64(altitude))).y))
  }

  for degrees in 0..360 by 10 {
    bearing = F64(degrees)
    rim = beyond_rim(bearing, 0.0)
    parts.push(svg.path("tick", [rim, beyond_rim(bearing, 5.0)]))
    if degrees % 30 == 0 { parts.push(svg.path("grid", [rim, centre])) }
  }

  "{parts}"
}

// The body is painted over the edges, which hides those that are inside a building's outline.
fn draw_obstacle(obstacle: Obstacle) -> Html {
  loops = projection.outline(obstacle.shape).map(ring => svg.path_data(ring.map(on_page)) + "Z")
  outline = loops.join("")
  trunk: Html = if obstacle.shape is :crown(crown) { draw_trunk(crown.centre) } else { "" }
  """
    <g class='obstacle {colour_class(obstacle.kind)}'><title>{obstacle.name}</title>
    {trunk}<path class='edge' d='{outline}'/>
    <path class='body' d='{outline}'/></g>

    """
}

fn draw_trunk(top: Vector) -> Html {
  // A tree that's right over the spot has no bearing.
  if top.east == 0.0 and top.north == 0.0 { return "" }
  svg.path("trunk", [beyond_rim(top.bearing(), 0.0), pixel(top)])
}

// Where the sun can be at this hour, from one solstice to the other.
fn draw_hour_line(latitude: Latitude, hour: Int) -> Html {
  positions = List.filled_by(401, step => {
    sun.position(latitude, sun.axial_tilt * F64(step - 200) / 200.0, F64(hour))
  })

  visible = positions.filter(position => position.up > 0.0)
  if visible.is_empty() { "" } else { svg.path("hour", thinned(visible, 20)) }
}

// Every `step`th point of a smooth curve, and its last.
fn thinned(curve: [Vector], step: Int) -> List<Pixel> {
  curve.chunks(step).map(chunk => pixel(chunk[0])) + [pixel(curve[curve.size - 1])]
}

fn draw_arc(garden: Garden, month: Month) -> Html {
  date = month.sample_date()
  suns = sun.daylight(garden.latitude, date)
  strokes = spells.find(garden.obstacles, month, suns).map(spell => {
    // Each spell is drawn up to the start of the next, to leave no gap.
    draw_stroke(spell.light, thinned(suns[spell.first..].first_items(spell.size + 1), 5))
  })

  "<g class='arc'><title>{month.title} {date.day}</title>\n{strokes}</g>\n"
}
