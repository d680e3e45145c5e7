// The solids that can hide the sun. The spot is the origin, and the ground is level.
import ./vector { Vector }

pub const millimetre = 0.001

// A place on the ground, in metres from the spot.
pub data Point { east: F64, north: F64 }

pub fn Point.raised(self, up: F64) -> Vector { Vector { east: @east, north: @north, up } }

// An upright rectangle that stands on the ground, such as a fence or one side of a house.
pub data Panel { from: Point, to: Point, height: F64 }

// A tree's crown, which is a ball that may be stretched or flattened vertically.
pub data Crown { centre: Vector, radius: F64, half_height: F64 }

pub type Shape = panels(List<Panel>) | crown(Crown)

// Whether the shape is in the way of a ray from the spot toward `sun`, which is above the horizon.
pub fn Shape.hides(self, sun: Vector) -> Bool {
  match self {
    :panels(panels) => panels.any(panel => panel.hides(sun))
    :crown(crown) => crown.hides(sun)
  }
}

// This is measured on the ground, to the nearest point of a panel or to a tree's trunk.
pub fn Shape.is_nearer_than(self, metres: F64) -> Bool {
  match self {
    :panels(panels) => panels.any(panel => panel.distance() < metres)
    :crown(crown) => crown.centre.east.hypot(crown.centre.north) < metres
  }
}

// Positive if `b` is anticlockwise from `a`, as seen from above the spot.
fn cross(a: Point, b: Point) -> F64 { a.east * b.north - a.north * b.east }

// The same panel, running anticlockwise around the spot.
pub fn Panel.anticlockwise(self) -> Panel {
  if cross(@from, @to) < 0.0 { Panel { from: @to, to: @from, height: @height } } else { self }
}

fn Panel.hides(self, sun: Vector) -> Bool {
  Panel { from, to, height } = @anticlockwise()
  heading = Point { east: sun.east, north: sun.north }

  // Two panels that share a corner make the same test of it, so no light leaks between them.
  past_start = cross(from, heading)
  before_end = cross(heading, to)
  if past_start < 0.0 or before_end < 0.0 { return false }

  // The ray meets the panel's plane at sun * cross(from, to) / (past_start + before_end).
  sun.up * cross(from, to) < height * (past_start + before_end)
}

// The distance from the spot to the nearest point of the panel.
pub fn Panel.distance(self) -> F64 {
  east = @to.east - @from.east
  north = @to.north - @from.north
  if @from.east * east + @from.north * north >= 0.0 { return @from.east.hypot(@from.north) }
  if @to.east * east + @to.north * north <= 0.0 { return @to.east.hypot(@to.north) }
  cross(@from, @to).abs() / east.hypot(north)
}

// The sides of a flat-topped building. A ray that rises from outside can only enter by one of them.
pub fn sides(corners: [Point], height: F64) -> List<Panel> {
  List.filled_by(corners.size, index => {
    Panel { from: corners[index], to: corners[(index + 1) % corners.size], height }
  })
}

// How many times a closed ring of panels goes anticlockwise around a place. Each side that passes
// to the east of the place counts 1 if it runs north, and -1 if it runs south.
fn windings(ring: [Panel], place: Point) -> Int {
  ring.sum(side => {
    from = side.from.relative_to(place)
    to = side.to.relative_to(place)
    if from.north <= 0.0 < to.north and cross(from, to) > 0.0 {
      1
    } else if to.north <= 0.0 < from.north and cross(from, to) < 0.0 {
      -1
    } else {
      0
    }
  })
}

pub fn surrounds_spot(ring: [Panel]) -> Bool {
  windings(ring, Point { east: 0.0, north: 0.0 }) != 0
}

pub fn Point.relative_to(self, origin: Point) -> Point {
  Point { east: @east - origin.east, north: @north - origin.north }
}

// Whether the ends of `other` are clearly on opposite sides of this panel's line. Without the
// margin, rounding could make two sides that are in line seem to cross.
fn Panel.separates(self, other: Panel) -> Bool {
  along = @to.relative_to(@from)
  margin = millimetre * (along.east * along.east + along.north * along.north).sqrt()
  a = cross(along, other.from.relative_to(@from))
  b = cross(along, other.to.relative_to(@from))
  min(a, b) < -margin and max(a, b) > margin
}

// Places a millimetre to each side of the panel, a little way in from each of its ends.
fn Panel.beside_ends(self) -> List<Point> {
  along = @to.relative_to(@from)
  length = along.east.hypot(along.north)
  if length < millimetre { return [] }
  inset = min(50.0 * millimetre, length / 2.0)
  [inset, length - inset].flat_map(ahead => {
    [-millimetre, millimetre].map(aside => Point {
      east: @from.east + (along.east * ahead - along.north * aside) / length,
      north: @from.north + (along.north * ahead + along.east * aside) / length,
    })
  })
}

// Sides may touch, as where a ring doubles back to leave out a courtyard.
pub fn crosses_itself(ring: [Panel]) -> Bool {
  if ring.any(a => ring.any(b => a.separates(b) and b.separates(a))) { return true }

  // Sides can also cross at a corner, or along a stretch that they share. The ring then goes around
  // some patch of ground twice, or the wrong way, and every patch is beside the end of some side.
  var found = Set.of([0])
  for place in ring.flat_map(side => side.beside_ends()) { found.add(windings(ring, place)) }
  found.keys().sorted() is not [0] | [0, 1] | [-1, 0]
}

// Rescales a vector to the space in which this crown is a ball of radius 1.
fn Crown.to_ball(self, v: Vector) -> Vector {
  Vector { east: v.east / @radius, north: v.north / @radius, up: v.up / @half_height }
}

fn Crown.hides(self, sun: Vector) -> Bool {
  centre = @to_ball(@centre)
  ray = @to_ball(sun)
  nearest = centre.dot(ray) / ray.dot(ray)
  miss = centre.plus(ray.times(-nearest))
  nearest > 0.0 and miss.dot(miss) < 1.0
}

// A ray from the spot that just touches the crown. As `angle` turns, it goes around the crown's
// edge.
pub fn Crown.grazing_ray(self, angle: F64) -> Vector {
  centre = @to_ball(@centre)
  bearing = centre.bearing()
  altitude = centre.up.atan2(centre.east.hypot(centre.north)).to_degrees()
  sideways = vector.direction(bearing + 90.0, 0.0).times(angle.cos())
  upward = vector.direction(bearing, altitude + 90.0).times(angle.sin())

  // The crown is above the ground, so the spot is at least 1 from the ball's centre.
  tangent_length = (centre.dot(centre) - 1.0).sqrt()
  ray = vector.direction(bearing, altitude).times(tangent_length).plus(sideways).plus(upward)
  Vector { east: ray.east * @radius, north: ray.north * @radius, up: ray.up * @half_height }
}
