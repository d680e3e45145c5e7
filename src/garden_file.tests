import server/scenarios { run_command }
import ./main { expect_printed, expect_refused, with_tool }
import ./samples { london }

fn with_obstacle(entry: Str) -> Garden {
  read(`{"latitude": 50, "spot": [10, 20], "obstacles": [` + entry + "]}")
}

fn wall(fields: Str) -> Obstacle {
  with_obstacle(`{"type": "wall", "name": "W", "height": 2, ` + fields + "}").obstacles[0]
}

fn building(corners: Str) -> Obstacle {
  with_obstacle(
    `{"type": "building", "name": "B", "height": 5, "corners": ` + corners + "}"
  ).obstacles[0]
}

fn tree(fields: Str) -> Obstacle {
  start = `{"type": "tree", "name": "T", "at": [13, 16], "height": 9, "spread": 4, `
  with_obstacle(start + fields + "}").obstacles[0]
}

test "only the latitude is needed" {
  expect read(`{"latitude": -33.9}`) == Garden("Sun paths", -33.9, [])
}

test "positions are measured from the spot" {
  panel = Panel {
    from: Point { east: -1.0, north: 2.0 },
    to: Point { east: 4.0, north: 3.0 },
    height: 2.0,
  }

  expect wall(`"from": [9, 22], "to": [14, 23]`)
    == Obstacle { name: "W", kind: :wall, shape: :panels([panel]) }
}

test "a crown starts a third of the way up, unless the file says where" {
  centre = Vector { east: 3.0, north: -4.0, up: 6.0 }
  expect tree(`"leaves": "never"`).shape == :crown(Crown { centre, radius: 2.0, half_height: 3.0 })
  expect tree(`"leaves": "never", "crown_base": 0`).shape
    == :crown(Crown { centre: Vector { ..centre, up: 4.5 }, radius: 2.0, half_height: 4.5 })
}

test "leaves are given as months, or by a word" {
  expect tree(`"leaves": "Dec-Jan"`).kind == :tree([:dec, :jan])
  expect tree(`"leaves": "Evergreen"`).kind == :tree(Month.all)
  expect tree(`"leaves": "never"`).kind == :tree([])
}

test "the spot may be in a building's courtyard" {
  horseshoe = building("[[8,18],[12,18],[12,22],[11,22],[11,19],[9,19],[9,22],[8,22],[8,18]]")
  expect horseshoe.kind == :building
}

// Many of these spots are in line with a side or a corner, where a count of crossings can slip.
test "a concave building is refused just when the spot is in it or on it" {
  var corners = [(0, 0), (6, 0), (6, 6), (4, 6), (4, 2), (2, 2), (2, 6), (0, 6)]
  if each(false, true) { corners.reverse() }
  listed = corners.map(((east, north)) => "[{east}, {north}]").join(", ")
  for east in -1..=7 {
    for north in -1..=7 {
      source = """
        \{"latitude": 0, "spot": [{east}, {north}], "obstacles": [
          \{"type": "building", "name": "B", "height": 5, "corners": [{listed}]}]}
        """

      is_outside = not (0 <= east <= 6 and 0 <= north <= 6) or (east == 3 and north > 2)
      is_inside = (0 < east < 6 and north == 1) or (east is 1 | 5 and 0 < north < 6)
      if is_outside {
        expect read(source) succeeds
      } else if is_inside {
        expect read(source) fails :bad_obstacle(_, _, :surrounds_spot)
      } else {
        expect read(source) fails :bad_obstacle(_, _, :touches_spot)
      }
    }
  }
}

test "an impossible obstacle is refused" {
  expect wall(`"from": [1, 1], "to": [1, 1]`) fails :bad_obstacle(1, "W", :wall_has_no_length)
  expect wall(`"from": [9.7, 19.9], "to": [10.6, 20.2]`) fails :bad_obstacle(_, _, :touches_spot)
  expect building("[[10,20],[12,20],[12,22]]") fails :bad_obstacle(_, _, :touches_spot)
  expect building("[[0,0],[30,0],[10,40]]") fails :bad_obstacle(_, _, :surrounds_spot)
  expect building("[[0,0],[2,0],[0,2],[2,2]]") fails :bad_obstacle(_, _, :sides_cross)
  expect tree(`"leaves": "May", "crown_base": 9`) fails :bad_obstacle(_, _, :crown_too_thin)
  expect tree(`"leaves": "summer"`) fails :bad_obstacle(_, _, :unknown_leaves)
}

test "a number out of range, a missing field or a misspelled one is refused" {
  expect read(each(`{"latitude": 90.1}`, `{"latitude": "NaN"}`, "\{}")) fails :bad_json(json.Error {
    path: "latitude",
    ..,
  })

  expect read(`{"latitude": 0, "spot": [1e300, 0]}`) fails :bad_json(json.Error {
    path: "spot[0]",
    ..,
  })

  expect building("[[0,0],[1,1]]") fails :bad_json(json.Error { path: "obstacles[0].corners", .. })
  expect tree(`"crown_base": 1`) fails :bad_json(json.Error { path: "obstacles[0].leaves", .. })
  expect tree(`"leaves": "May", "crown_base": -1`) fails :bad_json(json.Error {
    path: "obstacles[0].crown_base",
    ..,
  })

  expect tree(`"leaves": "May", "crownbase": 1`) fails :bad_json(json.Error {
    path: "obstacles[0].crownbase",
    ..,
  })
}

test "a building's sides may not cross at one of its corners, or go around it twice" {
  // This is an L with its corners out of order. Its second side runs through its last corner.
  expect building("[[0,0],[6,0],[0,6],[3,6],[6,3],[3,3]]") fails :bad_obstacle(_, _, :sides_cross)

  // The spot is inside this one.
  expect building("[[0,0],[30,0],[10,40],[0,0],[30,0],[10,40]]") fails :bad_obstacle(
    _, _, :sides_cross,
  )
}

// How many times a walk along the corners goes around a place, found by adding up angles.
fn laps_around(corners: [(Int, Int)], east: F64, north: F64) -> Int {
  bearings = corners.map(((x, y)) => (F64(x) - east).atan2(F64(y) - north).to_degrees())
  var degrees = 0.0
  for index, bearing in bearings {
    turn = bearings[(index + 1) % bearings.size] - bearing
    degrees += turn - 360.0 * (turn / 360.0).round()
  }

  (degrees / 360.0).round().to_int() else panic("it's a few laps")
}

// Whether the corners go around each place once or not at all, and always in the same direction.
// These places are on no line between corners, and any triangle of corners has one inside it.
fn is_in_order(corners: [(Int, Int)]) -> Bool {
  var laps = Set.of([0])
  for x in 0..9 {
    for y in 0..9 {
      laps.add(laps_around(corners, F64(x) / 3.0 + 0.001, F64(y) / 3.0 + 0.00027))
    }
  }

  laps.keys().sorted() is [0] | [0, 1] | [-1, 0]
}

fn area(a: (Int, Int), b: (Int, Int), c: (Int, Int)) -> Int {
  (b.0 - a.0) * (c.1 - a.1) - (b.1 - a.1) * (c.0 - a.0)
}

fn sides_cross_midway(corners: [(Int, Int)]) -> Bool {
  sides = List.filled_by(corners.size, at => (corners[at], corners[(at + 1) % corners.size]))
  sides.any(((a, b)) => {
    sides.any(((c, d)) => area(a, b, c) * area(a, b, d) < 0 and area(c, d, a) * area(c, d, b) < 0)
  })
}

// The corners are from 0 to 3.
fn expect_refused_just_if_crossed(corners: [(Int, Int)]) {
  listed = "[" + corners.map(((east, north)) => "[{east}, {north}]").join(", ") + "]"
  if sides_cross_midway(corners) or not is_in_order(corners) {
    expect building(listed) fails :bad_obstacle(_, _, :sides_cross)
  } else {
    expect building(listed) succeeds
  }
}

test "every order of a T's corners is refused just if its sides cross" {
  for order in 0..5040 {
    var left: List<(Int, Int)> = [(3, 0), (3, 1), (2, 1), (2, 2), (1, 2), (1, 1), (0, 1)]
    var corners: List<(Int, Int)> = [(0, 0)], digits = order
    for choices in reverse 1..=7 {
      corners.push(left.remove(digits % choices))
      digits /= choices
    }

    expect_refused_just_if_crossed(corners)
  }
}

type GridLine = Int where 0 <= it <= 3
type GridCorners = List<(GridLine, GridLine)> where 3 <= it.size <= 10

// So small a grid makes corners repeat, and sides touch and overlap.
test "any building is refused just if its sides cross" (corners: GridCorners) {
  expect_refused_just_if_crossed(corners.map(((east, north)) => (Int(east), Int(north))))
}

test "a garden on a map grid that has no spot is refused" with scenarios {
  input = """
    \{"name": "The herb bed at Elm Row", "latitude": 51.5, "obstacles": [
      \{"type": "building", "name": "House", "height": 7.5,
       "corners": [[529999, 180015], [530010, 180015], [530010, 180023], [529999, 180023]]},
      \{"type": "building", "name": "Studio", "height": 3.2,
       "corners": [[530007.5, 179999.5], [530012, 179999.5], [530012, 180003.5], [530007.5, 180003.5]]},
      \{"type": "wall", "name": "West fence", "from": [530000, 180000], "to": [530000, 180015],
       "height": 1.8},
      \{"type": "wall", "name": "Brick wall", "from": [530012.5, 180000], "to": [530012.5, 180015],
       "height": 2.4},
      \{"type": "tree", "name": "Oak", "at": [529999, 179998], "height": 14, "spread": 10,
       "crown_base": 3, "leaves": "May-Oct"},
      \{"type": "tree", "name": "Birch", "at": [530013.5, 180006], "height": 10, "spread": 4,
       "leaves": "Apr-Oct"},
      \{"type": "tree", "name": "Holly", "at": [529998.5, 180009.5], "height": 5, "spread": 2.6,
       "crown_base": 0.5, "leaves": "evergreen"}]}
    """

  command = "- --report --season Apr-Sep"
  expect_refused(command, input, "spot is needed, since no obstacle comes within 1,000 m of [0, 0]")

  with_spot = input.replace(`"obstacles"`, `"spot": [530005, 180009], "obstacles"`)
  with_tool(() => {
    expect run_command(command, input: with_spot) == run_command(command, input: london)
  })
}

test "a spot that's written is trusted, however far it is from the obstacles" with scenarios {
  input = """
    \{"name": "Valley", "latitude": 47, "spot": [0, 0], "obstacles": [
      \{"type": "wall", "name": "Ridge", "from": [-2000, -1500], "to": [2500, -1500], "height": 700}]}
    """

  expected = """
    Valley
    Season: part sun, 4:53 a day, 2:26 after noon
    Dec: low light, 0:00 a day, 0:00 after noon
      sunny 16:02-16:10
    Mar: full sun, 9:46 a day, 4:53 after noon
      sunny 06:09-17:51
    Without Ridge (1): full sun, 7:45 a day, 3:52 after noon

    """

  expect_printed(`- --report --season "Dec, Mar"`, input, expected)
}

test "a ridge that's exactly 1,000 m away needs no spot" with scenarios {
  input = """
    \{"name": "Below the ridge", "latitude": 47, "obstacles": [
      \{"type": "wall", "name": "Ridge", "from": [-3000, -1000], "to": [4000, -1000], "height": 400}]}
    """

  expected = """
    Below the ridge
    Season: part sun, 4:19 a day, 2:09 after noon
    Jan: low light, 1:44 a day, 0:52 after noon
      sunny 11:34-12:26
    Feb: full sun, 7:09 a day, 3:34 after noon
      sunny 08:20-15:40
    Without Ridge (1): full sun, 7:06 a day, 3:33 after noon

    """

  expect_printed("- --report --season Jan-Feb", input, expected)
}

// An obstacle whose nearest point is this many millimetres from 1,000 m away. Its size and its turn
// around [0, 0] shouldn't matter.
data Distant { form: Form, beyond: Millimetres, size: Decimetres, turn: Turn }

type Form = tree | wall_across | wall_outward | wall_inward | building
type Millimetres = Int where -2 <= it <= 2
type Decimetres = Int where 1 <= it <= 100_000

// Each is an exact decimal, so a turn keeps a distance exact as it's written.
table Turn     | cosine: F64 | sine: F64 {
  none_at_all  | 1.0         | 0.0
  quarter      | 0.0         | 1.0
  three_fifths | 0.6         | -0.8
  far_round    | -0.28       | 0.96
  farther      | -0.352      | -0.936
}

fn Distant.place(self, aside: F64, behind: F64) -> Text {
  ahead = 1000.0 + F64(@beyond) / 1000.0 + behind
  east = ahead * @turn.cosine - aside * @turn.sine
  north = ahead * @turn.sine + aside * @turn.cosine
  "[{east.to_fixed(6)}, {north.to_fixed(6)}]"
}

fn Distant.entry(self) -> Text {
  size = F64(@size) / 10.0
  (near, far) = (@place(0.0, 0.0), @place(0.0, size))
  (left, right) = (@place(-0.1, 0.0), @place(size, 0.0))
  fields = match @form {
    :tree => "\"tree\", \"at\": {near}, \"spread\": {size}, \"leaves\": \"never\""
    :wall_across => "\"wall\", \"from\": {left}, \"to\": {right}"
    :wall_outward => "\"wall\", \"from\": {near}, \"to\": {far}"
    :wall_inward => "\"wall\", \"from\": {far}, \"to\": {near}"
    :building => "\"building\", \"corners\": [{left}, {far}, {right}]"
  }

  "\{\"name\": \"Far\", \"height\": {size}, \"type\": {fields}}"
}

fn expect_spot_needed_just_if_far(obstacles: [Distant]) {
  rest = `"latitude": 50, "obstacles": [` + obstacles.map(it => it.entry()).join(", ") + "]}"
  written = read(`{"spot": [0, 0], ` + rest)
  is_far = not obstacles.is_empty() and obstacles.all(obstacle => obstacle.beyond > 0)
  if is_far {
    expect read("\{" + rest) fails :spot_needed
  } else {
    expect read("\{" + rest) == written
  }
}

type FewDistant = List<Distant> where it.size <= 4

test "spot is needed just if there are obstacles, and none is within 1,000 m" (all: FewDistant) {
  expect_spot_needed_just_if_far(all)
}

test "exactly 1,000 m is within, whatever the rounding, and a millimetre more isn't" {
  (form, turn, beyond) = (each(Form.all), each(Turn.all), each(0, 1))
  for size in 1..=100 {
    expect_spot_needed_just_if_far([Distant { form, beyond, size, turn }])
  }
}

test "a spot of null isn't a spot that's left out" {
  expect read(`{"latitude": 0, "spot": null}`) fails :bad_json(json.Error { path: "spot", .. })
}

fn sail(crown_base: Str) -> Text {
  """
    \{"name": "Sail", "latitude": 40, "obstacles": [
      \{"type": "tree", "name": "Canopy", "at": [0, -2], "height": 3, "spread": 6,
       "crown_base": {crown_base}, "leaves": "evergreen"}]}
    """
}

test "a crown that's too thin to be measured is refused" with scenarios {
  expect_refused(
    "- --days --season Jun",
    sail("2.9999999999999996"),
    "obstacle 1 (Canopy): crown_base must be below its height by at least half a millimetre (0.0005 m)",
  )
}

test "a crown that's a millimetre deep shades June 15 for 358 minutes" with scenarios {
  expected = """
    Sail
    Season: full sun, 6:53 a day, 3:26 after noon
    Jun: full sun, 6:53 a day, 3:26 after noon
      sunny 04:35-09:01 14:59-19:25
    Without Canopy (1): full sun, 12:51 a day, 6:25 after noon

    """

  expect_printed("- --report --season Jun", sail("2.999"), expected)
}

// An evergreen that's as wide as it's high, and stands to the south of the spot.
fn canopy(height: F64, crown_base: Str) -> Obstacle {
  source = """
    \{"latitude": 40, "spot": [0, 0], "obstacles": [
      \{"type": "tree", "name": "T", "at": [0, {-height / 3.0}], "height": {height},
       "spread": {height}, "crown_base": {crown_base}, "leaves": "evergreen"}]}
    """

  read(source).obstacles[0]
}

// A crown's shadow on the ground is an ellipse, which stays easy to measure however thin the crown.
fn canopy_shades_spot(height: F64, base: F64, toward: Vector) -> Bool {
  level = toward.east.hypot(toward.north)
  stretch = level / toward.up
  along = -height / 3.0 * toward.north / level - stretch * (base + height) / 2.0
  aside = height / 3.0 * toward.east / level
  half_length = (height / 2.0).hypot(stretch * (height - base) / 2.0)
  (along / half_length).hypot(aside / (height / 2.0)) < 1.0
}

type HeightInMillimetres = Int where 1 <= it <= 40_000_000_000

test "a crown of any depth is either refused or casts the right shade" (size: HeightInMillimetres) {
  height = F64(size) / 1000.0
  suns = sun.daylight(40.0, calendar.Date { month: :jun, day: 15 })
  for halvings in 0..=53 {
    base = height - height * 0.5.powi(halvings)
    crown = canopy(height, "{base}") catch :bad_obstacle(_, _, :crown_too_thin) { continue }
    expect suns.count(toward => crown.shape.hides(toward))
      == suns.count(toward => canopy_shades_spot(height, base, toward))
  }
}

fn expect_half_millimetre_is_limit(size: HeightInMillimetres) {
  height = F64(size) / 1000.0
  for micrometres_deep in [-1, 0, 1, 499, 500] {
    micrometres = 1000 * size - micrometres_deep
    base = "{micrometres / 1_000_000}.{(micrometres % 1_000_000).zero_pad(6)}"
    if micrometres_deep == 500 {
      expect canopy(height, base) succeeds
    } else {
      expect canopy(height, base) fails :bad_obstacle(_, _, :crown_too_thin)
    }
  }
}

test "a crown may be half a millimetre deep as it's written, and no less" (
  size: HeightInMillimetres,
) {
  expect_half_millimetre_is_limit(size)
}

test "rounding doesn't move that limit for any height up to 3 m" {
  for size in 1..=3000 { expect_half_millimetre_is_limit(size) }
}

test "the shortest tree may leave out its crown_base" {
  entry =
    `{"type": "tree", "name": "T", "at": [0, 0], "height": 0.001, "spread": 1, "leaves": "May"}`
  expect with_obstacle(entry) succeeds
}
