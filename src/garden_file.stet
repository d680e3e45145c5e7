// Reads a garden file, and decides whether to refuse it. mistakes.stet words the refusal.
import json { Json }
import ./calendar { Month }
import ./garden { Garden }
import ./light { Obstacle }
import ./shapes { Crown, Panel, Point, millimetre }
import ./sun { Latitude }
import ./vector { Vector }

pub type Mistake =
  // It isn't JSON, or doesn't fit the types below.
  | bad_json(json.Error)
  // Obstacles are numbered from 1, in the file's order.
  | bad_obstacle(number: Int, name: Text, problem: Problem)
  // The spot was left out, and [0, 0] is too far from the obstacles to have been meant.
  | spot_needed

// What can be wrong with an obstacle whose fields all fit their types.
pub type Problem =
  | wall_has_no_length
  | touches_spot
  | surrounds_spot
  | sides_cross
  | crown_too_thin  // This includes a crown whose base is above its top.
  | unknown_leaves

// If the spot is left out, some obstacle has to be this near to [0, 0].
pub const nearby_metres = 1000

// A far thinner crown is lost to rounding.
pub const thinnest_crown = millimetre / 2.0

// Lengths run from a millimetre to once around the Earth, which keeps the geometry within what
// floats can hold, and leaves room for map grid coordinates.
const around_earth = 40_000_000.0

// The JSON library tests these as it reads, and gives their words as its error's reason.
type Coordinate = F64 where -around_earth <= it <= around_earth, "must be within 40,000 km"
type Length = F64 where millimetre <= it <= around_earth, "must be from 0.001 m to 40,000 km"
type Clearance = F64 where 0.0 <= it, "can't be negative"
type Name = Text where not it.is_blank(), "can't be blank"
type Position = [Coordinate; 2]
type Corners = List<Position> where it.size >= 3, "needs at least 3 corners"

data GardenFile {
  name: Name = "Sun paths",
  latitude: Latitude,
  spot: Position?,
  obstacles: List<Entry> = [],
}

GardenFile is Json { null_is_none = false }

type Entry = wall(Wall) | building(Building) | tree(Tree)

Entry is Json { tag = :member("type") }

data Wall { name: Name, from: Position, to: Position, height: Length }
data Building { name: Name, corners: Corners, height: Length }

data Tree {
  name: Name,
  at: Position,
  height: Length,
  spread: Length,
  crown_base: Clearance?,
  leaves: Text,
}

pub fn read(source: [u8]) -> Garden {
  file = json.decode_strict<GardenFile>(source, accepts_non_finite: false) catch error {
    fail Mistake.bad_json(error)
  }

  spot: Position = file.spot else [0.0, 0.0]
  var obstacles = List<Obstacle>()
  for index, entry in file.obstacles {
    obstacle = entry.obstacle(spot) catch problem {
      fail Mistake.bad_obstacle(index + 1, entry.name(), problem)
    }

    obstacles.push(obstacle)
  }

  if file.spot is none and not obstacles.is_empty() and not obstacles.any(is_nearby) {
    fail Mistake.spot_needed
  }

  Garden(file.name, file.latitude, obstacles)
}

// The limit itself is within, though rounding can make it seem a little more.
fn is_nearby(obstacle: Obstacle) -> Bool {
  obstacle.shape.is_nearer_than(F64(nearby_metres) + 1e-7)
}

fn Entry.name(self) -> Str {
  match self {
    :wall(wall) => wall.name
    :building(building) => building.name
    :tree(tree) => tree.name
  }
}

fn Entry.obstacle(self, spot: Position) -> Obstacle {
  name = @name()
  match self {
    :wall(wall) => Obstacle { name, kind: :wall, shape: :panels([wall.panel(spot)]) }
    :building(building) => Obstacle { name, kind: :building, shape: :panels(building.sides(spot)) }
    :tree(tree) => Obstacle {
      name,
      kind: :tree(tree.months_in_leaf()),
      shape: :crown(tree.crown(spot)),
    }
  }
}

fn seen_from(spot: Position, place: Position) -> Point {
  Point { east: place[0] - spot[0], north: place[1] - spot[1] }
}

fn touches_spot(panel: Panel) -> Bool { panel.distance() < millimetre }

fn Wall.panel(self, spot: Position) -> Panel {
  if @from == @to { fail Problem.wall_has_no_length }
  panel = Panel { from: seen_from(spot, @from), to: seen_from(spot, @to), height: @height }
  if touches_spot(panel) { fail Problem.touches_spot }
  panel
}

fn Building.sides(self, spot: Position) -> List<Panel> {
  sides = shapes.sides(@corners.map(corner => seen_from(spot, corner)), @height)
  if shapes.crosses_itself(sides) { fail Problem.sides_cross }
  if sides.any(touches_spot) { fail Problem.touches_spot }
  if shapes.surrounds_spot(sides) { fail Problem.surrounds_spot }
  sides
}

fn Tree.crown(self, spot: Position) -> Crown {
  base: F64 = @crown_base else (@height / 3.0)

  // A crown that's written at exactly the limit is allowed, though 2 - 1.9995 comes out a little
  // under it.
  rounding = @height * F64.epsilon()
  if @height - base < thinnest_crown - rounding { fail Problem.crown_too_thin }

  Point { east, north } = seen_from(spot, @at)
  half_height = (@height - base) / 2.0
  Crown {
    centre: Vector { east, north, up: base + half_height },
    radius: @spread / 2.0,
    half_height,
  }
}

fn Tree.months_in_leaf(self) -> List<Month> {
  match @leaves.trim().lower_ascii() {
    "evergreen" => Month.all
    "never" => []
    else => calendar.parse_months(@leaves) else fail Problem.unknown_leaves
  }
}
