import ./vector { direction }

fn point(east: F64, north: F64) -> Point { Point { east, north } }

fn square(east: F64, north: F64) -> List<Panel> {
  offsets = [(-1.0, -1.0), (1.0, -1.0), (1.0, 1.0), (-1.0, 1.0)]
  sides(offsets.map(((x, y)) => point(east + x, north + y)), 3.0)
}

test "a wall hides the sky below its top and between its ends, whichever way it runs" {
  end = each(-2.0, 2.0)
  wall = Panel { from: point(end, -2.0), to: point(-end, -2.0), height: 2.0 }
  expect wall.hides(direction(180.0, 44.9))
  expect not wall.hides(direction(180.0, 45.1))
  expect wall.hides(direction(each(135.1, 224.9), 35.0))
  expect not wall.hides(direction(each(135.1, 224.9), 36.0))
  expect not wall.hides(direction(each(134.9, 225.1, 0.0), 1.0))
  expect not wall.hides(Vector { east: 0.0, north: 0.0, up: 1.0 })
}

test "a wall that's seen edge on hides nothing" {
  wall = Panel { from: point(0.0, -2.0), to: point(0.0, -5.0), height: 9.0 }
  expect not wall.hides(Vector { east: 0.0, north: each(-0.8, 0.8), up: 0.6 })
}

test "no light leaks through the corner of a building" {
  expect Shape.panels(square(3.0, 3.0)).hides(Vector { east: 0.7, north: 0.7, up: 0.1 })
}

test "a round crown hides a cone of sky, and the sun shines under it" {
  // Its centre is 10 m away at 45 degrees, so a radius of 5 m spans 30 degrees to each side.
  crown = Crown { centre: direction(180.0, 45.0).times(10.0), radius: 5.0, half_height: 5.0 }
  expect crown.hides(direction(180.0, each(15.1, 45.0, 74.9)))
  expect not crown.hides(direction(180.0, each(14.9, 75.1)))
  expect not crown.hides(direction(0.0, 45.0))
}

test "a flat crown overhead hides the zenith but not the low sun" {
  crown = Crown { centre: Vector { east: 0.0, north: 0.0, up: 5.0 }, radius: 4.0, half_height: 3.0 }
  expect crown.hides(direction(each(0.0, 100.0), each(45.1, 90.0)))
  expect not crown.hides(direction(100.0, 44.9))
}

test "the spot is inside a building or outside it, even when it's in line with a side" {
  expect surrounds_spot(square(0.5, -0.5))
  expect not surrounds_spot(square(each(-3.0, 3.0), each(-1.0, 0.0, 1.0)))
}

test "a panel's distance is to its nearest point" {
  expect Panel { from: point(-9.0, 2.0), to: point(9.0, 2.0), height: 1.0 }.distance() == 2.0
  expect Panel { from: point(3.0, 4.0), to: point(9.0, 4.0), height: 1.0 }.distance() == 5.0
  expect Panel { from: point(9.0, 4.0), to: point(3.0, 4.0), height: 1.0 }.distance() == 5.0
  expect Panel { from: point(3.0, 4.0), to: point(3.0, 4.0), height: 1.0 }.distance() == 5.0
}

fn turned(corners: [(Int, Int)], tenths: Int) -> List<Panel> {
  turn = direction(F64(tenths) / 10.0, 0.0)
  points = corners.map(((x, y)) => {
    point(F64(x) * turn.north + F64(y) * turn.east, F64(y) * turn.north - F64(x) * turn.east)
  })

  sides(points, 3.0)
}

test "a horseshoe's sides don't cross, however it's turned" {
  horseshoe = [(0, 0), (9, 0), (9, 7), (6, 7), (6, 3), (3, 3), (3, 7), (0, 7)]
  for tenths in 0..3600 { expect not crosses_itself(turned(horseshoe, tenths)) }
}

test "sides that only touch don't cross, and those that cross at a corner do, however they're turned" {
  outside = [(-4, -4), (4, -4), (4, 4), (-4, 4), (-4, -4)]
  courtyard = [(-2, -2), (-2, 2), (2, 2), (2, -2), (-2, -2)]
  crossed = [(0, 0), (6, 0), (0, 6), (3, 6), (6, 3), (3, 3)]
  for tenths in 0..3600 {
    cloister = turned(outside[..] + courtyard, tenths)
    expect not crosses_itself(cloister) and not surrounds_spot(cloister)
    expect crosses_itself(turned(crossed, tenths))
  }
}
