import ./shapes { Point }
import ./vector { direction }

test "the zenith is the centre, north is up and east is right" {
  expect project(direction(0.0, 90.0)).distance(Mark { x: 0.0, y: 0.0 }) < 1e-9
  expect project(direction(0.0, 0.0)).distance(Mark { x: 0.0, y: -1.0 }) < 1e-9
  expect project(direction(90.0, 0.0).times(7.0)).distance(Mark { x: 1.0, y: 0.0 }) < 1e-9
  expect project(direction(180.0, 30.0)).distance(Mark { x: 0.0, y: (1.0 / 3.0).sqrt() }) < 1e-9
}

// SVG's nonzero rule.
fn is_filled(loops: [List<Mark>], mark: Mark) -> Bool {
  var winding = 0
  for ring in loops {
    for index, a in ring {
      b = ring[(index + 1) % ring.size]
      if (a.y <= mark.y) != (b.y <= mark.y)
          and mark.x < a.x + (b.x - a.x) * (mark.y - a.y) / (b.y - a.y) {
        winding += if a.y < b.y { 1 } else { -1 }
      }
    }
  }

  winding != 0
}

// The outline is made of straight steps, so it may be off by up to a pixel.
fn is_on_edge(loops: [List<Mark>], mark: Mark) -> Bool {
  for ring in loops {
    for index in 1..ring.size {
      a = ring[index - 1]
      b = ring[index]
      step = a.distance(b)
      aside = ((b.x - a.x) * (mark.y - a.y) - (b.y - a.y) * (mark.x - a.x)).abs()
      if a.distance(mark) <= step + 0.002 and aside < 0.002 * step { return true }
    }
  }

  false
}

fn expect_outline_matches(shape: Shape) {
  loops = outline(shape)
  expect loops.all(ring => ring.all(mark => mark.x.hypot(mark.y) < 1.001))
  for step in 0..400 {
    sun = direction(F64(step) * 137.508, (F64(step) + 0.5) * 90.0 / 400.0)
    mark = project(sun)
    expect is_filled(loops, mark) == shape.hides(sun) or is_on_edge(loops, mark)
  }
}

fn metres(quarters: i8) -> F64 { F64(quarters) / 4.0 }
fn size(quarters: u8) -> F64 { (F64(quarters) + 1.0) / 4.0 }

test "a building's outline covers just the sky that it hides" (corners: [(i8, i8); 4], height: u8) {
  points = corners.map(((east, north)) => Point { east: metres(east), north: metres(north) })
  sides = shapes.sides(points, size(height)).filter(side => side.distance() >= shapes.millimetre)
  expect_outline_matches(:panels(sides))
}

test "a crown's outline covers just the sky that it hides" (
  east: i8,
  north: i8,
  base: u8,
  radius: u8,
  half_height: u8,
) {
  up = F64(base) / 4.0 + size(half_height)
  centre = Vector { east: metres(east), north: metres(north), up }
  expect_outline_matches(:crown(Crown {
    centre,
    radius: size(radius),
    half_height: size(half_height),
  }))
}

test "so do the outlines of the largest and smallest shapes, near and far" {
  width = each(0.001, 1.0, 4e7)
  height = each(0.001, 1.0, 4e7)
  north = each(0.001, 1.0, 8e7)
  panel = Panel { from: Point { east: -width, north }, to: Point { east: width, north }, height }
  expect_outline_matches(:panels([panel]))
  centre = Vector { east: 0.0, north, up: height / 2.0 }
  expect_outline_matches(:crown(Crown { centre, radius: width / 2.0, half_height: height / 2.0 }))
}
