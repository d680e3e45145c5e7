import ./calendar { Date }
import ./light { Kind }
import ./shapes { Panel, Point }
import ./sun

// A screen 1 m from the spot, so long and tall that it hides all the sky on one side.
fn screen(kind: Kind, east: F64) -> Obstacle {
  panel = Panel { from: Point { east, north: -1e6 }, to: Point { east, north: 1e6 }, height: 1e6 }
  Obstacle { name: "screen", kind, shape: :panels([panel]) }
}

// The equator has 360 minutes of sun in the east, and 360 in the west.
fn at_equator(obstacles: [Obstacle]) -> Survey {
  survey(obstacles, :mar, sun.daylight(0.0, Date { month: :mar, day: 1 }))
}

test "an open spot is sunny all day" {
  expect at_equator([]) == Survey { tally: Tally { sunny: 720 }, credits: [] }
}

test "a wall takes the morning, and a bare tree dapples the afternoon" {
  expect at_equator([screen(:wall, 1.0), screen(:tree([]), -1.0)]) == Survey {
    tally: Tally { dappled: 360, shaded: 360 },
    credits: [Credit { more_sun: 360, less_shade: 360 }, Credit { more_sun: 360 }],
  }
}

test "a wall behind a bare tree is credited with dappled light, and the tree with nothing" {
  expect at_equator([screen(:wall, 2.0), screen(:tree([]), 1.0)]).credits
    == [Credit { less_shade: 360 }, Credit {}]
}

test "two walls that hide the same sky are credited with nothing" {
  expect at_equator([screen(:wall, 1.0), screen(:wall, 2.0)])
    == Survey { tally: Tally { sunny: 360, shaded: 360 }, credits: [Credit {}, Credit {}] }
}
