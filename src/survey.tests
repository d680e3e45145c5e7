import ./calendar { Date }
import ./samples { screen }
import ./sun

// The equator has 360 minutes of sun in the east, and 360 in the west.
fn at_equator(obstacles: [Obstacle]) -> Survey {
  survey(obstacles, Groups.one_each(obstacles.size), :mar, sun.daylight(0.0, Date {
    month: :mar,
    day: 1,
  }))
}

test "an open spot is sunny all day" {
  expect at_equator([]) == Survey { tally: Tally { sunny: 720 }, credits: [] }
}

test "a wall takes the morning, and a bare tree dapples the afternoon" {
  expect at_equator([screen(:wall, 1.0), screen(:tree([]), -1.0)]) == Survey {
    tally: Tally { dappled: 360, shaded: 360 },
    credits: [Credit { more_sun: 360, less_shade: 360 }, Credit { more_sun: 360 }],
  }
}

test "a wall behind a bare tree is credited with dappled light, and the tree with nothing" {
  expect at_equator([screen(:wall, 2.0), screen(:tree([]), 1.0)]).credits
    == [Credit { less_shade: 360 }, Credit {}]
}

test "two walls that hide the same sky are credited with nothing" {
  expect at_equator([screen(:wall, 1.0), screen(:wall, 2.0)])
    == Survey { tally: Tally { sunny: 360, shaded: 360 }, credits: [Credit {}, Credit {}] }
}

test "the biggest taker is found by light, where dappled counts half" {
  bare_tree = Credit { more_sun: 100 }
  expect biggest_takers([bare_tree, Credit { more_sun: 51, less_shade: 51 }]) == [1]
  expect biggest_takers([bare_tree, Credit { more_sun: 49, less_shade: 49 }]) == [0]
  expect biggest_takers([bare_tree, Credit {}, Credit { more_sun: 50, less_shade: 50 }]) == [0, 2]
}

test "nothing is named if no removal would restore any light" {
  expect biggest_takers([]) == []
  expect biggest_takers([Credit {}, Credit {}]) == []
}

test "the ranking is by light, and a tie keeps the garden's order" {
  bare_tree = Credit { more_sun: 100 }
  wall = Credit { more_sun: 50, less_shade: 50 }
  expect ranked([Credit {}, bare_tree, Credit { less_shade: 101 }, wall]) == [2, 1, 3, 0]
  expect ranked([]) == []
}
