import ./shapes { Crown }

const overhead = Vector { east: 0.0, north: 0.0, up: 1.0 }

fn obstacle(kind: Kind, east: F64 = 0.0) -> Obstacle {
  crown = Crown { centre: Vector { east, north: 0.0, up: 5.0 }, radius: 1.0, half_height: 1.0 }
  Obstacle { name: "x", kind, shape: :crown(crown) }
}

const wall = obstacle(:wall)
const oak = obstacle(:tree([:jun, :jul]))
const aside = obstacle(:building, east: 9.0)

fn blamed(light: Light, group: Int, light_without: Light) -> Minute {
  Minute { light, culprit: Culprit { group, light_without } }
}

fn judge_apart(obstacles: [Obstacle], month: Month) -> Minute {
  judge_minute(obstacles, Groups.one_each(obstacles.size), month, overhead)
}

// In January, when the oak is bare.
fn judge_by_name(obstacles: [Obstacle], names: [Text]) -> Minute {
  judge_minute(obstacles, Groups.by_name(names), :jan, overhead)
}

test "with nothing in the way, it's sunny" {
  expect judge_apart([], :jan) == Minute { light: :sunny, culprit: none }
  expect judge_apart([aside], :jan) == Minute { light: :sunny, culprit: none }
}

test "a tree shades in leaf, and dapples when it's bare" {
  expect judge_apart([aside, oak], :jun) == blamed(:shaded, 1, :sunny)
  expect judge_apart([aside, oak], :may) == blamed(:dappled, 1, :sunny)
}

test "a row of bare trees still only dapples, and no one of them is to blame" {
  expect judge_apart([oak, oak, oak], :jan) == Minute { light: :dappled, culprit: none }
}

test "removing a wall in front of a tree restores only what the tree lets through" {
  expect judge_apart([oak, wall], :jan) == blamed(:shaded, 1, :dappled)
  expect judge_apart([oak, wall], :jul) == Minute { light: :shaded, culprit: none }
}

test "pieces that hide the same sky are to blame together, unless another group hides it too" {
  expect judge_by_name([aside, wall, wall], ["a", "b", "b"]) == blamed(:shaded, 1, :sunny)
  expect judge_by_name([oak, oak], ["a", "a"]) == blamed(:dappled, 0, :sunny)
  expect judge_by_name([wall, wall, wall], ["a", "a", "b"]).culprit is none
}

test "a bare tree goes with the wall of its own group, and stays behind another's" {
  expect judge_by_name([oak, wall], ["a", "a"]) == blamed(:shaded, 0, :sunny)
  expect judge_by_name([oak, wall, oak], ["a", "a", "b"]) == blamed(:shaded, 0, :dappled)
}
