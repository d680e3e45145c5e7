import ./shapes { Crown }

const overhead = Vector { east: 0.0, north: 0.0, up: 1.0 }

fn obstacle(kind: Kind, east: F64 = 0.0) -> Obstacle {
  crown = Crown { centre: Vector { east, north: 0.0, up: 5.0 }, radius: 1.0, half_height: 1.0 }
  Obstacle { name: "x", kind, shape: :crown(crown) }
}

const wall = obstacle(:wall)
const oak = obstacle(:tree([:jun, :jul]))
const aside = obstacle(:building, east: 9.0)

fn blamed(light: Light, index: Size, light_without: Light) -> Minute {
  Minute { light, culprit: Culprit { index, light_without } }
}

test "with nothing in the way, it's sunny" {
  expect judge_minute([], :jan, overhead) == Minute { light: :sunny, culprit: none }
  expect judge_minute([aside], :jan, overhead) == Minute { light: :sunny, culprit: none }
}

test "a tree shades in leaf, and dapples when it's bare" {
  expect judge_minute([aside, oak], :jun, overhead) == blamed(:shaded, 1, :sunny)
  expect judge_minute([aside, oak], :may, overhead) == blamed(:dappled, 1, :sunny)
}

test "a row of bare trees still only dapples, and no one of them is to blame" {
  expect judge_minute([oak, oak, oak], :jan, overhead) == Minute { light: :dappled, culprit: none }
}

test "removing a wall in front of a tree restores only what the tree lets through" {
  expect judge_minute([oak, wall], :jan, overhead) == blamed(:shaded, 1, :dappled)
  expect judge_minute([oak, wall], :jul, overhead) == Minute { light: :shaded, culprit: none }
}
