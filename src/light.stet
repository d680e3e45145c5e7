// The rules of light: what reaches the spot, and what each obstacle takes away.
import ./calendar { Month }
import ./groups { Groups, any_left }
import ./shapes { Shape }
import ./vector { Vector }

pub type Light = sunny | dappled | shaded

pub type Kind = wall | building | tree(months_in_leaf: List<Month>)

pub data Obstacle { name: Text, kind: Kind, shape: Shape }

// The light that would reach the spot if this were the only obstacle.
pub fn Obstacle.lets_through(self, month: Month, sun: Vector) -> Light {
  if not @shape.hides(sun) { return :sunny }

  match @kind {
    :wall | :building => :shaded
    :tree(months_in_leaf) => if months_in_leaf.has(month) { :shaded } else { :dappled }
  }
}

// The one group whose removal would brighten a minute, and the light that there would be then.
pub data Culprit { group: Int, light_without: Light }

pub data Minute { light: Light, culprit: Culprit? }

spec fn is_bare_tree(obstacle: Obstacle, month: Month) -> Bool {
  obstacle.kind is :tree(months_in_leaf) and not months_in_leaf.has(month)
}

// The definition of a minute's light, which every claim goes back to.
pub spec fn light_among(obstacles: [Obstacle], month: Month, sun: Vector) -> Light {
  if obstacles.any(each => each.shape.hides(sun) and not is_bare_tree(each, month)) {
    :shaded
  } else if obstacles.any(each => each.shape.hides(sun)) {
    :dappled
  } else {
    :sunny
  }
}

pub spec fn Minute.light_without(self, group: Int) -> Light {
  if @culprit is some(culprit) and culprit.group == group { culprit.light_without } else { @light }
}

pub fn light_at(obstacles: [Obstacle], month: Month, sun: Vector) -> Light {
  claim result == light_among(obstacles, month, sun)

  darkest(obstacles.map(obstacle => obstacle.lets_through(month, sun)))
}

pub fn judge_minute(obstacles: [Obstacle], groups: Groups, month: Month, sun: Vector) -> Minute {
  require groups.group_of.size == obstacles.size

  claim result.light == light_among(obstacles, month, sun)

  // Bare trees never make full shade, however many there are.
  claim if obstacles.all(each => is_bare_tree(each, month)) { result.light != :shaded }

  // The answer for each group is what we'd find by taking all its pieces out of the garden.
  claim every group in 0..groups.count() {
    result.light_without(group) == light_among(groups.without(group, obstacles), month, sun)
  }

  // A group is only blamed if the minute would be brighter without it.
  claim if result.culprit is some(culprit) {
    0 <= culprit.group < groups.count()
      and (result.light, culprit.light_without) is (:shaded, :sunny | :dappled) | (:dappled, :sunny)
  }

  passed = obstacles.map(obstacle => obstacle.lets_through(month, sun))
  prove every group in 0..groups.count() {
    light_among(groups.without(group, obstacles), month, sun)
      == darkest_outside(group, passed, groups)
  } by {
    any_left(
      groups,
      group,
      obstacles,
      each => each.shape.hides(sun) and not is_bare_tree(each, month),
    )
    any_left(groups, group, obstacles, each => each.shape.hides(sun))
  }

  light = darkest(passed)
  Minute {
    light,
    culprit: if light is :sunny { none } else { sole_culprit(passed, groups, light) },
  }
}

// Combines what each obstacle lets through.
fn darkest(passed: [Light]) -> Light {
  if passed.has(:shaded) { :shaded } else if passed.has(:dappled) { :dappled } else { :sunny }
}

// The darkest of what the other groups' obstacles let through.
spec fn darkest_outside(group: Int, passed: [Light], groups: Groups) -> Light {
  if any index in 0..passed.size {
    groups.group_of.get(index) != group and passed[index] is :shaded
  } {
    :shaded
  } else if any index in 0..passed.size {
    groups.group_of.get(index) != group and passed[index] is :dappled
  } {
    :dappled
  } else {
    :sunny
  }
}

// Blames the group of the first of the darkest obstacles, unless another group is just as dark.
fn sole_culprit(passed: [Light], groups: Groups, light: Light) -> Culprit? {
  proved require groups.group_of.size == passed.size
    and light == darkest(passed)
    and light != :sunny

  claim every group in 0..groups.count() {
    Minute { light, culprit: result }.light_without(group) == darkest_outside(group, passed, groups)
  }

  claim if result is some(culprit) {
    0 <= culprit.group < groups.count()
      and culprit.light_without != light
      and culprit.light_without != :shaded
  }

  group = groups.group_of[try passed.find(light)]
  var light_without = Light.sunny
  for index, other in passed {
    invariant light_without != light
      and light_without == darkest_outside(group, passed[..index], groups)

    if other is :sunny or groups.group_of[index] == group { continue }
    if other == light { return none }
    light_without = other
  }

  Culprit { group, light_without }
}
