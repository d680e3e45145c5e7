// The rules of light: what reaches the spot, and what each obstacle takes away.
import ./calendar { Month }
import ./shapes { Shape }
import ./vector { Vector }

pub type Light = sunny | dappled | shaded

pub type Kind = wall | building | tree(months_in_leaf: List<Month>)

pub data Obstacle { name: Text, kind: Kind, shape: Shape }

// The light that would reach the spot if this were the only obstacle.
pub fn Obstacle.lets_through(self, month: Month, sun: Vector) -> Light {
  if not @shape.hides(sun) { return :sunny }

  match @kind {
    :wall | :building => :shaded
    :tree(months_in_leaf) => if months_in_leaf.has(month) { :shaded } else { :dappled }
  }
}

// The one obstacle whose removal would brighten a minute, and the light that there would be then.
pub data Culprit { index: Size, light_without: Light }

pub data Minute { light: Light, culprit: Culprit? }

spec fn is_bare_tree(obstacle: Obstacle, month: Month) -> Bool {
  obstacle.kind is :tree(months_in_leaf) and not months_in_leaf.has(month)
}

// The definition of a minute's light, which every claim goes back to.
pub spec fn light_among(obstacles: [Obstacle], month: Month, sun: Vector) -> Light {
  if obstacles.any(each => each.shape.hides(sun) and not is_bare_tree(each, month)) {
    :shaded
  } else if obstacles.any(each => each.shape.hides(sun)) {
    :dappled
  } else {
    :sunny
  }
}

pub spec fn Minute.light_without(self, index: Int) -> Light {
  if @culprit is some(culprit) and culprit.index == index { culprit.light_without } else { @light }
}

pub fn judge_minute(obstacles: [Obstacle], month: Month, sun: Vector) -> Minute {
  claim result.light == light_among(obstacles, month, sun)

  // Bare trees never make full shade, however many there are.
  claim if obstacles.all(each => is_bare_tree(each, month)) { result.light != :shaded }

  // The answer for each obstacle is what we'd find by taking it out of the garden.
  claim every index in 0..obstacles.size {
    result.light_without(index) == light_among(obstacles.without(index), month, sun)
  }

  // An obstacle is only blamed if the minute would be brighter without it.
  claim if result.culprit is some(culprit) {
    culprit.index < obstacles.size
      and (result.light, culprit.light_without) is (:shaded, :sunny | :dappled) | (:dappled, :sunny)
  }

  judge(obstacles.map(obstacle => obstacle.lets_through(month, sun)))
}

// Combines what each obstacle lets through. The darkest wins, and is only to blame if it's alone.
fn judge(passed: [Light]) -> Minute {
  if passed.find(:shaded) is some(index) {
    behind: Light = if passed.has(:dappled) { :dappled } else { :sunny }
    return Minute { light: :shaded, culprit: sole_culprit(passed, index, behind) }
  }

  if passed.find(:dappled) is some(index) {
    return Minute { light: :dappled, culprit: sole_culprit(passed, index, :sunny) }
  }

  Minute { light: :sunny, culprit: none }
}

// Blames the first of the darkest obstacles, unless a later one is just as dark.
fn sole_culprit(passed: [Light], index: Size, light_without: Light) -> Culprit? {
  if passed[index + 1..].has(passed[index]) { none } else { Culprit { index, light_without } }
}
