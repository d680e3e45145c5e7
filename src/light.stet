// The rules of light: what reaches the spot, and what each obstacle takes away.
import ./calendar { Month }
import ./lines { Lines, any_left }
import ./shapes { Shape }
import ./vector { Vector }

pub type Light = sunny | dappled | shaded

pub type Kind = wall | building | tree(months_in_leaf: List<Month>)

pub data Obstacle { name: Text, kind: Kind, shape: Shape }

// The light that would reach the spot if this were the only obstacle.
pub fn Obstacle.lets_through(self, month: Month, sun: Vector) -> Light {
  if not @shape.hides(sun) { return :sunny }

  match @kind {
    :wall | :building => :shaded
    :tree(months_in_leaf) => if months_in_leaf.has(month) { :shaded } else { :dappled }
  }
}

// The one line whose removal would brighten a minute, and the light that there would be then.
pub data Culprit { line: Int, light_without: Light }

pub data Minute { light: Light, culprit: Culprit? }

spec fn is_bare_tree(obstacle: Obstacle, month: Month) -> Bool {
  obstacle.kind is :tree(months_in_leaf) and not months_in_leaf.has(month)
}

// The definition of a minute's light, which every claim goes back to.
pub spec fn light_among(obstacles: [Obstacle], month: Month, sun: Vector) -> Light {
  if obstacles.any(each => each.shape.hides(sun) and not is_bare_tree(each, month)) {
    :shaded
  } else if obstacles.any(each => each.shape.hides(sun)) {
    :dappled
  } else {
    :sunny
  }
}

pub spec fn Minute.light_without(self, line: Int) -> Light {
  if @culprit is some(culprit) and culprit.line == line { culprit.light_without } else { @light }
}

pub fn light_at(obstacles: [Obstacle], month: Month, sun: Vector) -> Light {
  claim result == light_among(obstacles, month, sun)

  darkest(obstacles.map(obstacle => obstacle.lets_through(month, sun)))
}

pub fn judge_minute(obstacles: [Obstacle], lines: Lines, month: Month, sun: Vector) -> Minute {
  require lines.line_of.size == obstacles.size

  claim result.light == light_among(obstacles, month, sun)

  // Bare trees never make full shade, however many there are.
  claim if obstacles.all(each => is_bare_tree(each, month)) { result.light != :shaded }

  // The answer for each line is what we'd find by taking all its pieces out of the garden.
  claim every line in 0..lines.count() {
    result.light_without(line) == light_among(lines.without(line, obstacles), month, sun)
  }

  // A line is only blamed if the minute would be brighter without it.
  claim if result.culprit is some(culprit) {
    0 <= culprit.line < lines.count()
      and (result.light, culprit.light_without) is (:shaded, :sunny | :dappled) | (:dappled, :sunny)
  }

  passed = obstacles.map(obstacle => obstacle.lets_through(month, sun))
  prove every line in 0..lines.count() {
    light_among(lines.without(line, obstacles), month, sun) == darkest_outside(line, passed, lines)
  } by {
    any_left(
      lines,
      line,
      obstacles,
      each => each.shape.hides(sun) and not is_bare_tree(each, month),
    )
    any_left(lines, line, obstacles, each => each.shape.hides(sun))
  }

  light = darkest(passed)
  Minute { light, culprit: if light is :sunny { none } else { sole_culprit(passed, lines, light) } }
}

// Combines what each obstacle lets through.
fn darkest(passed: [Light]) -> Light {
  if passed.has(:shaded) { :shaded } else if passed.has(:dappled) { :dappled } else { :sunny }
}

// The darkest of what the other lines' obstacles let through.
spec fn darkest_outside(line: Int, passed: [Light], lines: Lines) -> Light {
  if any index in 0..passed.size {
    lines.line_of.get(index) != line and passed[index] is :shaded
  } {
    :shaded
  } else if any index in 0..passed.size {
    lines.line_of.get(index) != line and passed[index] is :dappled
  } {
    :dappled
  } else {
    :sunny
  }
}

// Blames the line of the first of the darkest obstacles, unless another line is just as dark.
fn sole_culprit(passed: [Light], lines: Lines, light: Light) -> Culprit? {
  proved require lines.line_of.size == passed.size and light == darkest(passed) and light != :sunny

  claim every line in 0..lines.count() {
    Minute { light, culprit: result }.light_without(line) == darkest_outside(line, passed, lines)
  }

  claim if result is some(culprit) {
    0 <= culprit.line < lines.count()
      and culprit.light_without != light
      and culprit.light_without != :shaded
  }

  line = lines.line_of[try passed.find(light)]
  var light_without = Light.sunny
  for index, other in passed {
    invariant light_without != light
      and light_without == darkest_outside(line, passed[..index], lines)

    if other is :sunny or lines.line_of[index] == line { continue }
    if other == light { return none }
    light_without = other
  }

  Culprit { line, light_without }
}
