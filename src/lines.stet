// Sorts obstacles into lines. A line's pieces are listed together, and credited as if they were all
// removed at once.

// Obstacles and lines are both known by their positions.
pub type Lines {
  pub readonly pieces: List<List<Int>>,  // each line's obstacles
  pub readonly line_of: List<Int>,       // each obstacle's line
}
  // Every obstacle belongs to exactly one line.
  claim every index, line in @line_of { 0 <= line < @pieces.size and @pieces[line].has(index) }
  claim every line, pieces in @pieces {
    every index in pieces { 0 <= index < @line_of.size and @line_of[index] == line }
  }

  // A line has at least one piece, and has each just once, in the garden's order.
  claim every pieces in @pieces {
    pieces.size > 0 and every later in 0..pieces.size {
      every earlier in 0..later { pieces[earlier] < pieces[later] }
    }
  }

  // Lines are in the order of their first pieces.
  claim every later in 0..@pieces.size {
    every earlier in 0..later { @pieces[earlier][0] < @pieces[later][0] }
  }

pub fn Lines.count(self) -> Int { @pieces.size }

// A line has its first piece's number, and obstacles are numbered from 1.
pub fn Lines.number(self, line: Int) -> Int { @pieces[line][0] + 1 }

// The obstacles that are left once all of a line's pieces are removed.
pub spec fn Lines.without<T: Exact>(self, line: Int, obstacles: [T]) -> [T] {
  last = obstacles.last() else return []
  earlier = @without(line, obstacles[..obstacles.size - 1])
  if @line_of.get(obstacles.size - 1) == line { earlier } else { earlier + [last] }
}

// Removing a line is the same as any filter that drops just its pieces.
pub proof fn without_is_filter<T: Exact>(
  lines: Lines,
  line: Int,
  obstacles: [T],
  stays: fn(T) -> Bool,
) {
  require every index, obstacle in obstacles {
    stays(obstacle) == (lines.line_of.get(index) != line)
  }

  claim identical(lines.without(line, obstacles), obstacles.filter(stays))

  if obstacles.size > 0 {
    without_is_filter(lines, line, obstacles[..obstacles.size - 1], stays)
  }
}

// If each obstacle has its own line, removing the line is removing the obstacle.
pub proof fn without_only_piece<T: Exact>(lines: Lines, line: Int, obstacles: [T]) {
  require lines.are_one_each(), 0 <= line < lines.line_of.size

  claim identical(
    lines.without(line, obstacles),
    if line < obstacles.size { obstacles.without(line) } else { obstacles },
  )

  if obstacles.size > 0 {
    without_only_piece(lines, line, obstacles[..obstacles.size - 1])
  }
}

// What's left has a match exactly when some other line has one.
pub proof fn any_left<T: Exact>(lines: Lines, line: Int, obstacles: [T], matches: fn(T) -> Bool) {
  claim lines.without(line, obstacles).any(matches) == any index in 0..obstacles.size {
    lines.line_of.get(index) != line and matches(obstacles[index])
  }

  if obstacles.size > 0 {
    any_left(lines, line, obstacles[..obstacles.size - 1], matches)
  }
}

pub spec fn Lines.are_one_each(self) -> Bool {
  @pieces.size == @line_of.size
    and every index, line in @line_of { line == index and @pieces[index] == [index] }
}

pub fn Lines.one_each(obstacle_count: Size) -> Lines {
  claim result.line_of.size == obstacle_count and result.are_one_each()

  Lines {
    pieces: List.filled_by(obstacle_count, index => [index]),
    line_of: List.filled_by(obstacle_count, index => index),
  }
}

spec fn are_distinct(names: [Text]) -> Bool {
  every a in 0..names.size {
    every b in 0..a { names[a] != names[b] }
  }
}

// `names` has each obstacle's name.
pub fn Lines.by_name(names: [Text]) -> Lines {
  // Two obstacles share a line exactly when they share a name.
  claim result.line_of.size == names.size
  claim every a in 0..names.size {
    every b in 0..names.size {
      (result.line_of[a] == result.line_of[b]) == (names[a] == names[b])
    }
  }

  // If none do, the lines are as they'd be without --by-name.
  claim if are_distinct(names) { result.are_one_each() }

  var pieces = List<List<Int>>(), line_of = List<Int>(), line_named = Map<Text, Int>()
  for index, name in names {
    invariant line_of.size == index
    invariant every earlier, line in line_of { line_named.get(names[earlier]) == line }
    invariant every known, line in line_named {
      0 <= line < pieces.size
        and pieces[line].size > 0
        and 0 <= pieces[line][0] < index
        and names[pieces[line][0]] == known
    }

    if line_named.get(name) is some(line) {
      pieces[line].push(index)
      line_of.push(line)
    } else {
      line_named[name] = pieces.size
      line_of.push(pieces.size)
      pieces.push([index])
    }
  }

  Lines { pieces, line_of }
}
