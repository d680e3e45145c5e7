// Sorts obstacles into lines. A line's pieces are listed together, and credited as if they were all
// removed at once.

// Obstacles and lines are both known by their positions.
pub type Lines {
  pub readonly pieces: List<List<Int>>,  // each line's obstacles
  pub readonly line_of: List<Int>,       // each obstacle's line
}
  // Every obstacle belongs to exactly one line.
  claim every index, line in @line_of { 0 <= line < @pieces.size and @pieces[line].has(index) }
  claim every line, pieces in @pieces {
    every index in pieces { 0 <= index < @line_of.size and @line_of[index] == line }
  }

  // A line has at least one piece, and has each just once, in the garden's order.
  claim every pieces in @pieces {
    pieces.size > 0 and every later in 0..pieces.size {
      every earlier in 0..later { pieces[earlier] < pieces[later] }
    }
  }

  // Lines are in the order of their first pieces.
  claim every later in 0..@pieces.size {
    every earlier in 0..later { @pieces[earlier][0] < @pieces[later][0] }
  }

pub fn Lines.count(self) -> Int { @pieces.size }

// A line has its first piece's number, and obstacles are numbered from 1.
pub fn Lines.number(self, line: Int) -> Int { @pieces[line][0] + 1 }

// The obstacles that are left once all of a line's pieces are removed.
pub spec fn Lines.without<T: Exact>(self, line: Int, obstacles: [T]) -> [T] {
  range_list(0, obstacles.size)
    .filter(index => @line_of.get(index) != line)
    .map(index => obstacles[index])
}

pub fn Lines.one_each(obstacle_count: Size) -> Lines {
  Lines {
    pieces: List.filled_by(obstacle_count, index => [index]),
    line_of: List.filled_by(obstacle_count, index => index),
  }
}

// `names` has each obstacle's name.
pub fn Lines.by_name(names: [Text]) -> Lines {
  var pieces = List<List<Int>>(), line_of = List<Int>(), line_named = Map<Text, Int>()
  for index, name in names {
    if line_named.get(name) is some(line) {
      pieces[line].push(index)
      line_of.push(line)
    } else {
      line_named[name] = pieces.size
      line_of.push(pieces.size)
      pieces.push([index])
    }
  }

  Lines { pieces, line_of }
}
