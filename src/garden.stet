// A spot and the obstacles around it. Every proof about the light starts from one of these.
import ./light { Obstacle }
import ./lines { Lines, without_is_filter, without_only_piece }
import ./sun { Latitude }

pub data Garden { name: Text, latitude: Latitude, obstacles: List<Obstacle>, lines: Lines }
  where lines.line_of.size == obstacles.size

// Each obstacle starts with a line of its own.
pub fn Garden.new(name: Str, latitude: Latitude, take obstacles: List<Obstacle>) -> Garden {
  claim result.lines.are_one_each()

  // So removing a line is removing just that obstacle.
  claim every index in 0..result.obstacles.size {
    identical(result.without(index), result.obstacles.without(index))
  }

  lines = Lines.one_each(obstacles.size)
  prove every index in 0..obstacles.size {
    identical(lines.without(index, obstacles), obstacles.without(index))
  } by {
    without_only_piece(lines, index, obstacles)
  }

  Garden { name, latitude, obstacles, lines }
}

// The same garden, with one line for all the obstacles that share a name.
pub fn Garden.by_name(take self) -> Garden {
  // The light at the spot is defined by the latitude and the obstacles, so it can't change.
  claim identical(result, Garden { ..self, lines: result.lines })

  // Removing a line is removing every obstacle of that name, and no other.
  claim every index, piece in @obstacles {
    identical(
      result.without(result.lines.line_of[index]),
      @obstacles.filter(other => other.name != piece.name),
    )
  }

  lines = Lines.by_name(@obstacles.map(obstacle => obstacle.name))
  prove every index, piece in @obstacles {
    identical(
      lines.without(lines.line_of[index], @obstacles),
      @obstacles.filter(other => other.name != piece.name),
    )
  } by {
    without_is_filter(lines, lines.line_of[index], @obstacles, other => other.name != piece.name)
  }

  Garden { ..self, lines }
}

// A line goes by its first piece's name and colour.
pub fn Garden.first_piece(self, line: Int) -> read Obstacle { @obstacles[@lines.pieces[line][0]] }

pub spec fn Garden.without(self, line: Int) -> [Obstacle] { @lines.without(line, @obstacles) }
