// A spot and the obstacles around it. Every proof about the light starts from one of these.
import ./light { Obstacle }
import ./groups { Groups, without_is_filter, without_only_piece }
import ./sun { Latitude }

pub data Garden { name: Text, latitude: Latitude, obstacles: List<Obstacle>, groups: Groups }
  where groups.group_of.size == obstacles.size

// Each obstacle starts with a group of its own.
pub fn Garden.new(name: Str, latitude: Latitude, take obstacles: List<Obstacle>) -> Garden {
  claim result.groups.are_one_each()

  // So removing a group is removing just that obstacle.
  claim every index in 0..result.obstacles.size {
    identical(result.without(index), result.obstacles.without(index))
  }

  groups = Groups.one_each(obstacles.size)
  prove every index in 0..obstacles.size {
    identical(groups.without(index, obstacles), obstacles.without(index))
  } by {
    without_only_piece(groups, index, obstacles)
  }

  Garden { name, latitude, obstacles, groups }
}

// The same garden, with one group for all the obstacles that share a name.
pub fn Garden.by_name(take self) -> Garden {
  // The light at the spot is defined by the latitude and the obstacles, so it can't change.
  claim identical(result, Garden { ..self, groups: result.groups })

  // Removing a group is removing every obstacle of that name, and no other.
  claim every index, piece in @obstacles {
    identical(
      result.without(result.groups.group_of[index]),
      @obstacles.filter(other => other.name != piece.name),
    )
  }

  groups = Groups.by_name(@obstacles.map(obstacle => obstacle.name))
  prove every index, piece in @obstacles {
    identical(
      groups.without(groups.group_of[index], @obstacles),
      @obstacles.filter(other => other.name != piece.name),
    )
  } by {
    without_is_filter(groups, groups.group_of[index], @obstacles, other => other.name != piece.name)
  }

  Garden { ..self, groups }
}

// A group goes by its first piece's name and colour.
pub fn Garden.first_piece(self, group: Int) -> read Obstacle {
  @obstacles[@groups.pieces[group][0]]
}

pub spec fn Garden.without(self, group: Int) -> [Obstacle] { @groups.without(group, @obstacles) }
