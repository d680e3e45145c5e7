// Sorts obstacles into groups, and calls a group's obstacles its pieces. A group is listed once,
// and credited as if all its pieces were removed at once. Without --by-name, each has just one
// piece.

// Obstacles and groups are both known by their positions.
pub type Groups {
  pub readonly pieces: List<List<Int>>,  // each group's obstacles
  pub readonly group_of: List<Int>,      // each obstacle's group
}
  // Every obstacle belongs to exactly one group.
  claim every index, group in @group_of { 0 <= group < @pieces.size and @pieces[group].has(index) }
  claim every group, pieces in @pieces {
    every index in pieces { 0 <= index < @group_of.size and @group_of[index] == group }
  }

  // A group has at least one piece, and has each just once, in the garden's order.
  claim every pieces in @pieces {
    pieces.size > 0 and every later in 0..pieces.size {
      every earlier in 0..later { pieces[earlier] < pieces[later] }
    }
  }

  // Groups are in the order of their first pieces.
  claim every later in 0..@pieces.size {
    every earlier in 0..later { @pieces[earlier][0] < @pieces[later][0] }
  }

pub fn Groups.count(self) -> Int { @pieces.size }

// A group has its first piece's number, and obstacles are numbered from 1.
pub fn Groups.number(self, group: Int) -> Int { @pieces[group][0] + 1 }

// The obstacles that are left once all of a group's pieces are removed.
pub spec fn Groups.without<T: Exact>(self, group: Int, obstacles: [T]) -> [T] {
  last = obstacles.last() else return []
  earlier = @without(group, obstacles[..obstacles.size - 1])
  if @group_of.get(obstacles.size - 1) == group { earlier } else { earlier + [last] }
}

// Removing a group is the same as any filter that drops just its pieces.
pub proof fn without_is_filter<T: Exact>(
  groups: Groups,
  group: Int,
  obstacles: [T],
  stays: fn(T) -> Bool,
) {
  require every index, obstacle in obstacles {
    stays(obstacle) == (groups.group_of.get(index) != group)
  }

  claim identical(groups.without(group, obstacles), obstacles.filter(stays))

  if obstacles.size > 0 {
    without_is_filter(groups, group, obstacles[..obstacles.size - 1], stays)
  }
}

// If each obstacle has its own group, removing the group is removing the obstacle.
pub proof fn without_only_piece<T: Exact>(groups: Groups, group: Int, obstacles: [T]) {
  require groups.are_one_each(), 0 <= group < groups.group_of.size

  claim identical(
    groups.without(group, obstacles),
    if group < obstacles.size { obstacles.without(group) } else { obstacles },
  )

  if obstacles.size > 0 {
    without_only_piece(groups, group, obstacles[..obstacles.size - 1])
  }
}

// What's left has a match exactly when some other group has one.
pub proof fn any_left<T: Exact>(
  groups: Groups,
  group: Int,
  obstacles: [T],
  matches: fn(T) -> Bool,
) {
  claim groups.without(group, obstacles).any(matches) == any index in 0..obstacles.size {
    groups.group_of.get(index) != group and matches(obstacles[index])
  }

  if obstacles.size > 0 {
    any_left(groups, group, obstacles[..obstacles.size - 1], matches)
  }
}

pub spec fn Groups.are_one_each(self) -> Bool {
  @pieces.size == @group_of.size
    and every index, group in @group_of { group == index and @pieces[index] == [index] }
}

pub fn Groups.one_each(obstacle_count: Size) -> Groups {
  claim result.group_of.size == obstacle_count and result.are_one_each()

  Groups {
    pieces: List.filled_by(obstacle_count, index => [index]),
    group_of: List.filled_by(obstacle_count, index => index),
  }
}

spec fn are_distinct(names: [Text]) -> Bool {
  every a in 0..names.size {
    every b in 0..a { names[a] != names[b] }
  }
}

// `names` has each obstacle's name.
pub fn Groups.by_name(names: [Text]) -> Groups {
  // Two obstacles share a group exactly when they share a name.
  claim result.group_of.size == names.size
  claim every a in 0..names.size {
    every b in 0..names.size {
      (result.group_of[a] == result.group_of[b]) == (names[a] == names[b])
    }
  }

  // If none do, the groups are as they'd be without --by-name.
  claim if are_distinct(names) { result.are_one_each() }

  var pieces = List<List<Int>>(), group_of = List<Int>(), group_named = Map<Text, Int>()
  for index, name in names {
    invariant group_of.size == index
    invariant every earlier, group in group_of { group_named.get(names[earlier]) == group }
    invariant every known, group in group_named {
      0 <= group < pieces.size
        and pieces[group].size > 0
        and 0 <= pieces[group][0] < index
        and names[pieces[group][0]] == known
    }

    if group_named.get(name) is some(group) {
      pieces[group].push(index)
      group_of.push(group)
    } else {
      group_named[name] = pieces.size
      group_of.push(pieces.size)
      pieces.push([index])
    }
  }

  Groups { pieces, group_of }
}
