// Counts minutes of light, and what removing each group of obstacles would restore.
import ./calendar { Month }
import ./light { Light, Obstacle, judge_minute, light_among }
import ./groups { Groups }
import ./ranking
import ./vector { Vector }

// A number of minutes in each kind of light.
pub data Tally { sunny: Int = 0, dappled: Int = 0, shaded: Int = 0 }

pub fn Tally.total(self) -> Int { @sunny + @dappled + @shaded }

// The light that arrives, in half minutes, as dappled light is worth half of full sun.
pub fn Tally.half_minutes(self) -> Int { 2 * @sunny + @dappled }

pub fn Tally.plus(self, other: Tally) -> Tally {
  Tally {
    sunny: @sunny + other.sunny,
    dappled: @dappled + other.dappled,
    shaded: @shaded + other.shaded,
  }
}

fn Tally.count(edit self, light: Light) {
  match light {
    :sunny => @sunny += 1
    :dappled => @dappled += 1
    :shaded => @shaded += 1
  }
}

// How the minutes would change without one group. A minute that would go from shaded to sunny
// is in both numbers, and one that would go from or to dappled is in just one.
pub data Credit { more_sun: Int = 0, less_shade: Int = 0 }

pub fn Credit.plus(self, other: Credit) -> Credit {
  Credit { more_sun: @more_sun + other.more_sun, less_shade: @less_shade + other.less_shade }
}

// The light that would be restored, in half minutes, as dappled light is worth half of full sun.
pub fn Credit.half_minutes(self) -> Int { @more_sun + @less_shade }

// The credits are in the order of the groups.
pub data Survey { tally: Tally, credits: List<Credit> }

pub spec fn minutes_of(light: Light, obstacles: [Obstacle], month: Month, suns: [Vector]) -> Int {
  suns.count(sun => light_among(obstacles, month, sun) == light)
}

// Whether a credit is the difference between surveys with and without that group's pieces.
spec fn is_earned(
  credit: Credit,
  obstacles: [Obstacle],
  groups: Groups,
  group: Int,
  month: Month,
  suns: [Vector],
) -> Bool {
  others = groups.without(group, obstacles)
  credit.more_sun
      == minutes_of(:sunny, others, month, suns) - minutes_of(:sunny, obstacles, month, suns)
    and credit.less_shade
      == minutes_of(:shaded, obstacles, month, suns) - minutes_of(:shaded, others, month, suns)
}

// Surveys one minute for each position of the sun.
pub fn survey(obstacles: [Obstacle], groups: Groups, month: Month, suns: [Vector]) -> Survey {
  require groups.group_of.size == obstacles.size

  claim result.tally.total() == suns.size
  claim result.tally.sunny == minutes_of(:sunny, obstacles, month, suns)
  claim result.tally.dappled == minutes_of(:dappled, obstacles, month, suns)
  claim result.tally.shaded == minutes_of(:shaded, obstacles, month, suns)
  claim result.credits.size == groups.count()
  claim every group, credit in result.credits {
    is_earned(credit, obstacles, groups, group, month, suns)
  }

  // Removing a group never makes the spot darker.
  claim every credit in result.credits { credit.more_sun >= 0 and credit.less_shade >= 0 }

  // Together, the groups are never credited with more light than the spot has lost.
  claim result.credits.sum(credit => credit.more_sun) <= result.tally.dappled + result.tally.shaded
  claim result.credits.sum(credit => credit.less_shade) <= result.tally.shaded

  var tally = Tally {}, credits = List.filled(groups.count(), Credit {})
  for at, sun in suns {
    invariant every group, credit in credits {
      is_earned(credit, obstacles, groups, group, month, suns[..at])
    }

    minute = judge_minute(obstacles, groups, month, sun)
    tally.count(minute.light)
    if minute.culprit is some(culprit) {
      edit credit = credits[culprit.group]
      if culprit.light_without is :sunny { credit.more_sun += 1 }
      if minute.light is :shaded { credit.less_shade += 1 }
    }
  }

  Survey { tally, credits }
}

// What a credit is worth, where a sunny minute counts 2, a dappled one 1 and a shaded one nothing.
// The claims use this and not `half_minutes`, so that a slip there can't change them too.
pub spec fn worth(credit: Credit) -> Int {
  more_dappled = credit.less_shade - credit.more_sun
  2 * credit.more_sun + more_dappled
}

// Whether removing this group would restore some light, and no other would restore more.
pub spec fn takes_most(credits: [Credit], index: Int) -> Bool {
  0 <= index < credits.size
    and worth(credits[index]) > 0
    and every other in credits { worth(other) <= worth(credits[index]) }
}

// The positions of all the groups, starting with those that take away the most light.
pub fn ranked(credits: [Credit]) -> List<Int> {
  // Each group is listed once.
  claim is_permutation(result, range_list(0, credits.size))
  claim every index in result { 0 <= index < credits.size }

  // Those that take more come first, and those that tie keep the garden's order.
  claim every later in 0..result.size {
    every earlier in 0..later {
      lead = worth(credits[result[earlier]]) - worth(credits[result[later]])
      lead > 0 or (lead == 0 and result[earlier] < result[later])
    }
  }

  ranking.largest_first(credits.map(credit => credit.half_minutes()))
}

// The positions of the groups that take away the most light. There are several if they tie, and
// none if no single removal would restore any.
pub fn biggest_takers(credits: [Credit]) -> List<Int> {
  claim every index in result { 0 <= index < credits.size }
  claim every index in 0..credits.size { result.has(index) == takes_most(credits, index) }

  // Each is listed once, in the garden's order.
  claim result == range_list(0, credits.size).filter(index => takes_most(credits, index))

  most = credits.map(credit => credit.half_minutes()).max() else return []
  if most <= 0 { return [] }
  prove every index in 0..credits.size {
    takes_most(credits, index) == (credits[index].half_minutes() == most)
  }

  List
    .filled_by(credits.size, index => index)
    .filter(index => credits[index].half_minutes() == most)
}
