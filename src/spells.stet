// Splits a day into spells, which are unbroken runs of minutes in the same light.
import ./calendar { Date, Month }
import ./garden { Garden }
import ./light { Light, Obstacle, light_among, light_at }
import ./sun { suns_around_clock }
import ./survey { minutes_of }
import ./vector { Vector }
import ./year { minutes_on }

pub data Spell { light: Light, first: Int, size: Int }

pub fn Spell.end(self) -> Int { @first + @size }

spec fn minutes_in(spells: [Spell], light: Light) -> Int {
  spells.sum(spell => if spell.light == light { spell.size } else { 0 })
}

// Whether each spell has only minutes of daylight in its own light.
spec fn are_true(spells: [Spell], obstacles: [Obstacle], month: Month, suns: [Vector]) -> Bool {
  every spell in spells {
    0 <= spell.first < spell.first + spell.size <= suns.size
      and every minute in spell.first..spell.first + spell.size {
        suns[minute].up > 0.0 and light_among(obstacles, month, suns[minute]) == spell.light
      }
  }
}

// Whether they go earliest first, with no overlap, and no two that should have been one.
spec fn are_apart(spells: [Spell]) -> Bool {
  every later in 1..spells.size {
    gap = spells[later].first - spells[later - 1].first - spells[later - 1].size
    gap > 0 or (gap == 0 and spells[later].light != spells[later - 1].light)
  }
}

// There's one minute for each position of the sun, and those of the night are in no spell.
pub fn find(obstacles: [Obstacle], month: Month, suns: [Vector]) -> List<Spell> {
  claim are_true(result, obstacles, month, suns) and are_apart(result)
  claim every light: Light {
    minutes_in(result, light)
      == minutes_of(light, obstacles, month, suns.filter(sun => sun.up > 0.0))
  }

  var found = List<Spell>()
  for at, sun in suns {
    invariant every light: Light {
      minutes_in(found, light)
        == minutes_of(light, obstacles, month, suns[..at].filter(each => each.up > 0.0))
    }

    if sun.up > 0.0 {
      light = light_at(obstacles, month, sun)
      if found.last() is some(last) and last.light == light and last.end() == at {
        found[found.size - 1].size += 1
      } else {
        found.push(Spell { light, first: at, size: 1 })
      }
    }
  }

  found
}

// A date's spells, in minutes since midnight.
pub fn on_date(garden: Garden, date: Date) -> List<Spell> {
  claim are_true(result, garden.obstacles, date.month, suns_around_clock(garden.latitude, date))
  claim are_apart(result)

  // They add up exactly to the day's minutes, as the year's survey has to count them.
  claim every light: Light {
    minutes_in(result, light) == minutes_on(light, garden.latitude, garden.obstacles, date)
  }

  find(garden.obstacles, date.month, sun.around_clock(garden.latitude, date))
}
