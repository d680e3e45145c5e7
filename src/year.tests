import ./calendar { whole_year }
import ./garden_file
import ./samples { london }

test "an open spot gets sun for about half of the year, anywhere on Earth" {
  latitude = each(-90.0, -33.9, 0.0, 51.5, 66.6, 90.0)
  tally = survey_year(Garden("Field", latitude, [])).tally(whole_year)
  expect tally.dappled == 0 and tally.shaded == 0

  // The northern summer is about a week longer than the southern one.
  expect (tally.sunny - 365 * 720).abs() <= 4 * 1440
}

fn difference(with_it: Tally, without_it: Tally) -> Credit {
  Credit {
    more_sun: without_it.sunny - with_it.sunny,
    less_shade: with_it.shaded - without_it.shaded,
  }
}

test "each credit, for a month, a season or the year, is what a survey without that obstacle finds" {
  set_time_limit(120s)
  plan = Garden { ..garden_file.read(london), latitude: each(51.5, -20.0) }
  whole = survey_year(plan)
  winter = Season { months: [:nov, :dec, :jan, :apr] }
  for index in 0..plan.obstacles.size {
    cleared = Garden("", plan.latitude, plan.obstacles[..index] + plan.obstacles[index + 1..])
    after = survey_year(cleared)
    for season in [whole_year, winter] {
      expect whole.credits(season)[index] == difference(whole.tally(season), after.tally(season))
    }

    for at, month in whole.months {
      expect month.credits[index] == difference(month.tally(), after.months[at].tally())
    }
  }
}

test "by name, the days are the same, and a group's credit is what removing all its pieces finds" {
  set_time_limit(120s)

  // The two trees of the hedge overlap, and the fence hides part of each.
  plan = garden_file.read("""
    \{"latitude": 50, "obstacles": [
      \{"type": "tree", "name": "Hedge", "at": [-1, -4], "height": 5, "spread": 4, "leaves": "May-Oct"},
      \{"type": "wall", "name": "Fence", "from": [-3, -3], "to": [3, -3], "height": 1.5},
      \{"type": "tree", "name": "Hedge", "at": [1, -4], "height": 5, "spread": 4, "leaves": "evergreen"}]}
    """)

  apart = survey_year(plan)
  together = survey_year(plan.by_name())
  expect together.daily_table(whole_year) == apart.daily_table(whole_year)

  credits = together.credits(whole_year)
  expect credits == ["Hedge", "Fence"].map(name => {
    cleared = Garden("", plan.latitude, plan.obstacles.filter(each => each.name != name))
    difference(apart.tally(whole_year), survey_year(cleared).tally(whole_year))
  })

  pieces = apart.credits(whole_year)
  expect credits[0].more_sun > pieces[0].more_sun + pieces[2].more_sun
}
