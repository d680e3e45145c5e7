import ./calendar { whole_year }

const london: [u8] = embed "../examples/london.json"

test "an open spot gets sun for about half of the year, anywhere on Earth" {
  latitude = each(-90.0, -33.9, 0.0, 51.5, 66.6, 90.0)
  tally = survey_year(Garden { name: "Field", latitude, obstacles: [] }).tally(whole_year)
  expect tally.dappled == 0 and tally.shaded == 0

  // The northern summer is about a week longer than the southern one.
  expect (tally.sunny - 365 * 720).abs() <= 4 * 1440
}

fn difference(with_it: Tally, without_it: Tally) -> Credit {
  Credit {
    more_sun: without_it.sunny - with_it.sunny,
    less_shade: with_it.shaded - without_it.shaded,
  }
}

test "each credit, for a month, a season or the year, is what a survey without that obstacle finds" {
  set_time_limit(120s)
  plan = Garden { ..garden.read(london), latitude: each(51.5, -20.0) }
  whole = survey_year(plan)
  winter = Season { months: [:nov, :dec, :jan, :apr] }
  for index in 0..plan.obstacles.size {
    var cleared = copy plan
    _ = cleared.obstacles.remove(index)
    after = survey_year(cleared)
    for season in [whole_year, winter] {
      expect whole.credits(season)[index] == difference(whole.tally(season), after.tally(season))
    }

    for at, month in whole.months {
      expect month.credits[index] == difference(month.tally(), after.months[at].tally())
    }
  }
}
