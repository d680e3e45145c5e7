import ./calendar { whole_year }
import ./garden_file
import ./samples { london }

test "a class starts exactly at its hours, and half a minute less in a year misses it" {
  (hours, at, below) = each(
    (6, "full sun, 6:00", "part sun, 5:59"),
    (4, "part sun, 4:00", "part shade, 3:59"),
    (2, "part shade, 2:00", "low light, 1:59"),
  )

  all_day = 365 * hours * 120
  expect Rating { days: 365, all_day }.describe() == "{at} a day, 0:00 after noon"
  expect Rating { days: 365, all_day: all_day - 1 }.describe() == "{below} a day, 0:00 after noon"
}

expect Rating { days: 2, all_day: 1347, after_noon: 407 }.describe()
  == "part sun, 5:36 a day, 1:41 after noon"

test "the sun counts from 10 degrees, which on the equator is 40 minutes after it rises" {
  field = Garden("", 0.0, [])
  expect rate_day(field, Date { month: :mar, day: 20 }).as_is.describe()
    == "full sun, 10:40 a day, 5:20 after noon"
}

test "a sun that never gets 10 degrees high gives no growing light" {
  field = Garden("", each(60.0, 90.0), [])
  expect rate_month(field, :dec).as_is == Rating { days: 31 }
}

test "a season is averaged over its days, and not over its months" {
  pole = Garden("", -90.0, [])
  found = rate_season(pole, Season { months: [:jun, :jan] })
  expect found.months.map(rating => rating.describe())
    == ["low light, 0:00 a day, 0:00 after noon", "full sun, 24:00 a day, 12:00 after noon"]
  expect found.whole.as_is.describe() == "full sun, 12:11 a day, 6:05 after noon"
}

test "the rating without an obstacle is the one that the garden gets once it's removed" {
  set_time_limit(120s)
  plan = Garden { ..garden_file.read(london), latitude: each(51.5, -20.0) }
  season = each(whole_year, Season { months: [:nov, :apr] })
  for index, promised in rate_season(plan, season).whole.without {
    cleared = Garden("", plan.latitude, plan.obstacles[..index] + plan.obstacles[index + 1..])
    expect promised == rate_season(cleared, season).whole.as_is
  }
}

test "obstacles are ranked by less than a rating shows, and a tie keeps the garden's order" {
  without = [600, 601, 0, 600].map(all_day => Rating { days: 30, all_day })
  expect Ratings { as_is: Rating { days: 30 }, without }.ranked() == [1, 0, 3, 2]
}
