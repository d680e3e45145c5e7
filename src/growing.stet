// Rates a spot by its growing light, which is the light that it gets while the sun is high.
import ./calendar { Date, Month, Season, dates_in, dates_in_months, dates_in_season }
import ./garden { Garden }
import ./light { Obstacle }
import ./ranking
import ./sun { Latitude, suns_around_clock }
import ./survey { Survey, minutes_of }
import ./time_text { hours_and_minutes }
import ./vector { Vector }

pub const lowest_altitude = 10.0
const noon = 12 * 60

// From the sunniest down, each with the hours a day that it needs.
table Class  | title: Str   | hours: Int {
  full_sun   | "full sun"   | 6
  part_sun   | "part sun"   | 4
  part_shade | "part shade" | 2
  low_light  | "low light"  | 0
}

// The exact growing light of some days. It's in half minutes, as a dappled minute counts half.
pub data Rating { days: Int = 0, all_day: Int = 0, after_noon: Int = 0 }

fn Rating.plus(self, other: Rating) -> Rating {
  Rating {
    days: @days + other.days,
    all_day: @all_day + other.all_day,
    after_noon: @after_noon + other.after_noon,
  }
}

fn Rating.class(self) -> Class {
  require @days > 0

  // Each class starts exactly at its number of hours a day.
  spec an_hour_a_day = 2 * 60 * @days
  claim match result {
    :full_sun => 6 * an_hour_a_day <= @all_day
    :part_sun => 4 * an_hour_a_day <= @all_day < 6 * an_hour_a_day
    :part_shade => 2 * an_hour_a_day <= @all_day < 4 * an_hour_a_day
    :low_light => 0 <= @all_day < 2 * an_hour_a_day
  }

  // A class never promises more hours than the average, even once that's rounded down.
  claim 60 * result.hours <= @all_day / (2 * @days)

  Class.all.first_where(class => @all_day >= 2 * 60 * class.hours * @days)
    else panic("light is never negative")
}

// In minutes a day.
fn average(half_minutes: Int, days: Int) -> Int {
  require half_minutes >= 0, days > 0

  // It's rounded down.
  claim 2 * days * result <= half_minutes < 2 * days * (result + 1)

  half_minutes / (2 * days)
}

pub fn Rating.describe(self) -> Text {
  all_day = hours_and_minutes(average(@all_day, @days))
  after_noon = hours_and_minutes(average(@after_noon, @days))
  "{@class().title}, {all_day} a day, {after_noon} after noon"
}

// The definition of growing light, in half minutes, with one minute for each position of the sun.
spec fn growing_light(obstacles: [Obstacle], month: Month, suns: [Vector]) -> Int {
  high = suns.filter(sun => sun.up >= (10.0).to_radians().sin())
  2 * minutes_of(:sunny, obstacles, month, high) + minutes_of(:dappled, obstacles, month, high)
}

spec fn light_all_day(latitude: Latitude, obstacles: [Obstacle], date: Date) -> Int {
  growing_light(obstacles, date.month, suns_around_clock(latitude, date))
}

spec fn light_after_noon(latitude: Latitude, obstacles: [Obstacle], date: Date) -> Int {
  growing_light(obstacles, date.month, suns_around_clock(latitude, date)[12 * 60..])
}

pub spec fn Rating.is_for(self, latitude: Latitude, obstacles: [Obstacle], dates: [Date]) -> Bool {
  @days == dates.size
    and @all_day == dates.sum(date => light_all_day(latitude, obstacles, date))
    and @after_noon == dates.sum(date => light_after_noon(latitude, obstacles, date))
}

// A garden's rating, and in the order of its groups, the rating if each alone were removed.
pub data Ratings { as_is: Rating, without: List<Rating> }

pub spec fn Ratings.are_for(self, garden: Garden, dates: [Date]) -> Bool {
  @as_is.is_for(garden.latitude, garden.obstacles, dates)
    and @without.size == garden.groups.count()
    and every group, rating in @without {
      rating.is_for(garden.latitude, garden.without(group), dates)
    }
}

// The positions of all the groups, starting with those whose removal leaves the most light.
pub fn Ratings.ranked(self) -> List<Int> {
  // Each group is listed once.
  claim is_permutation(result, range_list(0, @without.size))
  claim every index in result { 0 <= index < @without.size }

  // The order is by the exact amount, and those that tie keep the garden's order.
  claim every later in 0..result.size {
    every earlier in 0..later {
      lead = @without[result[earlier]].all_day - @without[result[later]].all_day
      lead > 0 or (lead == 0 and result[earlier] < result[later])
    }
  }

  ranking.largest_first(@without.map(rating => rating.all_day))
}

fn Ratings.of_no_days(garden: Garden) -> Ratings {
  Ratings { as_is: Rating {}, without: List.filled(garden.groups.count(), Rating {}) }
}

fn Ratings.plus(self, other: Ratings) -> Ratings {
  require @without.size == other.without.size

  Ratings {
    as_is: @as_is.plus(other.as_is),
    without: List.filled_by(@without.size, index => @without[index].plus(other.without[index])),
  }
}

// The months are in the season's order.
pub data SeasonRatings { whole: Ratings, months: List<Rating> }

pub fn rate_season(garden: Garden, season: Season) -> SeasonRatings {
  claim result.whole.are_for(garden, dates_in_season(season))
  claim result.months.size == season.months.size
  claim every at, rating in result.months {
    rating.is_for(garden.latitude, garden.obstacles, dates_in(season.months[at]))
  }

  var whole = Ratings.of_no_days(garden), months = List<Rating>()
  for at, month in season.months {
    invariant whole.are_for(garden, dates_in_months(season.months[..at]))

    found = rate_month(garden, month)
    whole = whole.plus(found)
    months.push(found.as_is)
  }

  SeasonRatings { whole, months }
}

fn rate_month(garden: Garden, month: Month) -> Ratings {
  claim result.are_for(garden, dates_in(month))

  var total = Ratings.of_no_days(garden)
  dates = month.dates()
  for at, date in dates {
    invariant total.are_for(garden, dates[..at])

    total = total.plus(rate_day(garden, date))
  }

  total
}

fn rate_day(garden: Garden, date: Date) -> Ratings {
  claim result.are_for(garden, [date])

  suns = sun.around_clock(garden.latitude, date)
  morning = survey_high_sun(garden, date.month, suns[..noon])
  afternoon = survey_high_sun(garden, date.month, suns[noon..])
  as_is = one_day(morning.tally.half_minutes(), afternoon.tally.half_minutes())
  without = List.filled_by(
    garden.groups.count(),
    group => one_day(
      morning.tally.half_minutes() + morning.credits[group].half_minutes(),
      afternoon.tally.half_minutes() + afternoon.credits[group].half_minutes(),
    ),
  )

  Ratings { as_is, without }
}

fn one_day(before_noon: Int, after_noon: Int) -> Rating {
  Rating { days: 1, all_day: before_noon + after_noon, after_noon }
}

fn survey_high_sun(garden: Garden, month: Month, suns: [Vector]) -> Survey {
  claim result.tally.half_minutes() == growing_light(garden.obstacles, month, suns)
  claim result.credits.size == garden.groups.count()
  claim every group, credit in result.credits {
    result.tally.half_minutes() + credit.half_minutes()
      == growing_light(garden.without(group), month, suns)
  }

  high = suns.filter(sun => sun.up >= lowest_altitude.to_radians().sin())
  survey.survey(garden.obstacles, garden.groups, month, high)
}
