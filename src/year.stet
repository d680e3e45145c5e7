// Surveys a garden on every day of the year.
import ./calendar { Date, Month, Season, dates_in, dates_in_months, dates_in_season }
import ./garden { Garden }
import ./light { Light, Obstacle }
import ./sun { Latitude, suns_on }
import ./survey { Credit, Survey, Tally, minutes_of, worth }

pub type Day {
  pub readonly latitude: Latitude,
  pub readonly date: Date,
  pub readonly daylight: Int,
  pub readonly tally: Tally,
}
  // Its daylight is the time that the sun is up on that date, at that latitude.
  claim @daylight == suns_on(@latitude, @date).size

  // Sunny, dappled and shaded minutes add up exactly to each day's daylight.
  claim @tally.sunny + @tally.dappled + @tally.shaded == @daylight

// The credits are for the whole month, in the order of the groups.
pub data MonthSurvey { month: Month, days: List<Day>, credits: List<Credit> }

pub data Year { months: List<MonthSurvey> }

// A day's minutes in one kind of light. Each date is judged with its own month's leaves.
pub spec fn minutes_on(light: Light, latitude: Latitude, obstacles: [Obstacle], date: Date) -> Int {
  minutes_of(light, obstacles, date.month, suns_on(latitude, date))
}

spec fn minutes_in(light: Light, latitude: Latitude, obstacles: [Obstacle], dates: [Date]) -> Int {
  dates.sum(date => minutes_on(light, latitude, obstacles, date))
}

// Whether a tally counts each minute of daylight on these dates once, in the light that it has.
pub spec fn is_counted(tally: Tally, garden: Garden, dates: [Date]) -> Bool {
  tally.sunny == minutes_in(:sunny, garden.latitude, garden.obstacles, dates)
    and tally.dappled == minutes_in(:dappled, garden.latitude, garden.obstacles, dates)
    and tally.shaded == minutes_in(:shaded, garden.latitude, garden.obstacles, dates)
    and tally.sunny + tally.dappled + tally.shaded
      == dates.sum(date => suns_on(garden.latitude, date).size)
}

// The minutes of one kind of light that these dates would gain without one group's pieces.
spec fn gain_without(group: Int, light: Light, garden: Garden, dates: [Date]) -> Int {
  minutes_in(light, garden.latitude, garden.without(group), dates)
    - minutes_in(light, garden.latitude, garden.obstacles, dates)
}

// Whether each credit is just what removing that group would restore on these dates.
pub spec fn are_earned(credits: [Credit], garden: Garden, dates: [Date]) -> Bool {
  credits.size == garden.groups.count() and every group, credit in credits {
    credit.more_sun == gain_without(group, :sunny, garden, dates)
      and credit.less_shade == -gain_without(group, :shaded, garden, dates)
      and credit.more_sun >= 0
      and credit.less_shade >= 0
  }
}

// So ranking by `worth` ranks by the light that each removal would really add, with dappled time
// counting half.
pub proof fn worth_is_light_gained(credits: [Credit], garden: Garden, dates: [Date], group: Int) {
  require are_earned(credits, garden, dates), 0 <= group < credits.size

  claim worth(credits[group])
    == 2 * gain_without(group, :sunny, garden, dates) + gain_without(group, :dappled, garden, dates)
}

spec fn Day.is_survey_of(self, garden: Garden, date: Date) -> Bool {
  identical(@latitude, garden.latitude)
    and @date == date
    and @tally.sunny == minutes_on(:sunny, garden.latitude, garden.obstacles, date)
    and @tally.dappled == minutes_on(:dappled, garden.latitude, garden.obstacles, date)
    and @tally.shaded == minutes_on(:shaded, garden.latitude, garden.obstacles, date)
}

spec fn MonthSurvey.is_survey_of(self, garden: Garden, month: Month) -> Bool {
  dates = dates_in(month)
  @month == month
    and @days.size == dates.size
    and (every at, day in @days { day.is_survey_of(garden, dates[at]) })
    and are_earned(@credits, garden, dates)
}

pub spec fn Year.is_survey_of(self, garden: Garden) -> Bool {
  @months.size == 12 and every at, found in @months { found.is_survey_of(garden, Month.all[at]) }
}

pub fn survey_year(garden: Garden) -> Year {
  claim result.is_survey_of(garden)

  Year { months: Month.all.map(month => survey_month(garden, month)) }
}

fn survey_month(garden: Garden, month: Month) -> MonthSurvey {
  claim result.is_survey_of(garden, month)

  var days = List<Day>(), credits = List.filled(garden.groups.count(), Credit {})
  dates = month.dates()
  for at, date in dates {
    invariant days.size == at
      and every earlier, day in days { day.is_survey_of(garden, dates[earlier]) }
    invariant are_earned(credits, garden, dates[..at])

    suns = sun.daylight(garden.latitude, date)
    found = survey.survey(garden.obstacles, garden.groups, month, suns)
    days.push(Day { latitude: garden.latitude, date, daylight: suns.size, tally: found.tally })
    add_credits(edit credits, found.credits)
  }

  MonthSurvey { month, days, credits }
}

pub fn MonthSurvey.tally(self) -> Tally {
  claim result.sunny + result.dappled + result.shaded == @days.sum(day => day.daylight)
  claim every garden: Garden {
    if @is_survey_of(garden, @month) { is_counted(result, garden, dates_in(@month)) }
  }

  Tally {
    sunny: @days.sum(day => day.tally.sunny),
    dappled: @days.sum(day => day.tally.dappled),
    shaded: @days.sum(day => day.tally.shaded),
  }
}

pub fn Year.tally(self, season: Season) -> Tally {
  claim every garden: Garden {
    if @is_survey_of(garden) { is_counted(result, garden, dates_in_season(season)) }
  }

  var total = Tally {}
  for at, month in season.months {
    invariant every garden: Garden {
      if @is_survey_of(garden) {
        is_counted(total, garden, dates_in_months(season.months[..at]))
      }
    }

    total = total.plus(@months[Int(month)].tally())
  }

  total
}

// Each group's credit for a whole season.
pub fn Year.credits(self, season: Season) -> List<Credit> {
  claim every garden: Garden {
    if @is_survey_of(garden) { are_earned(result, garden, dates_in_season(season)) }
  }

  var totals = List.filled(@months[0].credits.size, Credit {})
  for at, month in season.months {
    invariant every garden: Garden {
      if @is_survey_of(garden) {
        are_earned(totals, garden, dates_in_months(season.months[..at]))
      }
    }

    add_credits(edit totals, @months[Int(month)].credits)
  }

  totals
}

fn add_credits(edit totals: List<Credit>, more: [Credit]) {
  require totals.size == more.size
  claim totals.size == more.size
  claim every index, total in totals {
    total.more_sun == (old totals)[index].more_sun + more[index].more_sun
      and total.less_shade == (old totals)[index].less_shade + more[index].less_shade
  }

  for index, credit in more { totals[index] = totals[index].plus(credit) }
}

// The minutes of each of the season's days, as CSV.
pub fn Year.daily_table(self, season: Season) -> Text {
  var table = "month,day,daylight,sunny,dappled,shaded\n"
  for day in season.months.flat_map(month => @months[Int(month)].days) {
    Tally { sunny, dappled, shaded } = day.tally
    date = "{day.date.month.short_title()},{day.date.day}"
    table.add("{date},{day.daylight},{sunny},{dappled},{shaded}\n")
  }

  table
}
