// Surveys a garden on every day of the year.
import ./calendar { Date, Month }
import ./garden { Garden }
import ./sun { Latitude, suns_on }
import ./survey { Credit, Survey, Tally }

pub type Day {
  pub readonly latitude: Latitude,
  pub readonly date: Date,
  pub readonly daylight: Int,
  pub readonly tally: Tally,
}
  // Its daylight is the time that the sun is up on that date, at that latitude.
  claim @daylight == suns_on(@latitude, @date).size

  // Sunny, dappled and shaded minutes add up exactly to each day's daylight.
  claim @tally.sunny + @tally.dappled + @tally.shaded == @daylight

// The credits are for the whole month, in the order of the obstacles.
pub data MonthSurvey { month: Month, days: List<Day>, credits: List<Credit> }

pub data Year { months: List<MonthSurvey> }

pub fn survey_year(garden: Garden) -> Year {
  Year { months: Month.all.map(month => survey_month(garden, month)) }
}

fn survey_month(garden: Garden, month: Month) -> MonthSurvey {
  var days = List<Day>(), credits = List.filled(garden.obstacles.size, Credit {})
  for date in month.dates() {
    suns = sun.daylight(garden.latitude, date)
    found = survey.survey(garden.obstacles, month, suns)
    days.push(Day { latitude: garden.latitude, date, daylight: suns.size, tally: found.tally })
    add_credits(edit credits, found.credits)
  }

  MonthSurvey { month, days, credits }
}

pub fn MonthSurvey.tally(self) -> Tally {
  claim result.sunny + result.dappled + result.shaded == @days.sum(day => day.daylight)

  Tally {
    sunny: @days.sum(day => day.tally.sunny),
    dappled: @days.sum(day => day.tally.dappled),
    shaded: @days.sum(day => day.tally.shaded),
  }
}

pub fn Year.tally(self) -> Tally {
  tallies = @months.map(month => month.tally())
  Tally {
    sunny: tallies.sum(tally => tally.sunny),
    dappled: tallies.sum(tally => tally.dappled),
    shaded: tallies.sum(tally => tally.shaded),
  }
}

// Each obstacle's credit for the whole year.
pub fn Year.credits(self) -> List<Credit> {
  var totals = copy @months[0].credits
  for month in @months[1..] { add_credits(edit totals, month.credits) }
  totals
}

fn add_credits(edit totals: List<Credit>, more: [Credit]) {
  require totals.size == more.size

  for index, credit in more { totals[index] = totals[index].plus(credit) }
}

// The minutes of every day, as CSV.
pub fn Year.daily_table(self) -> Text {
  var table = "month,day,daylight,sunny,dappled,shaded\n"
  for day in @months.flat_map(month => month.days) {
    Tally { sunny, dappled, shaded } = day.tally
    date = "{day.date.month.short_title()},{day.date.day}"
    table.add("{date},{day.daylight},{sunny},{dappled},{shaded}\n")
  }

  table
}
